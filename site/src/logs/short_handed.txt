22:02 6A picked
22:04 6B picked
22:07 6A left
22:11 5A picked
22:14 6B right
22:18 5B picked
22:23 5A left
22:31 5B right

# 6C is late.
22:35 6C picked
22:39 6C left
22:42 5C picked
22:44 4A picked
22:47 5C right
22:52 4B picked
22:56 4A left
23:00 4C picked
23:04 4B right
23:09 3A picked
23:13 4C left
23:22 3A right

# So is 5D.
23:27 5D picked
23:31 5D left
23:35 3B picked
23:37 3C picked
23:40 3B right
23:45 2A picked
23:49 3C left
23:54 2B picked
23:58 2A right
00:03 2C picked
00:07 2B left
00:12 1A picked
00:16 2C right
00:26 1A left

# 6D comes out more than two hours after it was wanted.
00:33 6D picked
00:37 6D right
00:40 1B picked
00:43 1C picked
00:46 1B left
00:54 1C right
