22:02 6A picked
22:04 6B picked
22:07 6A left
22:10 2A picked
22:12 6C picked
22:15 6B right
22:19 5A picked
22:23 6C left
22:26 5B picked
22:31 5A right
22:35 4A picked
22:39 5B left

# 5C is late, and the loader waits for it.
22:44 4B picked
22:51 4C picked
22:59 5C picked
23:03 5C right
23:11 4A left
23:15 3A picked
23:20 4B right
23:25 3B picked
23:29 4C left
23:34 3C picked
23:38 3A right
23:47 3B left
23:52 2B picked
23:56 3C right
00:01 2C picked
00:05 2A left
00:10 1A picked
00:14 2B right
00:19 1B picked
00:24 2C left
00:29 1C picked
00:34 1A right
00:44 1B left
00:54 1C right
