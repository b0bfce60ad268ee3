22:02 6A picked
22:03 6B picked
22:06 6A left
22:08 6C picked
22:12 6B right
22:14 5A picked
22:18 6C left
22:21 2A picked
22:24 5A right

# 6D goes into the wrong lane, and the loader catches it.
22:27 6D picked
22:31 6D right
22:33 5B picked
22:38 6D off
22:40 5C picked
22:44 6D left

# 2A goes in far too soon, and the rest of its lane is loaded over it.
22:46 5D picked
22:48 4A picked
22:52 2A left
22:58 5B left
23:00 4B picked
23:04 5C right
23:07 4C picked
23:10 5D left
23:16 4A right
23:19 3A picked
23:22 4B left
23:28 4C right
23:35 3A right

# 5E turns up late, and there's no good lane for it.
23:39 5E picked
23:43 5E left
23:46 4D picked
23:50 5E off
23:52 3B picked
23:56 5E right
23:59 3C picked
00:02 4D left
00:04 3D picked
00:08 3B left
00:10 3E picked
00:14 3C left
00:17 2B picked
00:20 3D left
00:22 1A picked
00:26 3E left

# 1A goes in just ahead of 2C.
00:28 2C picked
00:32 2B right
00:38 1A right
00:41 1B picked
00:44 2C right
00:47 1C picked
00:50 1B right
00:56 1C right
