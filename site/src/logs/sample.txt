trailer 6120
stop 1 Market Square
stop 3 Canal Road
22:05 1A picked
22:10 3A picked
22:14 1A left
22:20 3A left
22:35 3A off
22:45 3A right
