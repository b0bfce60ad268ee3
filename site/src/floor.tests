import ./test_helpers/builders { floor_with, moved, pallet }

test "each lane fills from the nose" {
  loaded = floor_with(left: "6A 5A", right: "6B", dock: "4A 4B", picking: "3A")
  expect loaded.spot_of(pallet("6A")) == Spot { lane: :left, row: 0 }
  expect loaded.spot_of(pallet("5A")) == Spot { lane: :left, row: 1 }
  expect loaded.spot_of(pallet("6B")) == Spot { lane: :right, row: 0 }
  expect loaded.headcount() == Headcount { picking: 1, dock: 2, aboard: 3 }
}

test "a move has to start where the pallet is" {
  start = floor_with(left: "6A", dock: "5A", picking: "4A")
  expect start.after(pallet(each("6A", "5A", "1Z")), :pick) is none
  expect start.after(pallet(each("4A", "1Z")), :load(:right)) is none
  expect start.after(pallet("6A"), :load(:left)) is none
  expect start.after(pallet(each("5A", "4A", "1Z")), :take_off) is none
}

test "only the last pallet in a lane can come off, and its spot is used again" {
  start = floor_with(left: "6A 5A", right: "6B 5B 4A")
  expect start.after(pallet("6A"), :take_off) is none
  expect moved(start, "5A", :take_off).next_spot(:left) == Spot { lane: :left, row: 1 }
}

test "only the last pallet in a lane can move across, and it takes the first free row" {
  start = floor_with(left: "6A", right: "6B 5B 4A", dock: "3A")
  expect start.after(pallet(each("6B", "5B")), :load(:left)) is none
  across = moved(start, "4A", :load(:left))
  expect across.spot_of(pallet("4A")) == Spot { lane: :left, row: 1 }
  expect across.next_spot(:right) == Spot { lane: :right, row: 2 }
  expect across.headcount() == start.headcount()
}

test "a full lane takes no more" {
  full = floor_with(left: "6A 6B 6C 6D 6E 6F 6G 6H 6I 6J 6K 6L", dock: "5A")
  expect full.after(pallet("5A"), :load(:left)) is none
  expect full.after(pallet("5A"), :load(:right)) is not none
  expect moved(full, "5A", :load(:right)).after(pallet("5A"), :load(:left)) is none
}
