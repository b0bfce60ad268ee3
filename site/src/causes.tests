import ./test_helpers/builders { floor_with, pallet, pallets_named }

const blocker = pallet("5A")
const ever_loaded = Set.of(pallets_named("1A 3A 3B 4A 5A 5B 6A 6B"))

// 3A goes into the left lane from the first of these floors, and 5A buries it from the last.
fn cause_from(floors: [Floor]) -> Cause {
  (load, last) = (Scan { time: 0, pallet: pallet("3A"), move: :load(:left) }, floors.size - 1)
  judge(
    PalletChoice { load, floor: floors[0], ever_loaded },
    LaneChoice { blocker, floor: floors[last], earlier: floors[..last] },
  )
}

test "the blocker, or freight for as late a stop, was passed over" {
  first = floor_with(dock: "3A 4A 5A 5B 6A", picking: "6B")
  second = floor_with(left: "3A", dock: "5A")
  expect cause_from([first, second]) == :passed_over(pallets_named("5A 5B 6A"))
}

test "a pallet that would have been buried too was no better a choice" {
  first = floor_with(dock: "3A 4A 1A", picking: "5A")
  second = floor_with(left: "3A", right: "4A", dock: "5A 1A")
  expect cause_from([first, second]) == :late_pick(none)
}

test "a late pallet is the loader's mistake if the other lane was clear" {
  first = floor_with(right: "5B", dock: "3A", picking: "5A")
  second = floor_with(left: "3A", right: "5B", dock: "5A")
  expect cause_from([first, second]) == :wrong_lane(Spot { lane: :right, row: 1 })
}

test "a full lane isn't a clear one" {
  right = "6A 6B 6C 6D 6E 6F 6G 6H 6I 6J 6K 6L"
  first = floor_with(right: right, dock: "3A", picking: "5A")
  second = floor_with(left: "3A", right: right, dock: "5A")
  expect cause_from([first, second]) == :late_pick(none)
}

test "a blocker that was taken off and put back isn't the pickers' fault" {
  first = floor_with(right: "5A", dock: "3A 3B")
  second = floor_with(left: "3A", right: "3B", dock: "5A")
  cause = cause_from([first, second])
  expect cause == :reloaded and cause.blame() == :loading
}

test "a pallet that would have buried another was no better a choice" {
  first = floor_with(left: "5B", right: "4A", dock: "3A 6A", picking: "5A")
  second = floor_with(left: "5B 3A", right: "4A", dock: "5A 6A")
  expect cause_from([first, second]) == :late_pick(none)
}

test "a better choice may block what was blocked anyway" {
  first = floor_with(left: "2A", right: "4A", dock: "3A 6A", picking: "5A")
  second = floor_with(left: "2A 3A", right: "4A", dock: "5A 6A")
  expect cause_from([first, second]) == :passed_over([pallet("6A")])
}

test "a blocker that was waiting should have gone first, whatever else it blocks" {
  first = floor_with(left: "4B", right: "4A", dock: "3A 5A 5B")
  second = floor_with(left: "4B 3A", right: "4A", dock: "5A 5B")
  expect cause_from([first, second]) == :passed_over([blocker])
}

test "a lane that was clear counts against the loader, unless it filled up" {
  deep = "6A 6B 6C 6D 6E 6F 6G 6H 6I 6J"
  (right, expected) = each((deep, Cause.lost_lane(:right)), ("{deep} 6K", Cause.late_pick(:right)))
  first = floor_with(right: right, dock: "3A 3B", picking: "5A")
  waiting = floor_with(left: "3A", right: right, dock: "3B 5A")
  second = floor_with(left: "3A", right: "{right} 3B", dock: "5A")
  expect cause_from([first, waiting, second]) == expected
}
