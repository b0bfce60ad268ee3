import ./test_helpers/builders { night_of, pallet, pallets_named }

const shown = night_of("3A picked, 1A picked, 1A left, 1A right, 1A off, 1A left")

test "the manifest is in the order of picking, and the last floor is after every scan" {
  expect shown.manifest() == pallets_named("3A 1A")
  expect shown.last_step() == 6 and shown.last_floor().spot_of(pallet("1A"))?.lane == :left
}

test "a scan is known by the step that it led to" {
  expect shown.scan_of(1).pallet == pallet("3A") and shown.show_step(1) == "22:01"
  expect shown.next_scan(0) == shown.scan_of(1) and shown.next_scan(6) is none
  expect shown.floor_before(3).is_on_dock(pallet("1A"))
  expect [1, 2, 3, 4, 5, 6].filter(step => shown.is_move_across(step)) == [4]
  expect shown.picked_step(pallet("1A")) == 2
  expect [3, 4, 6].map(step => shown.loaded_step(pallet("1A"), step)) == [3, 4, 6]
}
