import ./shifts { Shift }
import ./test_helpers/builders { night_of, pallet, pallets_named }

test "at each scan, every pallet is drawn where the log has it" {
  hurried = night_of("23:59 1A picked, 23:59 1A left, 00:00 1A off, 00:00 1A right")
  shown = each(Shift.complaint.night(), Shift.short_handed.night(), Shift.clean.night(), hurried)
  for index, scan in shown.scans {
    places = shown.floors[index + 1].places
    for one, place in places {
      expect pallet_pose(shown, index + 1, scan.time, one) == plan.pose(places.keys(), one, place)
    }
  }
}

test "the forklift never jumps, and ends the night parked" {
  shown = each(Shift.complaint, Shift.short_handed, Shift.clean).night()
  var last = parked
  for time in 0..=shown.end() {
    now = forklift_pose(shown, shown.step_at(time), time)
    expect (now.x - last.x).hypot(now.y - last.y) < 20.0
    last = now
  }

  expect last == parked
}

test "a pallet on its way in rides on the forklift" {
  (shown, time) = (Shift.complaint.night(), 50 * clock.minute + 15)
  carried = pallet_pose(shown, shown.step_at(time), time, pallet("2A"))
  expect carried == forklift_pose(shown, shown.step_at(time), time) and carried.y < plan.dock_y
}

test "the forklift is parked by the end, even if the last scan is a minute before it" {
  shown = night_of("06:00 1A picked, 06:59 1A left")
  expect forklift_pose(shown, 2, shown.end()) == parked
}

test "a pallet that's moved across rides on the forklift, inside the trailer and clear of the others" {
  shown = night_of("6A picked, 6A left, 6B picked, 6B left, 3A picked, 3A left, 3A right, 3A left")
  step = each(6, 7)
  var last = resting(shown, step, pallet("3A"))
  for time in shown.time_of(step)..=shown.time_of(step + 1) {
    now = pallet_pose(shown, step, time, pallet("3A"))
    expect now == forklift_pose(shown, step, time)
    expect 186.0 <= now.x <= 326.0 and 85.0 <= now.y <= 159.0 and now.scale == 1.0
    expect (now.x - last.x).hypot(now.y - last.y) < 20.0
    for other in pallets_named("6A 6B").map(one => resting(shown, step, one)) {
      expect max((now.x - other.x).abs(), (now.y - other.y).abs()) >= 70.0
    }

    last = now
  }

  expect last == resting(shown, step + 1, pallet("3A"))
}
