import ./blocking
import ./burials
import ./shares { Tally }

fn final_tally(shift: Shift) -> Tally { shares.tally(shift.night(), shift.night().last_step()) }

test "each night ends with the extra moves that its story calls for" {
  expect final_tally(:complaint) == Tally { loading: 9, picking: 2 }
  expect final_tally(:short_handed) == Tally { loading: 0, picking: 6 }
  expect final_tally(:clean) == Tally { loading: 0, picking: 0 }
}

test "each night ends with every pallet aboard" {
  for shift in Shift.all {
    count = shift.night().last_floor().headcount()
    expect count.picking == 0 and count.dock == 0
  }
}

// The rule lets a better choice block what was blocked anyway, but these nights are plainer.
test "no night blames the loader for passing over a pallet that would have buried another" {
  for shift in Shift.all {
    logged = shift.night()
    for burial in burials.find_all(logged) {
      :passed_over(better) = burial.first.cause else continue
      step = burial.loaded_step
      for one in better {
        instead = logged.floor_before(step).after(one, logged.scan_of(step).move)
          else panic("it could have gone in")
        expect blocking.buried_by(instead, one).is_empty()
      }
    }
  }
}
