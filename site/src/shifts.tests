import ./burials { Tally }

fn final_tally(shift: Shift) -> Tally { burials.tally(shift.night(), shift.night().scans.size) }

test "each night ends with the extra moves that its story calls for" {
  expect final_tally(:complaint) == Tally { loading: 9, picking: 2 }
  expect final_tally(:short_handed) == Tally { loading: 0, picking: 6 }
  expect final_tally(:clean) == Tally { loading: 0, picking: 0 }
}

test "each night ends with every pallet aboard" {
  for shift in Shift.all {
    count = shift.night().floors[shift.night().scans.size].headcount()
    expect count.picking == 0 and count.dock == 0
  }
}
