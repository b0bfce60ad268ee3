import ./night { Scan }
import ./shares { Tally, tallies, tally }
import ./test_helpers/builders { evening, night_of, pallet, pallets_named }
import ./test_helpers/generators { Attempt, small_manifest }
import ./test_helpers/sample_logs { frees_and_buries }

test "a pallet that's loaded again is judged by its latest load" {
  logged = night_of("""
    3A picked, 3B picked, 3A left, 3B right, 5A picked, 5A left
    5A off, 3A off, 3A left, 5A left
    """)
  (buried, blocker) = (pallet("3A"), pallet("5A"))
  late = Burial {
    pallet: buried,
    loaded_step: 3,
    first: Blockage { step: 6, blocker, cause: :late_pick(none) },
    freed_step: 7,
  }

  again = Burial {
    pallet: buried,
    loaded_step: 9,
    first: Blockage { step: 10, blocker, cause: :passed_over([blocker]) },
    freed_step: none,
  }

  expect find_all(logged) == [late, again]
  expect [359, 360, 419, 420].map(time => late.status(logged.step_at(time)))
    == [:upcoming, :buried, :buried, :freed]
  expect tally(logged, 6) == Tally { loading: 0, picking: 1 }
  expect tally(logged, 7) == Tally { loading: 0, picking: 0 }
  expect tally(logged, 10) == Tally { loading: 1, picking: 0 }
}

test "a pallet has an open burial just while something blocks it" (attempts: List<Attempt>) {
  var made = Night(evening, small_manifest)
  for index, one in small_manifest {
    expect made.record(Scan { time: index, pallet: one, move: :pick })
  }

  for attempt in attempts {
    (chosen, move) = attempt.move_on(made.last_floor())
    _ = made.record(Scan { time: made.scans.size, pallet: chosen, move })
  }

  found = find_all(made)
  for step, now in made.floors {
    for one in small_manifest {
      open = found.count(burial => burial.pallet == one and burial.status(step) == :buried)
      expect open == min(1, blocking.blockers_of(now, one).size)
    }
  }
}

test "a burial involves just its own pallet and those that blocked it while it lasted" {
  logged = night_of("""
    2A picked, 3A picked, 4A picked, 5A picked, 6A picked
    3A left, 4A left, 5A left, 5A off, 4A off, 6A left, 2A left
    """)
  manifest = logged.manifest()
  expect find_all(logged)
      .filter(burial => burial.pallet == pallet("3A"))
      .map(burial => manifest.filter(one => burial.involves(logged, one)))
    == [pallets_named("3A 4A 5A"), pallets_named("3A 6A")]
}

test "one move across may free a pallet and bury another" {
  logged = night_of(frees_and_buries)
  in_left = Blockage { step: 6, blocker: pallet("4A"), cause: :late_pick(none) }
  in_right = Blockage { ..in_left, step: 7 }
  expect find_all(logged) == [
    Burial { pallet: pallet("1A"), loaded_step: 3, first: in_left, freed_step: 7 },
    Burial { pallet: pallet("2A"), loaded_step: 4, first: in_right, freed_step: none },
  ]
  expect tallies(logged)[each(6, 7)] == Tally { loading: 0, picking: 1 }
}
