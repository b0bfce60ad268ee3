// Verdicts on whole nights. causes.tests has those on single floors.
import ./burials { find_all }
import ./floor { Spot }
import ./shares { Tally, tally }
import ./test_helpers/builders { night_of, pallet }

test "the loader isn't blamed for passing over a pallet that would have cost more" {
  scans = """
    5A picked, 5A left, 4A picked, 4A left, 3A picked, 3A left, 2A picked, 2A left
    6A picked, 1A picked, 1A left, 6A right
    1B picked, 1B right, 2B picked, 2B left
    """
  logged = night_of(scans)
  swapped = night_of(scans.replace("1A left, 6A right", "6A left, 1A right"))
  expect tally(swapped, 16).total() == 4
  expect tally(logged, 16) == Tally { loading: 0, picking: 1 }
  expect find_all(logged).map(burial => burial.first.cause) == [:late_pick(none)]
}

test "the pickers aren't blamed if the loader gave away a late pallet's clear lane" {
  meanwhile = each("3B picked, 3B right", "5A right, 5A off, 3B picked, 3B right")
  logged = night_of("3A picked, 3A left, 5A picked, {meanwhile}, 5A left")
  expect find_all(logged).map(burial => burial.first.cause.blame()) == [:loading]
  expect tally(logged, logged.last_step()) == Tally { loading: 1, picking: 0 }
}

test "within a minute, the log's order decides the verdict" {
  (order, cause) = each<(Str, Cause)>(
    ("23:59 3A picked, 23:59 1A left", :passed_over([pallet("3A")])),
    ("23:59 1A left, 23:59 3A picked", :wrong_lane(Spot { lane: :right, row: 0 })),
  )
  logged = night_of("23:59 1A picked, {order}, 00:00 3A left, 00:00 3A off, 00:00 3A right")
  expect find_all(logged).map(burial => burial.first.cause) == [cause]
  expect find_all(logged)[0].first.step == 4 and find_all(logged)[0].freed_step == 5
}

test "a lane that was clear only while the blocker stood aboard counts if it was moved across" {
  (meanwhile, cause) = each<(Str, Cause)>(
    ("3B right, 5A off", :late_pick(none)),
    ("3B right, 5A right", :late_pick(none)),
    ("5A right, 5A left, 3B right, 5A right", :lost_lane(:right)),
  )
  logged = night_of("""
    3A picked, 3A left, 3B picked, 3B right, 5A picked, 5A left, 3B off
    {meanwhile}, 5A left
    """)
  found = find_all(logged)
  expect found.last() is some(burial)
    and burial.pallet == pallet("3A")
    and burial.first.cause == cause
}
