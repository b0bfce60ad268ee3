import ./burials { find_all }
import ./test_helpers/builders { night_of }

test "a move that late picking made necessary isn't charged to the loader too" {
  logged = night_of("""
    3A picked, 3B picked, 3A left, 3B right, 5A picked
    3C picked, 3C left, 5A left
    """)
  expect find_all(logged).map(burial => burial.first.cause.blame()) == [:picking, :loading]
  expect tally(logged, 8) == Tally { loading: 0, picking: 1 }
}

test "an old blockage keeps its blame, whatever is scanned later" {
  // The right lane was clear for 5A, and is taken afterward.
  careless = night_of("3A picked, 3A left, 5A picked, 5A left, 2A picked, 2A right")
  expect tally(careless, each(4..=6)) == Tally { loading: 1, picking: 0 }

  // The right lane was taken, and is cleared afterward.
  forced = night_of("""
    3A picked, 3B picked, 3A left, 3B right, 5A picked, 5A left
    3B off, 1A picked
    """)
  expect tally(forced, each(6..=8)) == Tally { loading: 0, picking: 1 }
}
