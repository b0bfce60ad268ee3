// Makes nights at random, for the tests of what has to hold on any night.
import random
import ../floor { Floor, Lane, Move }
import ../night { Night, Scan }
import ../pallets { Pallet }
import ./builders { evening, pallets_named }

// There are few pallets to choose from, so that generated attempts often name the same one.
pub const small_manifest = pallets_named("1A 2A 2B 3A 3B 6A 7A 9A")
pub type Choice = Int where 0 <= it < 8
pub data Attempt { choice: Choice, lane: Lane, stays_aboard: Bool }

// Moves the chosen pallet on from wherever it is. Taking it off, or across, may not be possible.
pub fn Attempt.move_on(self, from: Floor) -> (Pallet, Move) {
  chosen = small_manifest[@choice]
  match from.places.get(chosen) {
    some(:picking) => (chosen, :pick)
    some(:dock) => (chosen, :load(@lane))
    else => (chosen, if @stays_aboard { :load(@lane) } else { :take_off })
  }
}

// The night begins with `stowed` going into one lane.
pub fn night_of_attempts(attempts: [Attempt], stowed: [Pallet] = [], into: Lane = :left) -> Night {
  var made = Night(evening, small_manifest + stowed)
  for one in stowed {
    for move in [Move.pick, :load(into)] { _ = made.record(Scan { time: 0, pallet: one, move }) }
  }

  for attempt in attempts {
    (pallet, move) = attempt.move_on(made.last_floor())

    // Scans share a time in threes, so that a time can't stand in for a step.
    _ = made.record(Scan { time: 5 + 7 * (made.scans.size / 3), pallet, move })
  }

  made
}

// If `is_crowded`, one lane starts with just one to three spots left.
pub fn long_nights(with_moves_across: Bool, is_crowded: Bool = false) -> List<Night> {
  var rng = random.new(1), nights = List<Night>()
  filler = pallets_named("9P 9Q 9R 9S 9T 9U 9V 9W 9X 9Y 9Z")
  for count in 0..100 {
    var attempts = List<Attempt>()
    for _ in 0..30 {
      // A pallet is usually moved twice running, or the dock would always have a better choice.
      choice = rng.below(8)
      for _ in 0..min(1 + rng.below(4), 2) {
        stays_aboard = with_moves_across and rng.below(3) > 0
        attempts.push(Attempt { choice, lane: Lane.all[rng.below(2)], stays_aboard })
      }
    }

    stowed = if is_crowded { filler[count % 3..] } else { [] }
    nights.push(night_of_attempts(attempts, stowed: stowed, into: Lane.all[count % 2]))
  }

  nights
}

// A log that has this night's scans in order, though all at one time.
pub fn written_out(drawn: Night) -> Text {
  lines = drawn.scans.map(scan => {
    move = match scan.move {
      :pick => "picked"
      :load(lane) => lane.name
      :take_off => "off"
    }

    "06:00 {scan.pallet.name()} {move}"
  })

  lines.join("\n")
}
