import random
import ./clock
import ./floor { Floor, Lane, Move }
import ./night { Night, Scan }
import ./pallets { Pallet }
import ./scan_log

pub fn pallet(name: Str) -> Pallet { Pallet.from_name(name) else panic("not a pallet's name") }

pub fn pallets_named(names: Str) -> List<Pallet> { names.words().list().map(pallet) }

pub fn moved(before: Floor, name: Str, move: Move) -> Floor {
  before.after(pallet(name), move) else panic("the move was refused")
}

// Each lane is listed from the nose to the doors, as in "6A 5A".
pub fn floor_with(left: Str = "", right: Str = "", dock: Str = "", picking: Str = "") -> Floor {
  var built = Floor(pallets_named("{left} {right} {dock} {picking}"))
  for name in "{left} {right} {dock}".words() { built = moved(built, name, :pick) }
  for name in left.words() { built = moved(built, name, :load(:left)) }
  for name in right.words() { built = moved(built, name, :load(:right)) }
  built
}

pub fn night_from(log: Str) -> Night { scan_log.parse(log).night }

// This is when the made-up nights start.
pub const evening = 22 * clock.hour

// The scans are a minute apart, and are written as in "3A picked, 3A left".
pub fn night_with(scans: Str) -> Night {
  var log = ""
  for index, scan in scans.split(',').list() {
    log.add("{clock.show(evening + (index + 1) * clock.minute)} {scan}\n")
  }

  night_from(log)
}

// There are few pallets to choose from, so that generated attempts often name the same one.
pub const small_manifest = pallets_named("1A 2A 2B 3A 3B 6A 7A 9A")
pub type Choice = Int where 0 <= it < 8
pub data Attempt { choice: Choice, lane: Lane, stays_aboard: Bool }

// Moves the chosen pallet on from wherever it is. Taking it off, or across, may not be possible.
pub fn Attempt.move_on(self, from: Floor) -> (Pallet, Move) {
  chosen = small_manifest[@choice]
  match from.places.get(chosen) {
    some(:picking) => (chosen, :pick)
    some(:dock) => (chosen, :load(@lane))
    else => (chosen, if @stays_aboard { :load(@lane) } else { :take_off })
  }
}

// The night begins with `stowed` going into one lane.
pub fn night_of(attempts: [Attempt], stowed: [Pallet] = [], into: Lane = :left) -> Night {
  var made = Night(evening, small_manifest + stowed)
  for one in stowed {
    for move in [Move.pick, :load(into)] { _ = made.record(Scan { time: 0, pallet: one, move }) }
  }

  for attempt in attempts {
    (pallet, move) = attempt.move_on(made.floors[made.scans.size])

    // Scans share a time in threes, so that a time can't stand in for a step.
    _ = made.record(Scan { time: 5 + 7 * (made.scans.size / 3), pallet, move })
  }

  made
}

// If `is_crowded`, one lane starts with just one to three spots left.
pub fn long_nights(with_moves_across: Bool, is_crowded: Bool = false) -> List<Night> {
  var rng = random.new(1), nights = List<Night>()
  filler = pallets_named("9P 9Q 9R 9S 9T 9U 9V 9W 9X 9Y 9Z")
  for count in 0..100 {
    var attempts = List<Attempt>()
    for _ in 0..30 {
      // A pallet is usually moved twice running, or the dock would always have a better choice.
      choice = rng.below(8)
      for _ in 0..min(1 + rng.below(4), 2) {
        stays_aboard = with_moves_across and rng.below(3) > 0
        attempts.push(Attempt { choice, lane: Lane.all[rng.below(2)], stays_aboard })
      }
    }

    stowed = if is_crowded { filler[count % 3..] } else { [] }
    nights.push(night_of(attempts, stowed: stowed, into: Lane.all[count % 2]))
  }

  nights
}

pub const day_shift = """
  trailer 7702
  stop 9 Harbor
  06:00 2A picked
  06:05 9A picked
  06:10 2a  LEFT
  06:10 2A left
  06:20 9A left
  06:30 7A picked
  06:35 7A right
  07:40 9B picked
  07:45 9B right
  08:00 2B picked
  """

pub const shared_minutes = """
  23:59 1A picked
  23:59 3A picked
  23:59 1A left
  00:00 3A left
  00:00 3A off
  00:00 3A right
  """

pub const frees_and_buries = """
  06:00 1A picked
  06:02 2A picked
  06:05 1A left
  06:10 2A right
  06:30 4A picked
  06:35 4A left
  06:40 4A right
  """

// Commas stand for line breaks.
pub fn log_of(scans: Str) -> Text { scans.replace(", ", "\n") }
