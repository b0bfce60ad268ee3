// Builds the pallets, floors, logs and nights that a test spells out by hand.
import ../clock
import ../floor { Floor, Move }
import ../night { Night }
import ../pallets { Pallet }
import ../scan_log

pub fn pallet(name: Str) -> Pallet { Pallet.from_name(name) else panic("not a pallet's name") }

pub fn pallets_named(names: Str) -> List<Pallet> { names.words().list().map(pallet) }

pub fn moved(before: Floor, name: Str, move: Move) -> Floor {
  before.after(pallet(name), move) else panic("the move was refused")
}

// Each lane is listed from the nose to the doors, as in "6A 5A".
pub fn floor_with(left: Str = "", right: Str = "", dock: Str = "", picking: Str = "") -> Floor {
  var built = Floor(pallets_named("{left} {right} {dock} {picking}"))
  for name in "{left} {right} {dock}".words() { built = moved(built, name, :pick) }
  for name in left.words() { built = moved(built, name, :load(:left)) }
  for name in right.words() { built = moved(built, name, :load(:right)) }
  built
}

pub fn night_from(log: Str) -> Night { scan_log.parse(log).night }

// This is when the made-up nights start.
pub const evening = 22 * clock.hour

// The scans are a minute apart, and are written as in "3A picked, 3A left".
pub fn night_with(scans: Str) -> Night {
  var log = ""
  for index, scan in scans.split(',').list() {
    log.add("{clock.show(evening + (index + 1) * clock.minute)} {scan}\n")
  }

  night_from(log)
}

// Commas stand for line breaks.
pub fn log_of(scans: Str) -> Text { scans.replace(", ", "\n") }
