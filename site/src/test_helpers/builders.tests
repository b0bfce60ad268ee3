// Builds the pallets, floors, logs and nights that a test spells out by hand.
import ../clock
import ../floor { Floor, Move }
import ../night { Night }
import ../pallets { Pallet }
import ../scan_log

pub fn pallet(name: Str) -> Pallet { Pallet.from_name(name) else panic("not a pallet's name") }

pub fn pallets_named(names: Str) -> List<Pallet> { names.words().list().map(pallet) }

pub fn moved(before: Floor, name: Str, move: Move) -> Floor {
  before.after(pallet(name), move) else panic("the move was refused")
}

// Each lane is listed from the nose to the doors, as in "6A 5A".
pub fn floor_with(left: Str = "", right: Str = "", dock: Str = "", picking: Str = "") -> Floor {
  var built = Floor(pallets_named("{left} {right} {dock} {picking}"))
  for name in "{left} {right} {dock}".words() { built = moved(built, name, :pick) }
  for name in left.words() { built = moved(built, name, :load(:left)) }
  for name in right.words() { built = moved(built, name, :load(:right)) }
  built
}

// This is when the made-up nights start.
pub const evening = 22 * clock.hour

// This is how a test writes a short log. A comma ends a line, as a line break does:
//
//     log_of("06:00 1A picked, 06:05 1A left")
//
// If the times don't matter, leave them all out. The scans are then a minute apart, from 22:01.
pub fn log_of(written: Str) -> Text {
  var lines = List<Text>()
  for index, line in written.replace(", ", "\n").lines() {
    is_untimed = Pallet.from_name(line.cut(' ').0) is not none
    time = if is_untimed { "{clock.show(evening + (index + 1) * clock.minute)} " } else { "" }
    lines.push("{time}{line}")
  }

  lines.join("\n")
}

expect log_of("stop 1 Quay, 6:00 1A picked\n\n# 1A") == "stop 1 Quay\n6:00 1A picked\n\n# 1A"
expect log_of("1A picked, 1A left\n1A off") == "22:01 1A picked\n22:02 1A left\n22:03 1A off"

// This takes a log as `log_of` does.
pub fn night_of(written: Str) -> Night { scan_log.parse(log_of(written)).night }
