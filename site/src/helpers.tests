import ./floor { Floor, Lane, Move }
import ./pallets { Pallet }

pub fn pallet(name: Str) -> Pallet { Pallet.from_name(name) else panic("not a pallet's name") }

pub fn pallets_named(names: Str) -> List<Pallet> { names.words().list().map(pallet) }

pub fn moved(before: Floor, name: Str, move: Move) -> Floor {
  before.after(pallet(name), move) else panic("the move was refused")
}

// Each lane is listed from the nose to the doors, as in "6A 5A".
pub fn floor_with(left: Str = "", right: Str = "", dock: Str = "", picking: Str = "") -> Floor {
  var built = Floor(pallets_named("{left} {right} {dock} {picking}"))
  for name in "{left} {right} {dock}".words() { built = moved(built, name, :pick) }
  for name in left.words() { built = moved(built, name, :load(:left)) }
  for name in right.words() { built = moved(built, name, :load(:right)) }
  built
}
