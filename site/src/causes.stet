// Decides whether a blockage was a loading mistake or late picking.
import ./blocking
import ./floor { Floor, Lane, Place, Spot }
import ./pallets { Pallet }

pub type Cause = passed_over(better: List<Pallet>) | wrong_lane(clear: Spot) | reloaded | late_pick

pub table Blame | label: Str {
  loading       | "Loading mistake"
  picking       | "Late picking"
}

pub fn Cause.blame(self) -> Blame {
  claim (result == :loading) == (self is :passed_over(_) | :wrong_lane(_) | :reloaded)

  if self is :late_pick { :picking } else { :loading }
}

pub fn Cause.prefers(self, pallet: Pallet) -> Bool {
  self is :passed_over(better) and better.has(pallet)
}

// The pallets on the dock that could stand deeper than the blocker without being blocked by it.
fn better_choices(floor: Floor, blocker: Pallet) -> List<Pallet> {
  floor.places.keys().filter(pallet => floor.is_on_dock(pallet) and pallet.stop >= blocker.stop)
}

// The spot that the pallet would take in this lane, if it would block nothing there.
fn clear_spot(floor: Floor, pallet: Pallet, lane: Lane) -> Spot? {
  loaded = try floor.after(pallet, :load(lane))
  if blocking.buried_by(loaded, pallet).is_empty() { loaded.spot_of(pallet) } else { none }
}

spec fn was_better_choice(floor: Floor, pallet: Pallet, blocker: Pallet) -> Bool {
  floor.places.get(pallet) == Place.dock and pallet.stop >= blocker.stop
}

spec fn was_clear(floor: Floor, pallet: Pallet, lane: Lane) -> Bool {
  floor.after(pallet, :load(lane)) is some(loaded)
    and every other: Pallet { not blocking.blocks(loaded, pallet, other) }
}

// It takes two choices to make a blockage. `first` is the floor just before the buried pallet went
// in, and `second` is the floor just before the blocker did.
pub fn judge(first: Floor, second: Floor, blocker: Pallet) -> Cause {
  spec had_better_pallet = any pallet: Pallet { was_better_choice(first, pallet, blocker) }
  spec had_clear_lane = was_clear(second, blocker, :left) or was_clear(second, blocker, :right)
  spec was_unpicked = first.places.get(blocker) == Place.picking
  claim (result is :passed_over(_)) == had_better_pallet
  claim if result is :passed_over(better) {
    every pallet: Pallet {
      better.has(pallet) == was_better_choice(first, pallet, blocker)
    }
  }

  claim (result is :wrong_lane(_)) == (had_clear_lane and not had_better_pallet)

  // The spot that's pointed out is where the blocker would have stood, blocking nothing.
  claim if result is :wrong_lane(clear) {
    was_clear(second, blocker, clear.lane)
      and second.after(blocker, :load(clear.lane)) is some(loaded)
      and loaded.spot_of(blocker) == clear
  }

  // The pickers are never blamed for a pallet that they had already brought out.
  claim if result.blame() == :picking { was_unpicked and not had_clear_lane }

  // The loader is never blamed for freight that he didn't have and couldn't put anywhere else.
  claim if was_unpicked and not had_better_pallet and not had_clear_lane {
    result.blame() == :picking
  }

  better = better_choices(first, blocker)
  if not better.is_empty() { return :passed_over(better) }
  if clear_spot(second, blocker, :left) is some(spot) { return :wrong_lane(spot) }
  if clear_spot(second, blocker, :right) is some(spot) { return :wrong_lane(spot) }
  if first.places.get(blocker) == Place.picking { :late_pick } else { :reloaded }
}
