// Decides whether a blockage was a loading mistake or late picking.
import ./blocking
import ./floor { Floor, Lane, Move, Place, Spot }
import ./night { Scan }
import ./pallets { Pallet }

pub type Cause =
  | passed_over(better: List<Pallet>)
  | wrong_lane(clear: Spot)
  | reloaded
  | lost_lane(Lane)
  | late_pick(filled: Lane?)  // This lane was clear for the blocker, but was full when it went in.

pub table Blame | label: Str {
  loading       | "Loading mistake"
  picking       | "Late picking"
}

pub fn Cause.blame(self) -> Blame {
  claim (result == :loading)
    == (self is :passed_over(_) | :wrong_lane(_) | :reloaded | :lost_lane(_))

  if self is :late_pick(_) { :picking } else { :loading }
}

pub fn Cause.prefers(self, pallet: Pallet) -> Bool {
  self is :passed_over(better) and better.has(pallet)
}

fn would_block(floor: Floor, pallet: Pallet, move: Move) -> List<Pallet> {
  claim every other: Pallet {
    result.has(other) == blocks_after(floor, pallet, move, other)
  }

  if floor.after(pallet, move) is some(loaded) { blocking.buried_by(loaded, pallet) } else { [] }
}

// Whether the pallet, in this load's spot, would have blocked any that the load didn't.
fn would_block_more(floor: Floor, load: Scan, pallet: Pallet) -> Bool {
  claim result == blocks_more(floor, load, pallet)

  blocked_anyway = would_block(floor, load.pallet, load.move)
  would_block(floor, pallet, load.move).any(other => not blocked_anyway.has(other))
}

// The pallets on the dock that should have had this load's spot. One that's never loaded may have
// been damaged, and a log can't say.
fn better_choices(
  floor: Floor,
  load: Scan,
  blocker: Pallet,
  ever_loaded: Set<Pallet>,
) -> List<Pallet> {
  claim every pallet: Pallet {
    result.has(pallet) == was_better_choice(floor, load, pallet, blocker, ever_loaded)
  }

  floor.places.keys().filter(pallet => {
    floor.is_on_dock(pallet)
      and ever_loaded.has(pallet)
      and pallet.stop >= blocker.stop
      and (pallet == blocker or not would_block_more(floor, load, pallet))
  })
}

// The spot that a waiting pallet would take in this lane, if it would block nothing there. The
// loader isn't expected to move one that's aboard.
fn clear_spot(floor: Floor, pallet: Pallet, lane: Lane) -> Spot? {
  claim (result is not none) == was_clear(floor, pallet, lane)

  if not floor.is_on_dock(pallet) { return none }
  has_earlier_stop = floor.places.any((other, place) => {
    other.stop < pallet.stop and place is :aboard(spot) and spot.lane == lane
  })

  if has_earlier_stop { none } else { (try floor.after(pallet, :load(lane))).spot_of(pallet) }
}

// Whether the lane was once clear for the pallet, and still has room for it.
fn could_have_used(earlier: [Floor], floor: Floor, pallet: Pallet, lane: Lane) -> Bool {
  claim result == was_once_clear(earlier, floor, pallet, lane)

  floor.after(pallet, :load(lane)) is not none
    and earlier.any(past => clear_spot(past, pallet, lane) is not none)
}

// Whether the lane was once clear for the pallet, but has no room for it now.
fn has_filled_up(earlier: [Floor], floor: Floor, pallet: Pallet, lane: Lane) -> Bool {
  floor.after(pallet, :load(lane)) is none
    and earlier.any(past => clear_spot(past, pallet, lane) is not none)
}

spec fn blocks_after(floor: Floor, pallet: Pallet, move: Move, other: Pallet) -> Bool {
  floor.after(pallet, move) is some(loaded) and blocking.blocks(loaded, pallet, other)
}

spec fn blocks_more(floor: Floor, load: Scan, pallet: Pallet) -> Bool {
  any other: Pallet {
    blocks_after(floor, pallet, load.move, other)
      and not blocks_after(floor, load.pallet, load.move, other)
  }
}

pub spec fn was_better_choice(
  floor: Floor,
  load: Scan,
  pallet: Pallet,
  blocker: Pallet,
  ever_loaded: Set<Pallet>,
) -> Bool {
  floor.places.get(pallet) == Place.dock
    and ever_loaded.has(pallet)
    and (pallet == blocker
      or (pallet.stop >= blocker.stop and not blocks_more(floor, load, pallet)))
}

pub spec fn was_clear(floor: Floor, pallet: Pallet, lane: Lane) -> Bool {
  floor.places.get(pallet) == Place.dock
    and floor.after(pallet, :load(lane)) is some(loaded)
    and every other: Pallet { not blocking.blocks(loaded, pallet, other) }
}

spec fn was_once_clear(earlier: [Floor], floor: Floor, pallet: Pallet, lane: Lane) -> Bool {
  has_room = floor.after(pallet, :load(lane)) is not none
  has_room and any past in earlier { was_clear(past, pallet, lane) }
}

// It takes two choices to make a blockage. `first` is the floor just before `load` put the buried
// pallet in, and `second` is the floor just before the blocker went in. `earlier` has all the
// night's floors before that. Each is as it's judged, with a pallet that's about to move across on
// the dock. `ever_loaded` is all that's known of the rest of the night.
pub fn judge(
  first: Floor,
  load: Scan,
  earlier: [Floor],
  second: Floor,
  blocker: Pallet,
  ever_loaded: Set<Pallet>,
) -> Cause {
  spec had_better_pallet = any pallet: Pallet {
    was_better_choice(first, load, pallet, blocker, ever_loaded)
  }

  spec had_clear_lane = was_clear(second, blocker, :left) or was_clear(second, blocker, :right)
  spec had_one_earlier = was_once_clear(earlier, second, blocker, :left)
    or was_once_clear(earlier, second, blocker, :right)
  spec was_unpicked = first.places.get(blocker) == Place.picking
  claim (result is :passed_over(_)) == had_better_pallet
  claim if result is :passed_over(better) {
    every pallet: Pallet {
      better.has(pallet) == was_better_choice(first, load, pallet, blocker, ever_loaded)
    }
  }

  claim every pallet: Pallet {
    result.prefers(pallet) == was_better_choice(first, load, pallet, blocker, ever_loaded)
  }

  claim (result is :wrong_lane(_)) == (had_clear_lane and not had_better_pallet)

  // The spot that's pointed out is where the blocker would have stood, blocking nothing.
  claim if result is :wrong_lane(clear) {
    was_clear(second, blocker, clear.lane)
      and second.after(blocker, :load(clear.lane)) is some(loaded)
      and loaded.spot_of(blocker) == clear
  }

  // A lane that's said to have been given away was clear once, and wasn't any longer.
  claim if result is :lost_lane(lane) {
    was_once_clear(earlier, second, blocker, lane) and not had_clear_lane
  }

  // A lane that's said to have filled up was clear once, and had no room left.
  claim if result is :late_pick(some(lane)) {
    second.after(blocker, :load(lane)) is none
      and any past in earlier { was_clear(past, blocker, lane) }
  }

  // If it's said that neither lane was clear, then neither ever was.
  claim if result is :late_pick(none) {
    not had_clear_lane and every past in earlier {
      not was_clear(past, blocker, :left) and not was_clear(past, blocker, :right)
    }
  }

  // The pickers are never blamed for a pallet that they had already brought out.
  claim if result.blame() == :picking {
    was_unpicked and not had_clear_lane and not had_one_earlier
  }

  // The loader is never blamed for freight that he didn't have and couldn't put anywhere else.
  claim if was_unpicked and not had_better_pallet and not had_clear_lane and not had_one_earlier {
    result.blame() == :picking
  }

  better = better_choices(first, load, blocker, ever_loaded)
  if not better.is_empty() { return :passed_over(better) }
  if clear_spot(second, blocker, :left) is some(spot) { return :wrong_lane(spot) }
  if clear_spot(second, blocker, :right) is some(spot) { return :wrong_lane(spot) }
  if first.places.get(blocker) != Place.picking { return :reloaded }
  if could_have_used(earlier, second, blocker, :left) { return :lost_lane(:left) }
  if could_have_used(earlier, second, blocker, :right) { return :lost_lane(:right) }
  :late_pick(Lane.all.first_where(lane => has_filled_up(earlier, second, blocker, lane)))
}
