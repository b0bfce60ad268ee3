// Decides whether a blockage was a loading mistake or late picking.
import ./blocking
import ./floor { Floor, Lane, Move, Place, Spot }
import ./night { Scan }
import ./pallets { Pallet }

pub type Cause =
  | passed_over(better: List<Pallet>)
  | wrong_lane(clear: Spot)
  | reloaded
  | lost_lane(Lane)
  | late_pick(filled: Lane?)  // This lane was clear for the blocker, but was full when it went in.

pub table Blame | label: Str {
  loading       | "Loading mistake"
  picking       | "Late picking"
}

pub fn Cause.blame(self) -> Blame {
  claim (result == :loading)
    == (self is :passed_over(_) | :wrong_lane(_) | :reloaded | :lost_lane(_))

  if self is :late_pick(_) { :picking } else { :loading }
}

pub fn Cause.prefers(self, pallet: Pallet) -> Bool {
  self is :passed_over(better) and better.has(pallet)
}

// It takes two choices to make a blockage. In both, a pallet that's about to move across counts as
// on the dock. First, the loader chose a pallet for a spot.
pub data PalletChoice {
  load: Scan,                     // This put in the pallet that got buried.
  floor: read Floor,              // This is how things stood just before.
  ever_loaded: read Set<Pallet>,  // It's all that a verdict knows of the rest of the night.
}

// Later, he chose a lane for the blocker.
pub data LaneChoice {
  blocker: Pallet,
  floor: read Floor,  // This is how things stood just before it went in.
  earlier: [Floor],   // These are all the night's floors before that.
}

pub fn judge(first: PalletChoice, second: LaneChoice) -> Cause {
  spec had_better_pallet = any pallet: Pallet { was_better_choice(first, pallet, second.blocker) }
  spec had_clear_lane = was_clear(second.floor, second.blocker, :left)
    or was_clear(second.floor, second.blocker, :right)
  spec had_one_earlier = (was_clear_earlier(second, :left) and had_room(second, :left))
    or (was_clear_earlier(second, :right) and had_room(second, :right))
  spec was_unpicked = first.floor.places.get(second.blocker) == Place.picking
  claim (result is :passed_over(_)) == had_better_pallet
  claim if result is :passed_over(better) {
    every pallet: Pallet {
      better.has(pallet) == was_better_choice(first, pallet, second.blocker)
    }
  }

  claim every pallet: Pallet {
    result.prefers(pallet) == was_better_choice(first, pallet, second.blocker)
  }

  claim (result is :wrong_lane(_)) == (had_clear_lane and not had_better_pallet)

  // The spot that's pointed out is where the blocker would have stood, blocking nothing.
  claim if result is :wrong_lane(clear) {
    was_clear(second.floor, second.blocker, clear.lane)
      and second.floor.after(second.blocker, :load(clear.lane)) is some(loaded)
      and loaded.spot_of(second.blocker) == clear
  }

  // A lane that's said to have been given away was clear once, and wasn't any longer.
  claim if result is :lost_lane(lane) {
    was_clear_earlier(second, lane) and had_room(second, lane) and not had_clear_lane
  }

  // A lane that's said to have filled up was clear once, and had no room left.
  claim if result is :late_pick(some(lane)) {
    was_clear_earlier(second, lane) and not had_room(second, lane)
  }

  // If it's said that neither lane was clear, then neither ever was.
  claim if result is :late_pick(none) {
    not had_clear_lane
      and not was_clear_earlier(second, :left)
      and not was_clear_earlier(second, :right)
  }

  // The pickers are never blamed for a pallet that they had already brought out.
  claim if result.blame() == :picking {
    was_unpicked and not had_clear_lane and not had_one_earlier
  }

  // The loader is never blamed for freight that he didn't have and couldn't put anywhere else.
  claim if was_unpicked and not had_better_pallet and not had_clear_lane and not had_one_earlier {
    result.blame() == :picking
  }

  blocker = second.blocker
  better = first.better_choices(blocker)
  if not better.is_empty() { return :passed_over(better) }
  if clear_spot(second.floor, blocker, :left) is some(spot) { return :wrong_lane(spot) }
  if clear_spot(second.floor, blocker, :right) is some(spot) { return :wrong_lane(spot) }
  if first.floor.places.get(blocker) != Place.picking { return :reloaded }
  if second.lane_clear_earlier(with_room: true) is some(lane) { return :lost_lane(lane) }
  :late_pick(second.lane_clear_earlier(with_room: false))
}

// The pallets on the dock that should have had the spot. One that's never loaded may have been
// damaged, and a log can't say.
fn PalletChoice.better_choices(self, blocker: Pallet) -> List<Pallet> {
  claim every pallet: Pallet {
    result.has(pallet) == was_better_choice(self, pallet, blocker)
  }

  @floor.places.keys().filter(pallet => {
    @floor.is_on_dock(pallet)
      and @ever_loaded.has(pallet)
      and pallet.stop >= blocker.stop
      and (pallet == blocker or not @would_block_more(pallet))
  })
}

// Whether this pallet, in the spot, would have blocked any that the chosen one didn't.
fn PalletChoice.would_block_more(self, pallet: Pallet) -> Bool {
  claim result == blocks_more(self, pallet)

  blocked_anyway = would_block(@floor, @load.pallet, @load.move)
  would_block(@floor, pallet, @load.move).any(other => not blocked_anyway.has(other))
}

fn would_block(floor: Floor, pallet: Pallet, move: Move) -> List<Pallet> {
  claim every other: Pallet {
    result.has(other) == blocks_after(floor, pallet, move, other)
  }

  if floor.after(pallet, move) is some(loaded) { blocking.buried_by(loaded, pallet) } else { [] }
}

// A lane that was once clear for the blocker, among those that still have room or those that don't.
fn LaneChoice.lane_clear_earlier(self, with_room: Bool = true) -> Lane? {
  claim if result is some(lane) {
    was_clear_earlier(self, lane) and had_room(self, lane) == with_room
  }

  claim if result is none {
    every lane: Lane {
      not (was_clear_earlier(self, lane) and had_room(self, lane) == with_room)
    }
  }

  Lane.all.first_where(lane => {
    has_room = @floor.after(@blocker, :load(lane)) is not none
    has_room == with_room and @earlier.any(past => clear_spot(past, @blocker, lane) is not none)
  })
}

// The spot that a waiting pallet would take in this lane, if it would block nothing there. The
// loader isn't expected to move one that's aboard.
fn clear_spot(floor: Floor, pallet: Pallet, lane: Lane) -> Spot? {
  claim (result is not none) == was_clear(floor, pallet, lane)

  if not floor.is_on_dock(pallet) { return none }
  has_earlier_stop = floor.places.any((other, place) => {
    other.stop < pallet.stop and place is :aboard(spot) and spot.lane == lane
  })

  if has_earlier_stop { none } else { (try floor.after(pallet, :load(lane))).spot_of(pallet) }
}

// The rest of this file is for the proofs, and never runs.

pub spec fn was_better_choice(choice: PalletChoice, pallet: Pallet, blocker: Pallet) -> Bool {
  choice.floor.places.get(pallet) == Place.dock
    and choice.ever_loaded.has(pallet)
    and (pallet == blocker or (pallet.stop >= blocker.stop and not blocks_more(choice, pallet)))
}

spec fn blocks_more(choice: PalletChoice, pallet: Pallet) -> Bool {
  any other: Pallet {
    blocks_after(choice.floor, pallet, choice.load.move, other)
      and not blocks_after(choice.floor, choice.load.pallet, choice.load.move, other)
  }
}

spec fn blocks_after(floor: Floor, pallet: Pallet, move: Move, other: Pallet) -> Bool {
  floor.after(pallet, move) is some(loaded) and blocking.blocks(loaded, pallet, other)
}

pub spec fn was_clear(floor: Floor, pallet: Pallet, lane: Lane) -> Bool {
  floor.places.get(pallet) == Place.dock
    and floor.after(pallet, :load(lane)) is some(loaded)
    and every other: Pallet { not blocking.blocks(loaded, pallet, other) }
}

// This says nothing of whether the lane has filled up since.
pub spec fn was_clear_earlier(choice: LaneChoice, lane: Lane) -> Bool {
  any past in choice.earlier { was_clear(past, choice.blocker, lane) }
}

spec fn had_room(choice: LaneChoice, lane: Lane) -> Bool {
  choice.floor.after(choice.blocker, :load(lane)) is not none
}
