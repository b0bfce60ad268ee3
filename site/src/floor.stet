// Where every pallet is at one moment, and the moves that a forklift can make from there.
import ./pallets { Pallet }

// The trailer has two lanes side by side, and each holds this many pallets.
pub const lane_length = 12

pub type Lane = left | right

// Row 0 is against the nose, and the last row is at the doors.
pub type Row = Int where 0 <= it < lane_length

pub data Spot { lane: Lane, row: Row }
pub type Place = picking | dock | aboard(Spot)

// Loading a pallet that's in the other lane moves it across.
pub type Move = pick | load(Lane) | take_off

// A map has one value for each key, so a pallet can't be in two places.
pub type Floor { pub readonly places: Map<Pallet, Place> }
  // No two pallets share a spot in the trailer.
  claim every a, place in @places {
    every b, other in @places {
      if place is :aboard(_) and place == other { a == b }
    }
  }
  // Each lane fills from the nose, with no gaps.
  claim every _, place in @places {
    if place is :aboard(spot) and spot.row > 0 { is_taken(@places, spot.lane, spot.row - 1) }
  }

spec fn is_taken(places: Map<Pallet, Place>, lane: Lane, row: Int) -> Bool {
  any _, place in places {
    place is :aboard(spot) and spot.lane == lane and spot.row == row
  }
}

pub fn Floor.new(manifest: [Pallet]) -> Floor {
  claim every pallet: Pallet { result.places.has(pallet) == manifest.has(pallet) }
  claim every _, place in result.places { place == :picking }

  var places = Map<Pallet, Place>()
  for pallet in manifest { places[pallet] = :picking }
  Floor { places }
}

pub fn Floor.spot_of(self, pallet: Pallet) -> Spot? {
  claim every spot: Spot {
    (result == spot) == (@places.get(pallet) == Place.aboard(spot))
  }

  if @places.get(pallet) is some(:aboard(spot)) { spot } else { none }
}

pub fn Floor.is_on_dock(self, pallet: Pallet) -> Bool { @places.get(pallet) == Place.dock }

// The number of rows from the nose that a forklift can no longer drive into.
fn Floor.rows_filled(self, lane: Lane) -> Int {
  claim 0 <= result <= lane_length
  claim every _, place in @places {
    if place is :aboard(spot) and spot.lane == lane { spot.row < result }
  }

  claim result == 0 or any _, place in @places {
    place is :aboard(spot) and spot.lane == lane and spot.row == result - 1
  }

  var filled = 0
  for _, place in @places {
    if place is :aboard(spot) and spot.lane == lane { filled = max(filled, spot.row + 1) }
  }

  filled
}

// Where the next pallet in this lane would stand, or none if the lane is full.
pub fn Floor.next_spot(self, lane: Lane) -> Spot? {
  Spot { lane, row: try Row.of(@rows_filled(lane)) }
}

pub fn Floor.is_last(self, spot: Spot) -> Bool { spot.row + 1 == @rows_filled(spot.lane) }

// Where a move would leave the pallet, or none if no forklift could make it.
fn Floor.destination(self, pallet: Pallet, move: Move) -> Place? {
  match (try @places.get(pallet), move) {
    (:picking, :pick) => Place.dock
    (:dock, :load(lane)) => Place.aboard(try @next_spot(lane))
    (:aboard(spot), :load(lane)) if lane != spot.lane and @is_last(spot) =>
      Place.aboard(try @next_spot(lane))
    (:aboard(spot), :take_off) if @is_last(spot) => Place.dock
    else => none
  }
}

spec fn Floor.is_open_from(self, lane: Lane, row: Int) -> Bool {
  every _, place in @places {
    if place is :aboard(spot) and spot.lane == lane { spot.row < row }
  }
}

// The pallet is on the dock, or is the last one in the other lane.
spec fn Floor.can_be_brought_to(self, pallet: Pallet, lane: Lane) -> Bool {
  @places.get(pallet) == Place.dock
    or (@spot_of(pallet) is some(spot)
      and spot.lane != lane
      and @is_open_from(spot.lane, spot.row + 1))
}

// The floor after a move, or none if no forklift could make it.
pub fn Floor.after(self, pallet: Pallet, move: Move) -> Floor? {
  claim (result is not none) == match move {
    :pick => @places.get(pallet) == Place.picking
    :load(lane) => @can_be_brought_to(pallet, lane) and @is_open_from(lane, lane_length - 1)
    :take_off => @spot_of(pallet) is some(spot) and @is_open_from(spot.lane, spot.row + 1)
  }

  // No pallet appears or goes missing, and no other pallet moves.
  claim if result is some(next) {
    every other: Pallet {
      next.places.has(other) == @places.has(other)
        and (other == pallet or next.places.get(other) == @places.get(other))
    }
  }

  // The pallet goes from picking to the dock, into its lane, or back to the dock.
  claim if result is some(next) {
    match move {
      :pick => @places.get(pallet) == Place.picking and next.places.get(pallet) == Place.dock
      :load(lane) => @can_be_brought_to(pallet, lane) and next.spot_of(pallet)?.lane == lane
      :take_off => @spot_of(pallet) is not none and next.places.get(pallet) == Place.dock
    }
  }

  // A loaded pallet takes the first free row from the nose, and has nothing between it and the
  // doors.
  claim if move is :load(lane) and result is some(next) and next.spot_of(pallet) is some(spot) {
    @is_open_from(lane, spot.row) and (spot.row == 0 or is_taken(@places, lane, spot.row - 1))
  }

  place = try @destination(pallet, move)
  var places = @places
  edit entry = try places.get(pallet)  // This can't grow the map, so proofs know that it returns.
  entry = place
  Floor { places }
}

// The floor that a move is judged from. A pallet that's moved across counts as having come off
// first.
pub fn Floor.as_judged(self, pallet: Pallet, move: Move) -> Floor {
  if move is :load(_) and @after(pallet, :take_off) is some(lifted) { lifted } else { self }
}

pub data Headcount { picking: Int, dock: Int, aboard: Int }

pub fn Floor.headcount(self) -> Headcount {
  // Every pallet is counted exactly once.
  claim result.picking + result.dock + result.aboard == @places.size
  claim result.picking == @places.values().count(place => place == :picking)
  claim result.dock == @places.values().count(place => place == :dock)

  places = @places.values()
  Headcount {
    picking: places.count(place => place is :picking),
    dock: places.count(place => place is :dock),
    aboard: places.count(place => place is :aboard(_)),
  }
}
