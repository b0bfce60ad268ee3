// The blocking rule, and what blockages cost the driver.
import ./floor { Floor, Lane }
import ./pallets { Pallet, Stop, stops }

// At this stop, the driver has to pull this pallet off and put it back.
pub data ExtraMove { pallet: Pallet, stop: Stop }

// A pallet blocks those that are deeper in its lane and must come off sooner.
pub fn blocks(floor: Floor, blocker: Pallet, buried: Pallet) -> Bool {
  claim result
    == (floor.places.get(blocker) is some(:aboard(near))
      and floor.places.get(buried) is some(:aboard(far))
      and far.lane == near.lane
      and far.row < near.row
      and buried.stop < blocker.stop)

  outer = floor.spot_of(blocker) else return false
  inner = floor.spot_of(buried) else return false
  outer.lane == inner.lane and outer.row > inner.row and blocker.stop > buried.stop
}

pub fn blockers_of(floor: Floor, buried: Pallet) -> List<Pallet> {
  claim every pallet: Pallet { result.has(pallet) == blocks(floor, pallet, buried) }

  floor.places.keys().filter(pallet => blocks(floor, pallet, buried))
}

pub fn buried_by(floor: Floor, blocker: Pallet) -> List<Pallet> {
  claim every pallet: Pallet { result.has(pallet) == blocks(floor, blocker, pallet) }
  claim result.all_distinct(pallet => pallet)

  floor.places.keys().filter(pallet => blocks(floor, blocker, pallet))
}

pub spec fn has_blocker(floor: Floor, pallet: Pallet) -> Bool {
  any blocker: Pallet { blocks(floor, blocker, pallet) }
}

pub fn is_buried(floor: Floor, pallet: Pallet) -> Bool {
  claim result == has_blocker(floor, pallet)

  not blockers_of(floor, pallet).is_empty()
}

pub spec fn is_in_the_way(floor: Floor, pallet: Pallet, stop: Stop) -> Bool {
  any buried in floor.places.keys() { buried.stop == stop and blocks(floor, pallet, buried) }
}

pub spec fn moves_at(floor: Floor, stop: Stop) -> Int {
  floor.places.keys().count(pallet => is_in_the_way(floor, pallet, stop))
}

// The pallets that the driver has to move at a stop. One that blocks several is moved only once.
pub fn in_the_way(floor: Floor, stop: Stop) -> List<Pallet> {
  claim every pallet: Pallet {
    result.has(pallet)
      == any buried: Pallet { buried.stop == stop and blocks(floor, pallet, buried) }
  }

  // The driver is never charged for freight that isn't aboard, or that he has delivered by then.
  claim every pallet in result { floor.spot_of(pallet) is not none and pallet.stop > stop }

  claim result.size == moves_at(floor, stop)

  manifest = floor.places.keys()
  manifest.filter(
    pallet => manifest.any(buried => buried.stop == stop and blocks(floor, pallet, buried))
  )
}

pub fn extra_moves(floor: Floor) -> List<ExtraMove> {
  claim every move: ExtraMove {
    result.has(move) == in_the_way(floor, move.stop).has(move.pallet)
  }

  // The total is what the stops add up to.
  claim result.size == stops.sum(stop => moves_at(floor, stop))

  stops.flat_map(stop => in_the_way(floor, stop).map(pallet => ExtraMove { pallet, stop }))
}

// Taking a pallet off clears all the blockages that it caused, and leaves every other as it was.
pub proof fn taking_off_clears_only_its_own(floor: Floor, taken: Pallet, a: Pallet, b: Pallet) {
  claim if floor.after(taken, :take_off) is some(next) {
    blocks(next, a, b) == (blocks(floor, a, b) and a != taken)
  }
}

// Picking a pallet changes no blockage.
pub proof fn picking_changes_none(floor: Floor, picked: Pallet, a: Pallet, b: Pallet) {
  claim if floor.after(picked, :pick) is some(next) { blocks(next, a, b) == blocks(floor, a, b) }
}

// Loading a pallet, or moving it across, changes no blockage but its own.
pub proof fn loading_adds_only_its_own(
  floor: Floor,
  loaded: Pallet,
  lane: Lane,
  a: Pallet,
  b: Pallet,
) {
  claim if floor.after(loaded, :load(lane)) is some(next) and a != loaded {
    blocks(next, a, b) == blocks(floor, a, b)
  }
}

// A pallet can move across just when it could come off and go into that lane, and both leave every
// pallet in the same place. So they free and bury the same ones.
pub proof fn moving_across_is_off_and_in(floor: Floor, pallet: Pallet, lane: Lane) {
  require floor.spot_of(pallet) is some(spot) and spot.lane != lane
  claim match floor.after(pallet, :take_off) {
    some(lifted) => identical(floor.after(pallet, :load(lane)), lifted.after(pallet, :load(lane)))
    none => floor.after(pallet, :load(lane)) is none
  }

  maps_go_by_entries()
  if floor.after(pallet, :take_off) is some(lifted) {
    prove lifted.next_spot(lane) == floor.next_spot(lane)
  }
}
