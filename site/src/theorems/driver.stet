// Proves that the extra moves are those of a driver who unloads by hand. He knows nothing of the
// blocking rule. Nothing in this file runs on the page.
import ../blocking
import ../floor { Floor, Lane, lane_length }
import ../pallets { Pallet, Stop, stops }

spec fn is_within(floor: Floor, pallet: Pallet, lane: Lane, from: Int, to: Int) -> Bool {
  floor.places.get(pallet) is some(:aboard(spot)) and spot.lane == lane and from <= spot.row < to
}

// He works in from the doors, a row at a time, until the lane has nothing more for this stop.
// Freight for earlier stops has gone by now, and freight for later ones is set aside and then put
// back.
spec fn set_aside(floor: Floor, stop: Stop, lane: Lane, rows: Int) -> Int {
  manifest = floor.places.keys()
  is_done = every one in manifest { one.stop != stop or not is_within(floor, one, lane, 0, rows) }
  if rows <= 0 or is_done { return 0 }
  manifest.count(one => is_within(floor, one, lane, rows - 1, rows) and one.stop > stop)
    + set_aside(floor, stop, lane, rows - 1)
}

spec fn work_at(floor: Floor, stop: Stop) -> Int {
  set_aside(floor, stop, :left, lane_length) + set_aside(floor, stop, :right, lane_length)
}

proof fn he_sets_aside_the_blockers(floor: Floor, stop: Stop, lane: Lane, rows: Int) {
  claim set_aside(floor, stop, lane, rows) == floor.places.keys()
    .count(one => blocking.is_in_the_way(floor, one, stop) and is_within(floor, one, lane, 0, rows))

  if rows > 0 { he_sets_aside_the_blockers(floor, stop, lane, rows - 1) }
}

pub proof fn each_stop_counts_his_work(floor: Floor, stop: Stop) {
  claim blocking.moves_at(floor, stop) == work_at(floor, stop)

  he_sets_aside_the_blockers(floor, stop, :left, lane_length)
  he_sets_aside_the_blockers(floor, stop, :right, lane_length)
}

pub proof fn the_total_counts_his_work(floor: Floor) {
  claim blocking.extra_moves(floor).size == stops.sum(stop => work_at(floor, stop))

  prove every stop in stops { blocking.moves_at(floor, stop) == work_at(floor, stop) } by {
    each_stop_counts_his_work(floor, stop)
  }
}
