// What's moving between scans. It's all worked out from the step and the time, so it scrubs like
// the rest.
import ./clock { Time }
import ./night { Night }
import ./pallets { Pallet }
import ./plan { Pose }

const aisle_y = 272.0
const turn_x = 1062.0
const corner = 30.0

// Every trip passes this point between the dock and the doors, and the forklift parks here.
const parked = Pose { x: turn_x, y: 215.0, scale: plan.warehouse_scale, heading: -90.0 }

fn between(from: Pose, to: Pose, part: F64) -> Pose {
  Pose {
    x: from.x + (to.x - from.x) * part,
    y: from.y + (to.y - from.y) * part,
    scale: from.scale + (to.scale - from.scale) * part,
    heading: from.heading + (to.heading - from.heading) * part,
  }
}

fn way_to_parking(from: Pose) -> List<Pose> {
  if from == parked { return [parked] }
  if from.y > aisle_y {
    in_aisle = Pose { ..from, x: min(from.x + corner, turn_x - corner), y: aisle_y, heading: 0.0 }
    at_turn = Pose { ..in_aisle, x: turn_x - corner }
    return [from, Pose { ..from, y: aisle_y + 20.0 }, in_aisle, at_turn, parked]
  }

  [from, Pose { ..from, x: turn_x - corner }, Pose { ..parked, y: from.y + corner }, parked]
}

// The pose that's this part of the way through a drive.
fn drive(from: Pose, to: Pose, part: F64) -> Pose {
  if from == to { return from }
  along(way_to_parking(from) + way_to_parking(to).reversed(), part)
}

// It crosses at whichever of the two rows is nearer the doors, where both lanes are free.
fn drive_across(from: Pose, to: Pose, part: F64) -> Pose {
  x = max(from.x, to.x)
  along([from, Pose { ..from, x }, Pose { ..to, x }, to], part)
}

fn along(way: [Pose], part: F64) -> Pose {
  legs = List.filled_by(way.size - 1, i => (way[i + 1].x - way[i].x).hypot(way[i + 1].y - way[i].y))
  var distance = legs.sum() * part
  for i, leg in legs {
    if distance < leg { return between(way[i], way[i + 1], distance / leg) }
    distance -= leg
  }

  way[way.size - 1]
}

// This goes from 0 to 1, and starts and stops gently.
fn progress(time: Int, start: Int, end: Int) -> F64 {
  part = (F64(time - start) / F64(max(end - start, 1))).clamp(0.0, 1.0)
  part * part * (3.0 - 2.0 * part)
}

fn resting(night: Night, step: Int, pallet: Pallet) -> Pose {
  places = night.floors[step].places
  plan.pose(places.keys(), pallet, places.get(pallet) else panic("the pallet is on the manifest"))
}

// When the forklift put down its last pallet before this step, and where.
fn last_drop(night: Night, step: Int) -> (Int, Pose) {
  drop = night.latest_step(step, scan => scan.move != :pick) else return (0, parked)
  (night.time_of(drop), resting(night, drop, night.scan_of(drop).pallet))
}

// When the pallet that's scanned next sets off. It's scanned as it's put down, and never sets off
// before the scan ahead of its own. So at the time of any scan, every pallet is drawn just where
// the log has it.
fn departure(night: Night, step: Int) -> Int {
  next = night.next_scan(step) else panic("a scan follows this step")
  wanted = if next.move == :pick {
    next.time - clock.minute
  } else {
    (last_drop(night, step).0 + next.time) / 2
  }

  max(wanted, night.time_of(step))
}

pub fn pallet_pose(night: Night, step: Int, time: Time, pallet: Pallet) -> Pose {
  from = resting(night, step, pallet)
  next = night.next_scan(step) else return from
  if next.pallet != pallet { return from }
  arrival = step + 1
  to = resting(night, arrival, pallet)
  part = progress(time, departure(night, step), next.time)
  if night.is_move_across(arrival) { return drive_across(from, to, part) }
  if next.move == :pick { between(from, to, part) } else { drive(from, to, part) }
}

pub fn forklift_pose(night: Night, step: Int, time: Time) -> Pose {
  (free_at, from) = last_drop(night, step)
  parked_at = min(free_at + 2 * clock.minute, night.end())
  picks_ahead = night.scans[step..].find_where(scan => scan.move != :pick)
    else return drive(from, parked, progress(time, free_at, parked_at))

  job = step + picks_ahead
  pallet = night.scans[job].pallet
  if time > departure(night, job) { return pallet_pose(night, step, time, pallet) }
  drive(from, resting(night, job, pallet), progress(time, free_at, departure(night, job)))
}
