// Reads a scanner's log whole, or refuses it at its first bad line.
import ./clock
import ./floor { Floor, Move, Spot, lane_length }
import ./log_line { Line, Written }
import ./night { Night, Scan }
import ./pallets { Names, Pallet }
import ./words

pub const most_pallets = 30
pub const most_scans = 500

pub data Log { night: Night, names: Names, repeats: Int }
pub type Refusal = no_scans | bad_line(number: Int, reason: Text)

pub fn Refusal.message(self) -> Text {
  match self {
    :no_scans => "This log has no scans. A scan is a line such as “22:14 6A left”."
    :bad_line(number, reason) => "Line {number}: {reason}"
  }
}

fn scan_on(line: Line) -> Written? {
  if line is :scan(written) { written } else { none }
}

fn why_mistimed(night: Night, written: Written) -> Text {
  (shown, latest) = (clock.show(written.time), night.time_of_day(night.time_of(night.last_step())))

  // A log has no dates, so the reason goes by which is nearer, a step back or a leap ahead.
  if clock.between(latest, written.time) > clock.day / 2 {
    "{shown} is earlier than the scan before it, at {clock.show(latest)}."
  } else {
    "{shown} is 12 hours or more after the first scan, at {night.show_step(1)}."
  }
}

// This is for a move that the floor has refused.
fn why_impossible(floor: Floor, pallet: Pallet, move: Move) -> Text {
  name = pallet.name()
  match (floor.places.get(pallet) else panic("the pallet is on the manifest"), move) {
    (_, :pick) => "{name} has already been picked."
    (:picking, _) => "{name} hasn't been picked yet."
    (:dock, :take_off) => "{name} can't come off, because it's on the dock."
    (:aboard(spot), :take_off) => "{name} can't come off, because {why_stuck(floor, spot)}."
    (:aboard(spot), :load(lane)) if lane == spot.lane =>
      "{name} is already in the {lane.name} lane."
    (:aboard(spot), :load(_)) if not floor.is_last(spot) =>
      "{name} can't move across, because {why_stuck(floor, spot)}."
    (_, :load(lane)) => "The {lane.name} lane is already full, with {lane_length} pallets."
  }
}

fn why_stuck(floor: Floor, spot: Spot) -> Text {
  nearer = floor.places.keys().filter(one => {
    floor.spot_of(one) is some(other) and other.lane == spot.lane and other.row > spot.row
  })

  "{words.names_with(nearer, "is", "are")} in its way"
}

// The scans on the first lines, in order, without any that's the same as the one before it.
spec fn without_repeats(lines: [Line], count: Int) -> [Written] {
  if count <= 0 or count > lines.size { return [] }
  earlier = without_repeats(lines, count - 1)
  if lines[count - 1] is :scan(written) and earlier.last() != written {
    earlier + [written]
  } else {
    earlier
  }
}

// The night has just these scans, in this order, and its clock shows each one's time.
spec fn replays(night: Night, written: [Written]) -> Bool {
  night.scans.size == written.size and every index, scan in night.scans {
    night.time_of_day(scan.time) == written[index].time
      and scan.pallet == written[index].pallet
      and scan.move == written[index].move
  }
}

spec fn is_within_limits(night: Night) -> Bool {
  night.scans.size <= 500
    and night.scans.count(scan => scan.move == :pick) <= 30
    and every scan in night.scans { scan.time < night.scans[0].time + 12 * clock.hour }
}

// Returns the reason if the scan can't be added.
fn add_scan(edit night: Night, written: Written) -> Text? {
  claim night.start == old night.start and identical(night.floors[0], old night.floors[0])
  claim if result is none {
    night.scans.last() is some(scan)
      and night.scans == old night.scans + [scan]
      and night.time_of_day(scan.time) == written.time
      and scan.pallet == written.pallet
      and scan.move == written.move
  }

  claim if is_within_limits(old night) { is_within_limits(night) }

  time = clock.between(night.start, written.time)
  if night.scans.first() is some(first)
      and not (night.time_of(night.last_step()) <= time < first.time + clock.longest_shift) {
    return why_mistimed(night, written)
  }

  if night.scans.size == most_scans {
    return "A log can have {most_scans} scans, and this is one too many."
  }

  is_new = written.move == :pick and night.last_floor().places.get(written.pallet) == :picking
  if is_new and night.scans.count(scan => scan.move == :pick) == most_pallets {
    return "A log can have {most_pallets} pallets, and {written.pallet.name()} is one too many."
  }

  if night.record(Scan { time, pallet: written.pallet, move: written.move }) { return none }
  why_impossible(night.last_floor(), written.pallet, written.move)
}

// The night's pallets are all those that the log scans.
fn from_lines(lines: [Line]) -> Log {
  // Apart from repeats, no scan is dropped, added or put out of order.
  claim if succeeds { replays(result.night, without_repeats(lines, lines.size)) }
  claim if succeeds {
    result.night.scans.size + result.repeats == lines.count(line => line is :scan(_))
  }

  claim if succeeds {
    every line in lines { line is not :unreadable(_) }
  }

  claim if succeeds {
    result.night.scans.size > 0 and is_within_limits(result.night)
  }

  claim if fails :bad_line(number, _) {
    1 <= number <= lines.size and lines[number - 1] is :scan(_) | :unreadable(_)
  }

  scans = lines.filter_map(scan_on)
  var night = Night(clock.hour_before(scans.first()?.time else 0), scans.map(scan => scan.pallet))
  var names = Names {}, repeats = 0
  var previous: Written? = none
  for index, line in lines {
    invariant replays(night, without_repeats(lines, index)) and is_within_limits(night)
    invariant previous == without_repeats(lines, index).last()
    invariant night.scans.size + repeats == lines[..index].count(one => one is :scan(_))

    match line {
      :ignored => {}
      :unreadable(reason) => fail Refusal.bad_line(index + 1, reason)
      :trailer(name) => names.trailer = name
      :stop(stop, name) => names.stops[stop] = name
      :scan(written) if previous == written => repeats += 1
      :scan(written) => {
        if add_scan(edit night, written) is some(reason) {
          fail Refusal.bad_line(index + 1, reason)
        }

        previous = written
      }
    }
  }

  if night.scans.is_empty() { fail Refusal.no_scans }
  Log { night, names, repeats }
}

pub fn parse(text: Str) -> Log { from_lines(text.lines().map(log_line.parse)) }
