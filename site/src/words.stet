// What the page says about pallets and scans.
import ./blocking
import ./clock
import ./floor { Floor, Place }
import ./night { Night }
import ./pallets { Pallet, Stop }

// As in "5A, 5B and 6C".
pub fn names(listed: [Pallet]) -> Text {
  var all = listed.map(pallet => pallet.name()).sorted()
  last = all.pop() else return ""
  if all.is_empty() { last } else { "{all.join(", ")} and {last}" }
}

// As in "5A was" or "5A and 5B were".
pub fn names_with(listed: [Pallet], singular: Str, plural: Str) -> Text {
  "{names(listed)} {if listed.size == 1 { singular } else { plural }}"
}

pub fn describe_delay(seconds: Int) -> Text {
  minutes = seconds / clock.minute
  if minutes == 0 { "less than a minute" } else { minutes.with_noun("minute", "minutes") }
}

expect [0, 60, 5340].map(describe_delay) == ["less than a minute", "1 minute", "89 minutes"]

fn describe_place(place: Place) -> Text {
  match place {
    :picking => "still being picked"
    :dock => "waiting on the dock"
    :aboard(spot) => "in row {spot.row + 1} of the {spot.lane.name} lane"
  }
}

pub fn describe_pallet(floor: Floor, pallet: Pallet) -> Text {
  place = floor.places.get(pallet) else panic("the pallet is on this night's manifest")
  (blockers, buried) = (blocking.blockers_of(floor, pallet), blocking.buried_by(floor, pallet))
  var text = "{pallet.name()} is {describe_place(place)}."
  if not blockers.is_empty() { text.add(" It's buried behind {names(blockers)}.") }
  if not buried.is_empty() { text.add(" It blocks {names(buried)}.") }
  text
}

pub fn describe_scan(night: Night, step: Int) -> Text {
  scan = night.scan_of(step)
  name = scan.pallet.name()
  cleared = names(blocking.buried_by(night.floor_before(step), scan.pallet))
  blocked = names(blocking.buried_by(night.floors[step], scan.pallet))
  match scan.move {
    :pick => "{name} reached the dock"
    :load(lane) if night.is_move_across(step) => {
      moved = "{name} moved across to the {lane.name} lane"
      match (cleared.is_empty(), blocked.is_empty()) {
        (true, true) => moved
        (false, true) => "{moved}, and no longer blocks {cleared}"
        (true, false) => "{moved}, and blocks {blocked}"
        (false, false) => "{moved}, and no longer blocks {cleared}, but blocks {blocked}"
      }
    }
    :load(lane) if blocked.is_empty() => "{name} went into the {lane.name} lane"
    :load(lane) => "{name} went into the {lane.name} lane, and blocks {blocked}"
    :take_off if cleared.is_empty() => "{name} came back off"
    :take_off => "{name} came back off, and no longer blocks {cleared}"
  }
}

pub fn describe_stop(floor: Floor, stop: Stop, stop_name: Str) -> Text {
  in_the_way = blocking.in_the_way(floor, stop)
  if in_the_way.is_empty() { return "Nothing is in the way at {stop_name}." }
  buried = floor.places.keys().filter(one => one.stop == stop and blocking.is_buried(floor, one))
  "At {stop_name}, the driver has to move {names(in_the_way)} to reach {names(buried)}."
}
