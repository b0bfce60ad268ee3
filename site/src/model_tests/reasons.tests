// Checks each reason that the page could give against the scans, as a picker or a loader would. It
// goes by the words, and never looks at the cause that they came from.
import ../blockages { Blockage }
import ../burials { Burial }
import ../floor { Floor, Lane }
import ../night { Night }
import ../pallets { Pallet }
import ../story
import ../test_helpers/generators { long_nights }

fn in_lane(floor: Floor, lane: Lane) -> List<Pallet> {
  floor.places.keys().filter(one => floor.spot_of(one)?.lane == lane)
}

fn is_clear(floor: Floor, pallet: Pallet, lane: Lane) -> Bool {
  there = in_lane(floor, lane)
  floor.is_on_dock(pallet) and there.size < 12 and there.all(one => one.stop >= pallet.stop)
}

// Each phrase that a reason may have, and whether it's true of this blockage.
fn facts(logged: Night, burial: Burial, blockage: Blockage, reason: Str) -> List<(Text, Bool)> {
  (blocker, name) = (blockage.blocker, blockage.blocker.name())
  (first, second) = (logged.floors[burial.loaded_step], logged.judged_from[blockage.step - 1])
  once_clear = Lane.all.filter(
    lane => logged.judged_from[..blockage.step].any(past => is_clear(past, blocker, lane))
  )

  named = first.places.keys().filter(one => reason.cut_text(" ready ").0.contains(one.name()))
  had_been_loaded = first.spot_of(blocker) is not none
  came_from_dock = logged.floors[blockage.step - 1].is_on_dock(blocker)
  var known: List<(Text, Bool)> = [
    ("should have gone in first", not named.is_empty() and named.all(one => first.is_on_dock(one))),
    ("{name} was moved across", not came_from_dock),
    ("{name} was taken off, and then put back", had_been_loaded and came_from_dock),
    ("neither lane was clear", once_clear.is_empty()),
  ]
  for lane in Lane.all {
    (there, was_clear) = (in_lane(second, lane), once_clear.has(lane))
    known.extend([
      ("{name} would have blocked nothing in the {lane.name}", is_clear(second, blocker, lane)),
      ("{lane.name} lane was clear for it but filled up", was_clear and there.size == 12),
      (
        "{lane.name} lane was clear for {name}, until freight for an earlier stop",
        was_clear and there.any(one => one.stop < blocker.stop),
      ),
    ])
  }

  known
}

test "each reason is true of the scans, and the nights have every kind" {
  set_time_limit(120s)
  var kinds = Set<Int>()
  for logged in long_nights(true) + long_nights(true, is_crowded: true) {
    for burial in burials.find_all(logged) {
      for blockage in [burial.first] + burial.later_blockages(logged) {
        reason = story.explanation(logged, burial, blockage)
        known = facts(logged, burial, blockage, reason)
        expect known.filter(((phrase, is_true)) => reason.contains(phrase) and not is_true) == []
        kinds.add(known.find_where(fact => reason.contains(fact.0)) else panic("it's unchecked"))
      }
    }
  }

  expect kinds.size == 10
}
