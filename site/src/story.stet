// Tells the story of one burial, or of one pallet.
import ./blockages { Blockage }
import ./blocking
import ./burials { Burial }
import ./causes { Cause }
import ./night { Night }
import ./pallets { Pallet }
import ./words

pub data Beat { key step: Int, text: Text }

pub table headline(cause: Cause) -> Str {
  :passed_over(_) => "A better choice was waiting on the dock."
  :wrong_lane(_)  => "No better pallet was waiting, but the other lane was clear."
  :reloaded       => "No better pallet was waiting, but the blocker had already been loaded."
  :lost_lane(_)   => "No better pallet was waiting, but a clear lane was given away."
  :late_pick(_)   => "No better choice was waiting on the dock."
}

// The seconds from the buried pallet's going in until the blocker reached the dock.
fn lateness(night: Night, burial: Burial, blocker: Pallet) -> Int {
  night.time_of(night.picked_step(blocker)) - night.time_of(burial.loaded_step)
}

// The reason for the verdict on one of the burial's blockages.
pub fn explanation(night: Night, burial: Burial, blockage: Blockage) -> Text {
  (buried, blocker) = (burial.pallet.name(), blockage.blocker.name())
  match blockage.cause {
    :passed_over(better) => {
      ready = words.names_with(better, "was ready", "were ready")
      "{ready} when {buried} went in, and should have gone in first."
    }
    :wrong_lane(clear) => "{blocker} would have blocked nothing in the {clear.lane.name} lane."
    :reloaded if night.is_move_across(blockage.step) =>
      "{blocker} was moved across, into the way of {buried}."
    :reloaded => "{blocker} was taken off, and then put back in the way of {buried}."
    :lost_lane(lane) =>
      "The {lane.name} lane was clear for {blocker}, until freight for an earlier stop went in."
    :late_pick(filled) => {
      delay = words.describe_delay(lateness(night, burial, blockage.blocker))
      lanes = match filled {
        some(lane) => "the {lane.name} lane was clear for it but filled up"
        none => "neither lane was clear for it"
      }

      "{blocker} reached the dock {delay} after {buried} went in, and {lanes}."
    }
  }
}

// Says what was wrong with the waiting pallets that weren't better choices.
pub fn why_no_better(night: Night, burial: Burial, waiting: [Pallet]) -> List<Text> {
  never_loaded = waiting.filter(pallet => not night.ever_loaded.has(pallet))
  (cause, blocker) = (burial.first.cause, burial.first.blocker)
  others = waiting.filter(pallet => not cause.prefers(pallet) and not never_loaded.has(pallet))
  sooner = words.names(others.filter(pallet => pallet.stop < blocker.stop))
  later = words.names(others.filter(pallet => pallet.stop >= blocker.stop))
  var told = List<Text>()
  if not sooner.is_empty() {
    told.push("In that spot, {sooner} would have been buried too.")
  }

  if not later.is_empty() {
    told.push("In that spot, {later} would have blocked more freight.")
  }

  if not never_loaded.is_empty() {
    told.push(
      words.names_with(
        never_loaded,
        "was never loaded, so it doesn't count as a better choice.",
        "were never loaded, so they don't count as better choices.",
      )
    )
  }

  told
}

// The order of these is the evidence: did the blocker arrive before the pallet went in, or after?
pub fn beats(night: Night, burial: Burial) -> List<Beat> {
  (buried, blocker) = (burial.pallet.name(), burial.first.blocker.name())
  how = if night.is_move_across(burial.loaded_step) { " (moved across)" } else { "" }
  var told: List<Beat> = [
    Beat { step: night.picked_step(burial.first.blocker), text: "{blocker} reached the dock" },
    Beat { step: burial.loaded_step, text: "{buried} went in{how}" },
    Beat { step: burial.first.step, text: "{blocker} buried {buried}" },
  ]
  if burial.freed_step is some(step) {
    went = if night.is_move_across(step) { "moved across" } else { "came back off" }
    told.push(Beat { step, text: "{blocker} {went}" })
  }

  told.sorted_by(beat => beat.step)
}

pub fn journey(night: Night, pallet: Pallet) -> List<Beat> {
  var told = List<Beat>()
  for step in 1..=night.last_step() {
    if night.scan_of(step).pallet == pallet {
      told.push(Beat { step, text: words.describe_scan(night, step) })
    }
  }

  told
}

pub fn outcome(night: Night, burial: Burial) -> Text {
  if burial.freed_step is some(step) { return "Freed at {night.show_step(step)}" }
  blockers = blocking.blockers_of(night.last_floor(), burial.pallet)
  "Shipped behind {blockers.size.with_noun("pallet", "pallets")}"
}
