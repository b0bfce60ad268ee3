// Proves that a verdict never asks the impossible of the loader, or blames the pickers for what he
// could have avoided. Nothing in this file runs on the page.
import ../blockages { cause_at }
import ../blocking
import ../floor { Lane }
import ../night { Night, entry_is_a_load }
import ../pallets { Pallet }

// The loader is never told to have used a pallet that would have blocked more in the same spot. The
// blocker itself is another matter, since it went into that lane anyway.
pub proof fn a_better_choice_is_no_worse(night: Night, step: Int, blocker: Pallet, buried: Pallet) {
  require 0 <= step <= night.scans.size and blocking.blocks(night.floors[step], blocker, buried)

  spec entry = night.entry_of(buried, step)
  claim if cause_at(night, step, blocker, buried) returns :passed_over(better) {
    every choice in better {
      if choice != blocker
          and night.judged_from[entry].after(choice, night.scans[entry].move) returns some(
            instead
          ) {
        every other: Pallet {
          if blocking.blocks(instead, choice, other) {
            blocking.blocks(night.floors[entry + 1], buried, other)
          }
        }
      }
    }
  }

  entry_is_a_load(night, buried, step)
  if night.scans[entry].move is :load(lane) {
    prove every other: Pallet {
      other == buried
        or night.judged_from[entry].places.get(other) == night.floors[entry].places.get(other)
    }

    prove night.judged_from[entry].next_spot(lane) == night.floors[entry].next_spot(lane)
  }
}

// The loader is never told to have used a pallet that no scan ever puts aboard.
pub proof fn a_better_choice_was_loaded(night: Night, step: Int, blocker: Pallet, buried: Pallet) {
  require 0 <= step <= night.scans.size and blocking.blocks(night.floors[step], blocker, buried)
  claim if cause_at(night, step, blocker, buried) returns :passed_over(better) {
    every choice in better {
      any scan in night.scans { scan.pallet == choice and scan.move is :load(_) }
    }
  }
}

// The pickers are only blamed if the blocker would have blocked something whenever and wherever it
// went in, from the dock or at a move across. A lane that has filled up since doesn't count, as
// other freight needed the room.
pub proof fn a_late_pick_had_no_clear_lane(
  night: Night,
  step: Int,
  blocker: Pallet,
  buried: Pallet,
) {
  require 0 <= step <= night.scans.size and blocking.blocks(night.floors[step], blocker, buried)

  spec entry = night.entry_of(blocker, step)
  claim if cause_at(night, step, blocker, buried) returns cause and cause.blame() == :picking {
    every sooner in 0..=entry {
      every lane: Lane {
        if night.judged_from[entry].after(blocker, :load(lane)) returns some(_)
            and night.judged_from[sooner].is_on_dock(blocker)
            and night.judged_from[sooner].after(blocker, :load(lane)) returns some(instead) {
          any other: Pallet { blocking.blocks(instead, blocker, other) }
        }
      }
    }
  }
}
