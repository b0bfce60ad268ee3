// Judges one blockage of a night, by looking up when each of its two pallets went in.
import ./blocking
import ./causes { Cause, LaneChoice, PalletChoice }
import ./night { Night }
import ./pallets { Pallet }

// One scan that put a blocker in a buried pallet's way. The step is the one just after it.
pub data Blockage { key step: Int, blocker: Pallet, cause: Cause }

pub fn cause_at(night: Night, step: Int, blocker: Pallet, buried: Pallet) -> Cause {
  require 0 <= step <= night.scans.size
  claim if blocking.blocks(night.floors[step], blocker, buried) {
    result == verdict(night, step, blocker, buried)
  }

  (first, second) = (night.loaded_step(buried, step), night.loaded_step(blocker, step))
  causes.judge(
    PalletChoice {
      load: night.scan_of(first),
      floor: night.judged_floor(first),
      ever_loaded: night.ever_loaded,
    },
    LaneChoice { blocker, floor: night.judged_floor(second), earlier: night.judged_before(second) },
  )
}

// The rest of this file is for the proofs, and never runs.

// A blockage is judged by how things stood before each of its two pallets went in.
pub spec fn verdict(night: Night, step: Int, blocker: Pallet, buried: Pallet) -> Cause {
  (first, second) = (night.entry_of(buried, step), night.entry_of(blocker, step))
  causes.judge(pallet_choice(night, first), lane_choice(night, second, blocker))
}

// In these two, `entry` is the step just before a pallet went in.
pub spec fn pallet_choice(night: Night, entry: Int) -> PalletChoice {
  PalletChoice {
    load: night.scans[entry],
    floor: night.judged_from[entry],
    ever_loaded: night.ever_loaded,
  }
}

pub spec fn lane_choice(night: Night, entry: Int, blocker: Pallet) -> LaneChoice {
  LaneChoice { blocker, floor: night.judged_from[entry], earlier: night.judged_from[..entry] }
}

// While a blockage lasts, it has the same verdict at every step of the night.
pub proof fn a_verdict_stands(night: Night, step: Int, blocker: Pallet, buried: Pallet) {
  require 0 <= step < night.scans.size
  claim if blocking.blocks(night.floors[step + 1], blocker, buried)
      and blocking.blocks(night.floors[step], blocker, buried) {
    verdict(night, step + 1, blocker, buried) == verdict(night, step, blocker, buried)
  }
}
