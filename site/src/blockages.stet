// Judges one blockage of a night, by looking up when each of its two pallets went in.
import ./blocking
import ./causes { Cause }
import ./night { Night }
import ./pallets { Pallet }

// One scan that put a blocker in a buried pallet's way. The step is the one just after it.
pub data Blockage { key step: Int, blocker: Pallet, cause: Cause }

pub fn cause_at(night: Night, step: Int, blocker: Pallet, buried: Pallet) -> Cause {
  require 0 <= step <= night.scans.size
  claim if blocking.blocks(night.floors[step], blocker, buried) {
    result == verdict(night, step, blocker, buried)
  }

  (first, second) = (night.loaded_step(buried, step) - 1, night.loaded_step(blocker, step) - 1)
  causes.judge(
    night.judged_from[first],
    night.scans[first],
    night.judged_from[..second],
    night.judged_from[second],
    blocker,
    night.ever_loaded,
  )
}

// The rest of this file is for the proofs, and never runs.

// A blockage is judged by how things stood before each of its two pallets went in.
pub spec fn verdict(night: Night, step: Int, blocker: Pallet, buried: Pallet) -> Cause {
  (first, second) = (night.entry_of(buried, step), night.entry_of(blocker, step))
  causes.judge(
    night.judged_from[first],
    night.scans[first],
    night.judged_from[..second],
    night.judged_from[second],
    blocker,
    night.ever_loaded,
  )
}

// While a blockage lasts, it has the same verdict at every step of the night.
pub proof fn a_verdict_stands(night: Night, step: Int, blocker: Pallet, buried: Pallet) {
  require 0 <= step < night.scans.size
  claim if blocking.blocks(night.floors[step + 1], blocker, buried)
      and blocking.blocks(night.floors[step], blocker, buried) {
    verdict(night, step + 1, blocker, buried) == verdict(night, step, blocker, buried)
  }
}
