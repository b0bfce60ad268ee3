// Proves that she can get from any blocked pallet to its burial, and there read the verdict on each
// of its blockers. Nothing in this file runs on the page.
import ../blockages { Blockage, a_verdict_stands, verdict }
import ../blocking { has_blocker }
import ../burials { Burial, find_all, happened, has_open, lists_those_of, under_way }
import ../causes { Cause }
import ../night { Night }
import ../pallets { Pallet }

// Selecting a pallet finds a burial just when something is in its way. That burial has begun, and
// the pallet has been blocked at every step since.
pub proof fn selecting_finds_its_burial(night: Night, pallet: Pallet, step: Int) {
  require 0 <= step <= night.scans.size
  claim if find_all(night) returns found {
    match under_way(found, pallet, step) {
      none => not has_blocker(night.floors[step], pallet)
      some(burial) => 0 < burial.first.step <= step
        and every since in burial.first.step..=step { has_blocker(night.floors[since], pallet) }
    }
  }

  if find_all(night) returns found and has_blocker(night.floors[step], pallet) {
    a_blocked_pallet_has_one_open(night, found, pallet, step)
  }
}

proof fn a_blocked_pallet_has_one_open(night: Night, found: [Burial], pallet: Pallet, step: Int) {
  require every burial in found { happened(night, burial) }
  require every any_step in 1..=night.scans.size { lists_those_of(night, any_step, found) }
  require 0 <= step <= night.scans.size and has_blocker(night.floors[step], pallet)
  claim has_open(found, pallet, step)
  decreases step

  // Either the latest scan buried it, or it already had a burial open at the scan before.
  if has_blocker(night.floors[step - 1], pallet) {
    a_blocked_pallet_has_one_open(night, found, pallet, step - 1)
  }
}

// The extra moves are shared out by the verdicts on their blockages, and she can read each of
// those.
pub proof fn every_blockage_is_told(night: Night, step: Int, blocker: Pallet, buried: Pallet) {
  require 0 <= step <= night.scans.size and blocking.blocks(night.floors[step], blocker, buried)
  claim if find_all(night) returns found {
    under_way(found, buried, step) is some(burial)
      and if burial.later_blockages(night) returns later {
        tells(burial, later, blocker, verdict(night, step, blocker, buried))
      }
  }

  selecting_finds_its_burial(night, buried, step)
  if find_all(night) returns found and under_way(found, buried, step) is some(burial) {
    told_since_its_scan(night, burial, step, blocker)
  }
}

// The burial's file gives this verdict on this blocker, at its top or among its later blockers.
spec fn tells(burial: Burial, later: [Blockage], blocker: Pallet, cause: Cause) -> Bool {
  (burial.first.blocker == blocker and burial.first.cause == cause)
    or any one in later { one.blocker == blocker and one.cause == cause }
}

proof fn told_since_its_scan(night: Night, burial: Burial, step: Int, blocker: Pallet) {
  require happened(night, burial) and burial.status(step) == :buried and step <= night.scans.size
  require blocking.blocks(night.floors[step], blocker, burial.pallet)
  claim if burial.later_blockages(night) returns later {
    tells(burial, later, blocker, verdict(night, step, blocker, burial.pallet))
  }

  decreases step

  // Either the latest scan put the blocker there, or it was there before with the same verdict.
  if blocker != night.scans[step - 1].pallet {
    a_verdict_stands(night, step - 1, blocker, burial.pallet)
    told_since_its_scan(night, burial, step - 1, blocker)
  }
}
