// Finds each time that a pallet got buried, and what was put in its way.
import ./blockages { Blockage, cause_at, verdict }
import ./blocking { has_blocker, is_buried }
import ./night { Night, unpicked_until_scanned }
import ./pallets { Pallet }

// A time that a pallet spent with something in its way.
pub data Burial {
  pallet: Pallet,
  loaded_step: Int,
  first: Blockage,  // This is what buried it. Others may have followed.
  freed_step: Int?,
}

pub type Status = upcoming | buried | freed

pub fn Burial.status(self, step: Int) -> Status {
  claim (result == :upcoming) == (step < @first.step)
  claim (result == :buried)
    == (@first.step <= step and not (@freed_step is some(end) and end <= step))

  if step < @first.step { return :upcoming }
  if @freed_step is some(freed_step) and step >= freed_step { :freed } else { :buried }
}

// Whether this is the buried pallet, or one that blocked it at any time during the burial.
pub fn Burial.involves(self, night: Night, other: Pallet) -> Bool {
  claim result
    == (other == @pallet or any step, floor in night.floors {
      @status(step) == :buried and blocking.blocks(floor, other, @pallet)
    })

  other == @pallet or any step in @first.step..(@freed_step else night.floors.size) {
    blocking.blocks(night.floors[step], other, @pallet)
  }
}

// A blocker that's put in the way twice has two. A log can have thousands of burials, so these are
// only worked out for the one that's selected.
pub fn Burial.later_blockages(self, night: Night) -> List<Blockage> {
  // None is made up, none is missed, and they're in order.
  claim every one in result {
    adds_a_blocker(night, self, one.step)
      and one.blocker == night.scans[one.step - 1].pallet
      and one.cause == verdict(night, one.step, one.blocker, @pallet)
  }

  claim every step in 0..night.floors.size {
    if adds_a_blocker(night, self, step) {
      any one in result { one.step == step }
    }
  }

  claim every i in 1..result.size { result[i - 1].step < result[i].step }

  var later = List<Blockage>()
  for step in @first.step + 1..(@freed_step else night.floors.size) {
    blocker = night.scan_of(step).pallet
    if blocking.blocks(night.floors[step], blocker, @pallet) {
      later.push(Blockage { step, blocker, cause: cause_at(night, step, blocker, @pallet) })
    }
  }

  later
}

// They're in the order that they happened. A pallet that's freed and buried again has two.
pub fn find_all(night: Night) -> List<Burial> {
  // None is made up, and none is missed.
  claim every burial in result { happened(night, burial) }
  claim every step in 1..=night.scans.size { lists_those_of(night, step, result) }
  claim are_in_order(result)
  claim every burial in result { is_fair_to_pickers(night, burial) }

  var found = List<Burial>()
  for step in 1..=night.last_step() {
    // The claims above hold for the scans so far.
    invariant every burial in found { happened(night, burial) }
    invariant every earlier in 1..step { lists_those_of(night, earlier, found) }
    invariant are_in_order(found)
    invariant every burial in found { burial.first.step < step }

    covered = blocking.buried_by(night.floors[step], night.scan_of(step).pallet)
    prove every one: Pallet {
      if buries(night, step, one) { covered.has(one) }
    }

    for at, pallet in covered {
      invariant are_in_order(found)
      invariant every burial in found {
        burial.first.step < step or (burial.first.step == step and covered[..at].has(burial.pallet))
      }

      invariant every burial in found { happened(night, burial) }
      invariant every earlier in 1..step { lists_those_of(night, earlier, found) }
      invariant every one in covered[..at] {
        if buries(night, step, one) { lists(found, one, step) }
      }

      if not is_buried(night.floor_before(step), pallet) {
        found.push(burial_from(night, step, pallet))
      }
    }
  }

  found
}

fn burial_from(night: Night, step: Int, pallet: Pallet) -> Burial {
  proved require buries(night, step, pallet)
  claim result.pallet == pallet and result.first.step == step
  claim happened(night, result) and is_fair_to_pickers(night, result)

  blocker = night.scan_of(step).pallet
  proof unpicked_until_scanned(night, blocker, night.entry_of(pallet, step - 1))
  prove blocking.blocks(night.floors[step], blocker, pallet)
  prove night.floors[step - 1].spot_of(pallet) is not none
  prove night.entry_of(pallet, step) == night.entry_of(pallet, step - 1)
  prove night.entry_of(blocker, step) == step - 1
  steps_buried = night.floors[step..].find_where(later => not is_buried(later, pallet))
  Burial {
    pallet,
    loaded_step: night.loaded_step(pallet, step),
    first: Blockage { step, blocker, cause: cause_at(night, step, blocker, pallet) },
    freed_step: steps_buried.map(steps => step + steps),
  }
}

// The burial that this pallet is in at this time, and not one that's over or still to come.
pub fn under_way(found: [Burial], pallet: Pallet, step: Int) -> Burial? {
  claim (result is not none) == has_open(found, pallet, step)
  claim if result is some(burial) {
    burial.pallet == pallet
      and burial.status(step) == :buried
      and any one in found { identical(one, burial) }
  }

  found.first_where(burial => burial.pallet == pallet and burial.status(step) == :buried)
}

// The rest of this file is for the proofs, and never runs.

// The burial was already under way, and the scan before this step left its pallet in the way too.
spec fn adds_a_blocker(night: Night, burial: Burial, step: Int) -> Bool {
  0 < step <= night.scans.size
    and burial.first.step < step
    and burial.status(step) == :buried
    and blocking.blocks(night.floors[step], night.scans[step - 1].pallet, burial.pallet)
}

// The pallet was within reach at the step before, and isn't at this one.
spec fn buries(night: Night, step: Int, pallet: Pallet) -> Bool {
  0 < step <= night.scans.size
    and not has_blocker(night.floors[step - 1], pallet)
    and has_blocker(night.floors[step], pallet)
}

// Its first blockage is the scan that buried it, and is judged by its own pallet's load and that
// one.
spec fn begins_when_covered(night: Night, burial: Burial) -> Bool {
  (step, blocker) = (burial.first.step, burial.first.blocker)
  entry = night.entry_of(burial.pallet, step - 1)
  buries(night, step, burial.pallet)
    and blocker == night.scans[step - 1].pallet
    and blocking.blocks(night.floors[step], blocker, burial.pallet)
    and entry < step - 1
    and burial.loaded_step == entry + 1
    and burial.first.cause == verdict(night, step, blocker, burial.pallet)
}

// It's freed at the first scan that leaves nothing in its way, or never if there's no such scan.
spec fn ends_when_uncovered(night: Night, burial: Burial) -> Bool {
  (every step, floor in night.floors {
    if burial.status(step) == :buried { has_blocker(floor, burial.pallet) }
  })
    and (if burial.freed_step is some(step) {
      0 <= burial.first.step < step <= night.scans.size
        and not has_blocker(night.floors[step], burial.pallet)
    })
}

pub spec fn happened(night: Night, burial: Burial) -> Bool {
  begins_when_covered(night, burial) and ends_when_uncovered(night, burial)
}

// The pickers can check this against the log. They aren't blamed if any scan shows that they'd
// brought the blocker out by the time that the buried pallet went in.
spec fn is_fair_to_pickers(night: Night, burial: Burial) -> Bool {
  burial.first.cause.blame() == :loading or every index, scan in night.scans {
    scan.pallet != burial.first.blocker or index >= burial.loaded_step
  }
}

spec fn lists(found: [Burial], pallet: Pallet, step: Int) -> Bool {
  any burial in found { burial.pallet == pallet and burial.first.step == step }
}

pub spec fn lists_those_of(night: Night, step: Int, found: [Burial]) -> Bool {
  every pallet: Pallet {
    if buries(night, step, pallet) { lists(found, pallet, step) }
  }
}

// This also rules out listing one twice.
spec fn are_in_order(found: [Burial]) -> Bool {
  every later, b in found {
    every earlier in 0..later {
      found[earlier].first.step < b.first.step
        or (found[earlier].first.step == b.first.step and found[earlier].pallet != b.pallet)
    }
  }
}

pub spec fn has_open(found: [Burial], pallet: Pallet, step: Int) -> Bool {
  any burial in found { burial.pallet == pallet and burial.status(step) == :buried }
}
