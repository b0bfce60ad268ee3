// Proves that the blame is the same whether a pallet was moved across, or scanned off and straight
// back in. Nothing in this file runs on the page.
import ../blockages { cause_at, lane_choice, pallet_choice }
import ../blocking
import ../causes { was_better_choice, was_clear, was_clear_earlier }
import ../floor { Floor, Lane }
import ../night { Night }
import ../pallets { Pallet }

// The nights are the same, except that the long one has an off scan before the move across at `at`.
spec fn spells_out(short: Night, long: Night, at: Int) -> Bool {
  0 <= at < short.scans.size
    and short.is_move_across(at + 1)
    and identical(long.floors[0], short.floors[0])
    and long.scans.size == short.scans.size + 1
    and long.scans[at].pallet == short.scans[at].pallet
    and long.scans[at].move == :take_off
    and every index, scan in short.scans {
      long.scans[long_index(at, index)].pallet == scan.pallet
        and long.scans[long_index(at, index)].move == scan.move
    }
}

spec fn long_index(at: Int, index: Int) -> Int {
  if index < at { index } else { index + 1 }
}

spec fn long_step(at: Int, step: Int) -> Int {
  if step <= at { step } else { step + 1 }
}

pub proof fn same_floor(short: Night, long: Night, at: Int, step: Int) {
  require spells_out(short, long, at) and 0 <= step <= short.scans.size
  claim identical(long.floors[long_step(at, step)], short.floors[step])
  decreases step

  if step > 0 { same_floor(short, long, at, step - 1) }
  if step == at + 1 and short.scans[at].move is :load(lane) {
    blocking.moving_across_is_off_and_in(short.floors[at], short.scans[at].pallet, lane)
  }
}

proof fn judged_from_same_floor(short: Night, long: Night, at: Int, index: Int) {
  require spells_out(short, long, at) and 0 <= index < short.scans.size
  claim identical(long.judged_from[long_index(at, index)], short.judged_from[index])

  same_floor(short, long, at, index)
}

proof fn same_entry(short: Night, long: Night, at: Int, pallet: Pallet, step: Int) {
  require spells_out(short, long, at) and 0 <= step <= short.scans.size
  require short.floors[step].spot_of(pallet) is not none
  claim long.entry_of(pallet, long_step(at, step)) == long_index(at, short.entry_of(pallet, step))
  decreases step

  same_floor(short, long, at, step)
  same_floor(short, long, at, step - 1)
  if short.floors[step - 1].spot_of(pallet) == short.floors[step].spot_of(pallet) {
    same_entry(short, long, at, pallet, step - 1)
  }
}

// The long night has one more floor to look back on, but that offers no lane that the next doesn't.
proof fn taking_off_keeps_a_lane_clear(floor: Floor, taken: Pallet, waiting: Pallet, lane: Lane) {
  claim if floor.after(taken, :take_off) is some(lifted) and was_clear(floor, waiting, lane) {
    was_clear(lifted, waiting, lane)
  }
}

proof fn same_clear_lanes(short: Night, long: Night, at: Int, step: Int, one: Pallet, lane: Lane) {
  require spells_out(short, long, at) and 0 <= step < short.scans.size
  claim was_clear_earlier(lane_choice(long, long_step(at, step), one), lane)
    == was_clear_earlier(lane_choice(short, step, one), lane)
  decreases step

  if step > 0 {
    same_clear_lanes(short, long, at, step - 1, one, lane)
    judged_from_same_floor(short, long, at, step - 1)
  }

  if step == at + 1 {
    same_floor(short, long, at, at)
    taking_off_keeps_a_lane_clear(short.floors[at], short.scans[at].pallet, one, lane)
  }
}

proof fn same_loads(short: Night, long: Night, at: Int, one: Pallet) {
  require spells_out(short, long, at)
  claim long.ever_loaded.has(one) == short.ever_loaded.has(one)

  prove every index, scan in long.scans {
    if index != at {
      short.scans[if index < at { index } else { index - 1 }].pallet == scan.pallet
        and short.scans[if index < at { index } else { index - 1 }].move == scan.move
    }
  }
}

// Each burial's blame, and each extra move's, goes by these verdicts on its blockages.
pub proof fn same_blame(
  short: Night,
  long: Night,
  at: Int,
  step: Int,
  blocker: Pallet,
  buried: Pallet,
) {
  require spells_out(short, long, at) and 0 <= step <= short.scans.size
  require blocking.blocks(short.floors[step], blocker, buried)
  claim if cause_at(short, step, blocker, buried) returns moved
      and cause_at(long, long_step(at, step), blocker, buried) returns spelled_out {
    moved.blame() == spelled_out.blame()
  }

  spec first = short.entry_of(buried, step)
  spec second = short.entry_of(blocker, step)
  same_floor(short, long, at, step)
  night.entry_is_a_load(short, buried, step)
  night.entry_is_a_load(short, blocker, step)
  same_entry(short, long, at, buried, step)
  same_entry(short, long, at, blocker, step)
  judged_from_same_floor(short, long, at, first)
  judged_from_same_floor(short, long, at, second)
  same_clear_lanes(short, long, at, second, blocker, :left)
  same_clear_lanes(short, long, at, second, blocker, :right)
  prove every one: Pallet {
    was_better_choice(pallet_choice(short, first), one, blocker)
      == was_better_choice(pallet_choice(long, long_index(at, first)), one, blocker)
  } by {
    same_loads(short, long, at, one)
  }
}
