// Shares out the extra moves between loading mistakes and late picking.
import ./blockages { a_verdict_stands, cause_at, verdict }
import ./blocking { ExtraMove }
import ./causes { Blame }
import ./night { Night }
import ./pallets { Pallet }

pub data Tally { loading: Int, picking: Int }

pub fn Tally.total(self) -> Int { @loading + @picking }

// The tally at every step. Judging a move means looking back through the night, so this only judges
// those of the pallet that was just scanned.
pub fn tallies(night: Night) -> List<Tally> {
  claim result.size == night.floors.size
  claim every step, counted in result { is_tally(night, step, counted) }

  var counts: List<Tally> = [Tally { loading: 0, picking: 0 }]
  var late = List<ExtraMove>()
  for step in 1..=night.last_step() {
    // The tallies so far are right, and `late` has the moves that the latest put down to picking.
    invariant counts.size == step
    invariant every earlier, counted in counts { is_tally(night, earlier, counted) }
    invariant are_late_moves(night, step - 1, late)

    counts.push(next_tally(night, step, edit late))
  }

  counts
}

// This also brings `late`, the moves that are from late picking, up to date.
fn next_tally(night: Night, step: Int, edit late: List<ExtraMove>) -> Tally {
  require 0 < step <= night.scans.size
  proved require are_late_moves(night, step - 1, late)
  claim are_late_moves(night, step, late) and is_tally(night, step, result)

  scanned = night.scan_of(step).pallet
  prove every move: ExtraMove {
    if move.pallet != scanned { late.has(move) == is_from_late_picking(night, step, move) }
  } by {
    other_moves_keep_their_blame(night, step, move)
  }

  moves = blocking.extra_moves(night.floors[step])
  prove every move: ExtraMove {
    if is_from_late_picking(night, step, move) { moves.has(move) }
  }

  late = moves.filter(move => {
    if move.pallet == scanned { blame_for(night, step, move) == :picking } else { late.has(move) }
  })

  prove late.size == moves.count(move => is_from_late_picking(night, step, move))
  Tally { loading: moves.size - late.size, picking: late.size }
}

// The slow way to one step's tally, which judges every move afresh. The page only uses `tallies`,
// and this is here for the tests.
pub fn tally(night: Night, step: Int) -> Tally {
  require 0 <= step <= night.scans.size
  claim is_tally(night, step, result)

  moves = blocking.extra_moves(night.floors[step])
  picking = moves.count(move => blame_for(night, step, move) == :picking)
  Tally { loading: moves.size - picking, picking }
}

// One move can uncover several pallets. If late picking buried any of them, then better loading
// of the others wouldn't have saved the move.
fn blame_for(night: Night, step: Int, move: ExtraMove) -> Blame {
  require 0 <= step <= night.scans.size
  claim (result == :picking) == is_from_late_picking(night, step, move)

  uncovered =
    blocking.buried_by(night.floors[step], move.pallet).filter(one => one.stop == move.stop)
  was_late = uncovered.any(buried => cause_at(night, step, move.pallet, buried) is :late_pick(_))
  prove every buried: Pallet {
    if buried.stop == move.stop and blocking.blocks(night.floors[step], move.pallet, buried) {
      uncovered.has(buried)
    }
  }

  if was_late { :picking } else { :loading }
}

// The rest of this file is for the proofs, and never runs.

// Each extra move is put down to exactly one side.
pub spec fn is_tally(night: Night, step: Int, counted: Tally) -> Bool {
  moves = blocking.extra_moves(night.floors[step])
  0 <= step <= night.scans.size
    and counted.total() == moves.size
    and counted.picking == moves.count(move => is_from_late_picking(night, step, move))
    and counted.loading == moves.count(move => not is_from_late_picking(night, step, move))
}

spec fn is_from_late_picking(night: Night, step: Int, move: ExtraMove) -> Bool {
  0 <= step <= night.scans.size and any buried: Pallet {
    buried.stop == move.stop
      and blocking.blocks(night.floors[step], move.pallet, buried)
      and verdict(night, step, move.pallet, buried) is :late_pick(_)
  }
}

spec fn are_late_moves(night: Night, step: Int, moves: [ExtraMove]) -> Bool {
  every move: ExtraMove { moves.has(move) == is_from_late_picking(night, step, move) }
}

proof fn other_moves_keep_their_blame(night: Night, step: Int, move: ExtraMove) {
  require 0 < step <= night.scans.size
  claim if move.pallet != night.scan_of(step).pallet {
    is_from_late_picking(night, step, move) == is_from_late_picking(night, step - 1, move)
  }

  prove every buried: Pallet {
    if move.pallet != night.scan_of(step).pallet {
      blocking.blocks(night.floors[step], move.pallet, buried)
        == blocking.blocks(night.floors[step - 1], move.pallet, buried)
    }
  }

  prove every buried: Pallet {
    if blocking.blocks(night.floors[step], move.pallet, buried)
        and blocking.blocks(night.floors[step - 1], move.pallet, buried) {
      verdict(night, step, move.pallet, buried) == verdict(night, step - 1, move.pallet, buried)
    }
  } by {
    a_verdict_stands(night, step - 1, move.pallet, buried)
  }
}
