// Finds each moment when a pallet got buried, and shares out the extra moves by their causes.
import ./blocking { ExtraMove, is_buried }
import ./causes { Blame, Cause }
import ./clock { Time }
import ./night { Night }
import ./pallets { Pallet }

pub data Burial {
  pallet: Pallet,
  blocker: Pallet,  // This is the first one. Others may have followed it.
  loaded_at: Time,
  buried_at: Time,
  freed_at: Time?,
  cause: Cause,
}

pub type Status = upcoming | buried | freed

pub fn Burial.status(self, time: Time) -> Status {
  if time < @buried_at { return :upcoming }
  if @freed_at is some(freed_at) and time >= freed_at { :freed } else { :buried }
}

// Whether this is the buried pallet, or one that blocked it at any time during the burial.
pub fn Burial.involves(self, night: Night, other: Pallet) -> Bool {
  during = night.scans.filter(scan => @status(scan.time) == :buried)
  other == @pallet or during.any(scan => blocking.blocks(night.floor_at(scan.time), other, @pallet))
}

fn load_of(night: Night, pallet: Pallet, step: Int) -> Int {
  night.last_load(pallet, step) else panic("a pallet that's aboard has been loaded")
}

// A blockage is judged by how things stood just before each of its two pallets went in.
spec fn verdict(night: Night, step: Int, blocker: Pallet, buried: Pallet) -> Cause {
  causes.judge(
    night.floors[night.entry_of(buried, step)],
    night.floors[night.entry_of(blocker, step)],
    blocker,
  )
}

// While a blockage lasts, no later scan can shift the blame for it.
pub proof fn a_verdict_stands(night: Night, step: Int, blocker: Pallet, buried: Pallet) {
  require 0 <= step < night.scans.size
  claim if blocking.blocks(night.floors[step + 1], blocker, buried)
      and blocking.blocks(night.floors[step], blocker, buried) {
    verdict(night, step + 1, blocker, buried) == verdict(night, step, blocker, buried)
  }
}

fn cause_at(night: Night, step: Int, blocker: Pallet, buried: Pallet) -> Cause {
  require 0 <= step <= night.scans.size
  claim if blocking.blocks(night.floors[step], blocker, buried) {
    result == verdict(night, step, blocker, buried)
  }

  first = night.floors[load_of(night, buried, step)]
  second = night.floors[load_of(night, blocker, step)]
  causes.judge(first, second, blocker)
}

fn burial_by_scan(night: Night, index: Int, pallet: Pallet) -> Burial {
  scan = night.scans[index]
  freeing =
    night.scans[index..].first_where(later => not is_buried(night.floor_at(later.time), pallet))
  Burial {
    pallet,
    blocker: scan.pallet,
    loaded_at: night.scans[load_of(night, pallet, index)].time,
    buried_at: scan.time,
    freed_at: freeing?.time,
    cause: cause_at(night, index + 1, scan.pallet, pallet),
  }
}

// They're in the order that they happened. A pallet that's freed and buried again has two.
pub fn find_all(night: Night) -> List<Burial> {
  var found = List<Burial>()
  for index, scan in night.scans {
    for pallet in blocking.buried_by(night.floors[index + 1], scan.pallet) {
      if not is_buried(night.floors[index], pallet) {
        found.push(burial_by_scan(night, index, pallet))
      }
    }
  }

  found
}

spec fn is_from_late_picking(night: Night, step: Int, move: ExtraMove) -> Bool {
  0 <= step <= night.scans.size and any buried: Pallet {
    buried.stop == move.stop
      and blocking.blocks(night.floors[step], move.pallet, buried)
      and verdict(night, step, move.pallet, buried) is :late_pick
  }
}

// One move can uncover several pallets. If late picking buried any of them, then better loading
// of the others wouldn't have saved the move.
fn blame_for(night: Night, step: Int, move: ExtraMove) -> Blame {
  require 0 <= step <= night.scans.size
  claim (result == :picking) == is_from_late_picking(night, step, move)

  uncovered =
    blocking.buried_by(night.floors[step], move.pallet).filter(one => one.stop == move.stop)
  was_late = uncovered.any(buried => cause_at(night, step, move.pallet, buried) is :late_pick)
  prove every buried: Pallet {
    if buried.stop == move.stop and blocking.blocks(night.floors[step], move.pallet, buried) {
      uncovered.has(buried)
    }
  }

  prove was_late
    or every buried in uncovered { verdict(night, step, move.pallet, buried) is not :late_pick }
  if was_late { :picking } else { :loading }
}

pub data Tally { loading: Int, picking: Int }

pub fn Tally.total(self) -> Int {
  claim result == @loading + @picking

  @loading + @picking
}

pub fn tally(night: Night, step: Int) -> Tally {
  require 0 <= step <= night.scans.size

  // Each extra move is put down to exactly one side.
  claim result.loading >= 0 and result.picking >= 0
  claim result.loading + result.picking == blocking.extra_moves(night.floors[step]).size
  claim result.picking == blocking.extra_moves(night.floors[step])
    .count(move => is_from_late_picking(night, step, move))

  moves = blocking.extra_moves(night.floors[step])
  picking = moves.count(move => blame_for(night, step, move) == :picking)
  Tally { loading: moves.size - picking, picking }
}
