// A night's scans, and the floor that each one leaves.
import ./clock { Time, TimeOfDay, hour }
import ./floor { Floor, Move, Place }
import ./pallets { Pallet }

// Even the longest replay ends after its last scan.
pub type ScanTime = Int where 0 <= it < clock.longest_replay

pub data Scan { time: ScanTime, pallet: Pallet, move: Move }

// A step is a number of scans that have happened, and `floors` has one for each. The methods know a
// scan by its step too, which is the one that it led to, so the first scan's is 1.
pub type Night {
  pub readonly start: TimeOfDay,
  pub readonly scans: List<Scan>,
  pub readonly floors: List<Floor>,
  // There's one for each scan. They're for blame, and never shown.
  pub readonly judged_from: List<Floor>,
  pub readonly ever_loaded: Set<Pallet>,
}
  claim @floors.size == @scans.size + 1
  claim every _, place in @floors[0].places { place == :picking }
  claim every i in 0..@scans.size {
    identical(@floors[i].after(@scans[i].pallet, @scans[i].move), some(@floors[i + 1]))
  }
  // A move across is judged as if its pallet had come off, and any other scan as things stood.
  claim @judged_from.size == @scans.size
  claim every i in 0..@scans.size {
    if @scans[i].move is :load(_) and @floors[i].spot_of(@scans[i].pallet) is not none {
      identical(@floors[i].after(@scans[i].pallet, :take_off), some(@judged_from[i]))
    } else {
      identical(@floors[i], @judged_from[i])
    }
  }
  // A pallet counts as loaded if any scan puts it aboard, even if it comes off again.
  claim every pallet: Pallet {
    @ever_loaded.has(pallet)
      == any scan in @scans { scan.pallet == pallet and scan.move is :load(_) }
  }
  // Times never go back. Scans may share one, so only a step says which came first.
  claim every later in 0..@scans.size {
    every earlier in 0..later { @scans[earlier].time <= @scans[later].time }
  }

pub fn Night.new(start: TimeOfDay, manifest: [Pallet]) -> Night {
  claim result.start == start and result.scans.is_empty()
  claim every pallet: Pallet { result.floors[0].places.has(pallet) == manifest.has(pallet) }

  Night { start, scans: [], floors: [Floor(manifest)], judged_from: [], ever_loaded: Set() }
}

// All the night's pallets. For a log, they're in the order that they were picked.
pub fn Night.manifest(self) -> List<Pallet> { @floors[0].places.keys() }

pub fn Night.last_step(self) -> Int { @scans.size }

// How things stood when the trailer left.
pub fn Night.last_floor(self) -> read Floor {
  claim identical(result, @floor_at(@end()))

  @floors[@last_step()]
}

// The first whole hour that's strictly after the last scan.
pub fn Night.end(self) -> Time {
  claim result % hour == 0 and every scan in @scans { scan.time < result }
  claim if @scans.last() is some(last) { result <= last.time + hour }

  ((@scans.last()?.time else 0) / hour + 1) * hour
}

pub fn Night.time_of_day(self, time: Time) -> TimeOfDay { (@start + time) % clock.day }

pub fn Night.show_time(self, time: Time) -> Text { clock.show(@time_of_day(time)) }

// Returns false if the scan is out of order, or if no forklift could have made its move.
pub fn Night.record(edit self, scan: Scan) -> Bool {
  spec is_in_order = every earlier in old @scans { earlier.time <= scan.time }
  claim result
    == (is_in_order and (old @floors[@scans.size]).after(scan.pallet, scan.move) is not none)
  claim if result { @scans == old @scans + [scan] } else { identical(self, old self) }
  claim identical(@floors[0], old @floors[0])

  if @scans.any(earlier => earlier.time > scan.time) { return false }
  next = @last_floor().after(scan.pallet, scan.move) else return false
  @judged_from.push(@last_floor().as_judged(scan.pallet, scan.move))
  if scan.move is :load(_) { @ever_loaded.add(scan.pallet) }
  @scans.push(scan)
  @floors.push(next)
  true
}

pub fn Night.step_at(self, time: Time) -> Int {
  claim 0 <= result <= @scans.size
  claim every i in 0..@scans.size { (i < result) == (@scans[i].time <= time) }

  @scans.find_where(scan => scan.time > time) else @scans.size
}

pub fn Night.floor_at(self, time: Time) -> read Floor {
  claim identical(played(self, @step_at(time)), some(result))

  proof scrubbing_matches_playing(self, @step_at(time))
  @floors[@step_at(time)]
}

// The scan that led to this step.
pub fn Night.scan_of(self, step: Int) -> Scan {
  require 0 < step <= @scans.size

  @scans[step - 1]
}

pub fn Night.next_scan(self, step: Int) -> Scan? { @scans.get(step) }

// How things stood before the scan that led to this step.
pub fn Night.floor_before(self, step: Int) -> read Floor {
  require 0 < step <= @scans.size

  @floors[step - 1]
}

// The floor that this step's scan is judged from. A pallet that it moves across is on the dock
// there.
pub fn Night.judged_floor(self, step: Int) -> read Floor {
  require 0 < step <= @scans.size

  @judged_from[step - 1]
}

// The floors that the scans before this step's are judged from.
pub fn Night.judged_before(self, step: Int) -> [Floor] {
  require 0 < step <= @scans.size

  @judged_from[..step - 1]
}

// When the night reached this step.
pub fn Night.time_of(self, step: Int) -> Time {
  require 0 <= step <= @scans.size

  if step == 0 { 0 } else { @scan_of(step).time }
}

pub fn Night.show_step(self, step: Int) -> Text { @show_time(@time_of(step)) }

pub fn Night.is_move_across(self, step: Int) -> Bool {
  scan = @scan_of(step)
  scan.move is :load(_) and @floor_before(step).spot_of(scan.pallet) is not none
}

// The step of the latest scan so far that fits.
pub fn Night.latest_step(self, step: Int, fits: fn(Scan) -> Bool) -> Int? {
  require 0 <= step <= @scans.size

  (try @scans[..step].find_last_where(fits)) + 1
}

pub fn Night.picked_step(self, pallet: Pallet) -> Int {
  index = @scans.find_where(scan => scan.pallet == pallet) else panic("the pallet has been picked")
  index + 1
}

// When a pallet that's aboard at this step went in, or last moved across.
pub fn Night.loaded_step(self, pallet: Pallet, step: Int) -> Int {
  require 0 <= step <= @scans.size
  claim if @floors[step].spot_of(pallet) is not none { result == @entry_of(pallet, step) + 1 }
  claim 0 < result <= step
    and @scans[result - 1].pallet == pallet
    and @scans[result - 1].move is :load(_)

  proof {
    if @floors[step].spot_of(pallet) is not none { entry_is_a_load(self, pallet, step) }
  }

  @latest_step(step, scan => scan.pallet == pallet and scan.move is :load(_))
    else panic("a pallet that's aboard has been loaded")
}

pub fn Night.left_behind(self) -> List<Pallet> {
  claim every pallet: Pallet {
    result.has(pallet) == (@floors[@scans.size].places.get(pallet) == Place.dock)
  }

  last = @last_floor()
  last.places.keys().filter(pallet => last.is_on_dock(pallet))
}

// Rewinds from a step until the pallet is no longer in its spot, which is just before it went in or
// last moved across.
pub spec fn Night.entry_of(self, pallet: Pallet, step: Int) -> Int {
  claim 0 <= result <= @scans.size and result <= max(step, 0)

  if step <= 0 or step > @scans.size { return 0 }
  spot = @floors[step].spot_of(pallet) else return step
  if @floors[step - 1].spot_of(pallet) == spot { @entry_of(pallet, step - 1) } else { step - 1 }
}

pub proof fn entry_is_a_load(night: Night, pallet: Pallet, step: Int) {
  require 0 <= step <= night.scans.size and night.floors[step].spot_of(pallet) is not none

  spec entry = night.entry_of(pallet, step)
  claim entry < step and night.scans[entry].pallet == pallet and night.scans[entry].move is :load(_)
  claim every later in entry + 1..step { night.scans[later].pallet != pallet }

  if step > 0 and night.floors[step - 1].spot_of(pallet) == night.floors[step].spot_of(pallet) {
    entry_is_a_load(night, pallet, step - 1)
  }
}

// A pallet is still being picked just until its first scan.
pub proof fn unpicked_until_scanned(night: Night, pallet: Pallet, step: Int) {
  require 0 <= step <= night.scans.size
  claim night.floors[step].places.has(pallet) == night.floors[0].places.has(pallet)
  claim (night.floors[step].places.get(pallet) == Place.picking)
    == (night.floors[0].places.has(pallet)
      and every i in 0..step { night.scans[i].pallet != pallet })

  if step > 0 { unpicked_until_scanned(night, pallet, step - 1) }
}

// What someone would see who played the first scans one by one, from the start of the night.
spec fn played(night: Night, steps: Int) -> Floor? {
  if steps <= 0 or steps > night.scans.size { return night.floors[0] }
  scan = night.scans[steps - 1]
  (try played(night, steps - 1)).after(scan.pallet, scan.move)
}

// Jumping straight to a step gives the floor that playing up to it would.
pub proof fn scrubbing_matches_playing(night: Night, step: Int) {
  require 0 <= step <= night.scans.size
  claim identical(played(night, step), some(night.floors[step]))

  if step > 0 { scrubbing_matches_playing(night, step - 1) }
}
