// Compares the rules with a clerk who stands on the dock and writes down what happens. He follows
// README.md with plain lists, never looks back, and calls none of the code that he checks.
import random
import ../blockages { Blockage }
import ../burials { Burial }
import ../causes { Cause }
import ../floor { Lane, Spot }
import ../night { Night, Scan }
import ../pallets { Pallet }
import ../shares { Tally }
import ../shifts { Shift }
import ../test_helpers/builders { evening }
import ../test_helpers/generators { Attempt, long_nights, night_of_attempts }

// A pallet that's aboard, and how things stood as it went in.
data Stowed {
  scan: Scan,
  step: Int,
  deeper: List<Pallet>,
  choices: List<Pallet>,
  unpicked: List<Pallet>,
  clear: Spot?,
  once_clear: Lane?,
  filled: Lane?,
}

data Clerk {
  manifest: List<Pallet>,
  unpicked: List<Pallet>,
  never_loaded: List<Pallet>,  // He's told of these in advance.
  scans_seen: Int = 0,
  lanes: List<List<Stowed>> = [[], []],
  chances: List<(Pallet, Lane)> = [],  // Each is a lane that was clear for a pallet on the dock.
  noted: List<Burial> = [],
  // Each of these has one list for each noted burial.
  involved: List<List<Pallet>> = [],
  later: List<List<Blockage>> = [],
}

fn cause_of(inner: Stowed, outer: Stowed) -> Cause {
  within_reach = inner.deeper.filter(one => one.stop >= inner.scan.pallet.stop)
  latest_stop = within_reach.map(one => Int(one.stop)).min() else pallets.stop_count
  blocker = outer.scan.pallet
  better = inner.choices.filter(one => one == blocker or blocker.stop <= one.stop <= latest_stop)
  if not better.is_empty() { return :passed_over(better) }
  if outer.clear is some(spot) { return :wrong_lane(spot) }
  if not inner.unpicked.has(blocker) { return :reloaded }
  if outer.once_clear is some(lane) { :lost_lane(lane) } else { :late_pick(outer.filled) }
}

fn Clerk.dock(self) -> List<Pallet> {
  aboard = (@lanes[0] + @lanes[1]).map(one => one.scan.pallet)
  @manifest.filter(one => not aboard.has(one) and not @unpicked.has(one))
}

fn Clerk.lanes_with_room(self) -> List<Lane> {
  Lane.all.filter(lane => @lanes[Int(lane)].size < 12)
}

fn Clerk.clear_lanes(self, pallet: Pallet) -> List<Lane> {
  @lanes_with_room()
    .filter(lane => @lanes[Int(lane)].all(one => one.scan.pallet.stop >= pallet.stop))
}

fn Clerk.look_around(self, scan: Scan, into: Lane) -> Stowed {
  Stowed {
    scan,
    step: @scans_seen,
    deeper: @lanes[Int(into)].map(one => one.scan.pallet),
    choices: @dock().filter(one => not @never_loaded.has(one)),
    unpicked: @unpicked,
    clear: @clear_lanes(scan.pallet)
      .first()
      .map(lane => Spot { lane, row: @lanes[Int(lane)].size }),
    once_clear: @lanes_with_room().first_where(lane => @chances.has((scan.pallet, lane))),
    filled: Lane.all.first_where(lane => {
      @lanes[Int(lane)].size == 12 and @chances.has((scan.pallet, lane))
    }),
  }
}

fn Clerk.open_note(self, pallet: Pallet) -> Int? {
  @noted.find_where(burial => burial.pallet == pallet and burial.freed_step is none)
}

fn Clerk.see_load(edit self, scan: Scan, lane: Lane) {
  outer = @look_around(scan, lane)
  covered = @lanes[Int(lane)].filter(one => one.scan.pallet.stop < scan.pallet.stop)

  // Pallets that are buried together are listed in the manifest's order.
  for inner in covered.sorted_by(one => @manifest.find(one.scan.pallet) else panic("it's listed")) {
    blockage = Blockage { step: @scans_seen, blocker: scan.pallet, cause: cause_of(inner, outer) }
    if @open_note(inner.scan.pallet) is some(index) {
      @involved[index].push(scan.pallet)
      @later[index].push(blockage)
      continue
    }

    @involved.push([inner.scan.pallet, scan.pallet])
    @later.push([])
    @noted.push(Burial {
      pallet: inner.scan.pallet,
      loaded_step: inner.step,
      first: blockage,
      freed_step: none,
    })
  }

  @lanes[Int(lane)].push(outer)
}

fn Clerk.see(edit self, scan: Scan) {
  @scans_seen += 1

  // To him, a pallet that's moved across has come off and gone straight back in.
  if scan.move is :load(_) and not @dock().has(scan.pallet) {
    @see_move(Scan { ..scan, move: :take_off })
  }

  @see_move(scan)
}

fn Clerk.see_move(edit self, scan: Scan) {
  for one in @dock() { @chances.append(@clear_lanes(one).map(lane => (one, lane))) }

  match scan.move {
    :pick => @unpicked.retain(one => one != scan.pallet)
    :load(lane) => @see_load(scan, lane)
    :take_off => {
      for edit lane in @lanes { lane.retain(one => one.scan.pallet != scan.pallet) }

      // A pallet's first blocker is the last of them to come off.
      for edit burial in @noted {
        if burial.first.blocker == scan.pallet and burial.freed_step is none {
          burial.freed_step = @scans_seen
        }
      }
    }
  }
}

fn Clerk.tally(self) -> Tally {
  var counted = Tally { loading: 0, picking: 0 }
  for lane in @lanes {
    for row, outer in lane {
      for stop in 1..outer.scan.pallet.stop {
        covered = lane[..row].filter(inner => inner.scan.pallet.stop == stop)
        if covered.any(inner => cause_of(inner, outer) is :late_pick(_)) {
          counted.picking += 1
        } else if not covered.is_empty() {
          counted.loading += 1
        }
      }
    }
  }

  counted
}

fn compare_with_clerk(logged: Night) -> List<Burial> {
  manifest = logged.manifest()
  tallies = shares.tallies(logged)
  never_loaded = manifest.filter(one => logged.floors.all(floor => floor.spot_of(one) is none))
  var clerk = Clerk { manifest, unpicked: manifest, never_loaded }
  expect tallies[0] == clerk.tally()
  for step in 1..=logged.last_step() {
    clerk.see(logged.scan_of(step))
    expect shares.tally(logged, step) == clerk.tally()
    expect tallies[step] == clerk.tally()
  }

  expect burials.find_all(logged) == clerk.noted
  for index, burial in clerk.noted {
    expect burial.later_blockages(logged) == clerk.later[index]
    for one in manifest {
      expect burial.involves(logged, one) == clerk.involved[index].has(one)
    }
  }

  clerk.noted
}

test "the clerk agrees about the three nights" {
  for shift in Shift.all { _ = compare_with_clerk(shift.night()) }
}

test "the clerk agrees about generated nights" (attempts: List<Attempt>) {
  _ = compare_with_clerk(night_of_attempts(attempts))
}

test "the clerk agrees about long nights, where loads and moves across have every kind of cause" {
  is_across = each(false, true)
  seen = long_nights(is_across).flat_map(logged => {
    compare_with_clerk(logged)
      .filter(burial => logged.is_move_across(burial.first.step) == is_across)
      .map(burial => burial.first.cause)
  })

  expect seen.any(cause => cause is :passed_over(_)) and seen.any(cause => cause is :wrong_lane(_))
  expect seen.has(:reloaded)
    and seen.has(:late_pick(none))
    and seen.any(cause => cause is :lost_lane(_))
}

test "the clerk agrees about crowded nights, where either lane may fill up" {
  set_time_limit(120s)
  seen = long_nights(true, is_crowded: true).flat_map(compare_with_clerk)
  for lane in Lane.all {
    expect seen.any(burial => burial.first.cause == :late_pick(lane))
  }
}

test "an off scan before each move across changes no burial and no blame" {
  for moved in long_nights(true) + long_nights(true, is_crowded: true) {
    var spelled_out = Night(evening, moved.manifest())
    var steps: List<Int> = [0]  // These are the longer night's, for each of the shorter one's.
    for step in 1..=moved.last_step() {
      scan = moved.scan_of(step)
      if moved.is_move_across(step) { expect spelled_out.record(Scan { ..scan, move: :take_off }) }
      expect spelled_out.record(scan)
      steps.push(spelled_out.scans.size)
    }

    tallies = shares.tallies(spelled_out)
    expect shares.tallies(moved) == steps.map(step => tallies[step])
    expect burials.find_all(spelled_out) == burials.find_all(moved).map(burial => Burial {
      ..burial,
      loaded_step: steps[burial.loaded_step],
      first: Blockage { ..burial.first, step: steps[burial.first.step] },
      freed_step: burial.freed_step.map(step => steps[step - 1] + 1),  // The off scan frees it.
    })
  }
}

test "a pallet that's picked and never loaded changes no burial and no blame" {
  var rng = random.new(2)
  for logged in long_nights(true) + Shift.all.map(shift => shift.night()) {
    stray = Pallet { stop: pallets.stops[rng.below(pallets.stop_count)], letter: 'Z' }
    at = rng.below(logged.scans.size + 1)
    var scans = copy logged.scans
    scans.insert(at, Scan { time: logged.time_of(at), pallet: stray, move: :pick })
    var longer = Night(logged.start, [stray] + logged.manifest())
    for scan in scans { expect longer.record(scan) }

    // These are the longer night's steps, for each of the shorter one's.
    steps = List.filled_by(logged.floors.size, step => if step > at { step + 1 } else { step })
    tallies = shares.tallies(longer)
    expect shares.tallies(logged) == steps.map(step => tallies[step])
    expect burials.find_all(longer) == burials.find_all(logged).map(burial => Burial {
      ..burial,
      loaded_step: steps[burial.loaded_step],
      first: Blockage { ..burial.first, step: steps[burial.first.step] },
      freed_step: burial.freed_step.map(step => steps[step]),
    })
  }
}
