import ./test_helpers/builders { floor_with, moved, pallet, pallets_named }
import ./test_helpers/generators { Attempt, small_manifest }

test "a pallet blocks only earlier stops that are deeper in its own lane" {
  loaded = floor_with(left: "5A 2A 4A 1A 4B", right: "1B", dock: "3A")
  expect buried_by(loaded, pallet("4B")) == pallets_named("2A 1A")
  expect blockers_of(loaded, pallet("2A")) == pallets_named("4A 4B")
  expect blockers_of(loaded, pallet(each("5A", "4A", "1B", "3A"))).is_empty()
}

test "a blocker costs one move at each stop that it's in the way of" {
  expect extra_moves(floor_with(left: "2A 2B 5A")).size == 1
  expect extra_moves(floor_with(left: "3A 2A 5A")).map(move => move.stop) == [2, 3]
  expect extra_moves(floor_with(left: "5A 5B 2A")).is_empty()
  expect extra_moves(floor_with()).is_empty()
}

test "a pallet behind two blockers stays buried when one comes off" {
  lighter = moved(floor_with(left: "2A 4A 5A"), "5A", :take_off)
  expect blockers_of(lighter, pallet("2A")) == [pallet("4A")]
  expect blockers_of(lighter, pallet("4A")).is_empty()
}

// Drives the route with one lane, pulling pallets off by hand and putting the wrong ones back.
fn moves_on_the_road(take lane: List<Pallet>) -> Int {
  var moves = 0
  for stop in 1..=9 {
    var curb = List<Pallet>()
    while lane.any(aboard => aboard.stop == stop) {
      pulled = lane.pop() else panic("the lane has a pallet")
      if pulled.stop != stop { curb.push(pulled) }
    }

    moves += curb.size
    lane.append(curb.reversed())
  }

  moves
}

test "the count is what a driver would really have to move" (attempts: List<Attempt>) {
  var now = floor_with(dock: small_manifest.map(one => one.name()).join(" "))
  var lanes = [List<Pallet>(), List<Pallet>()]
  for attempt in attempts {
    (chosen, move) = attempt.move_on(now)
    now = now.after(chosen, move) else continue
    for edit lane in lanes { lane.retain(other => other != chosen) }
    if move is :load(lane) { lanes[Int(lane)].push(chosen) }
    expect extra_moves(now).size == moves_on_the_road(lanes[0]) + moves_on_the_road(lanes[1])
  }
}
