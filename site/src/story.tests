import ./test_helpers/builders { night_of, pallet, pallets_named }

// All that the panel says about a night's last burial.
fn told(log: Str) -> List<Text> {
  logged = night_of(log)
  burial = burials.find_all(logged).last() else panic("the night has a burial")
  var lines: List<Text> = [headline(burial.first.cause), explanation(logged, burial, burial.first)]
  for beat in beats(logged, burial) { lines.push("{logged.show_step(beat.step)} {beat.text}") }
  lines.push(outcome(logged, burial))
  lines
}

const reloading = "5A picked, 5A right, 3A picked, 3A left, 5A off, 3B picked, 3B right, 5A left"

test "the story of a blocker that was reloaded" {
  expect told(reloading) == [
    "No better pallet was waiting, but the blocker had already been loaded.",
    "5A was taken off, and then put back in the way of 3A.",
    "22:01 5A reached the dock",
    "22:04 3A went in",
    "22:08 5A buried 3A",
    "Shipped behind 1 pallet",
  ]
}

test "the story of one better pallet, which isn't the blocker" {
  expect told("6A picked, 3A picked, 3A left, 5A picked, 5A left, 6A right") == [
    "A better choice was waiting on the dock.",
    "6A was ready when 3A went in, and should have gone in first.",
    "22:03 3A went in",
    "22:04 5A reached the dock",
    "22:05 5A buried 3A",
    "Shipped behind 1 pallet",
  ]
}

test "the story of a wrong lane that was put right" {
  expect told("22:01 3A picked, 22:02 3A left, 22:03 5A picked, 22:04 5A left, 22:09 5A off") == [
    "No better pallet was waiting, but the other lane was clear.",
    "5A would have blocked nothing in the right lane.",
    "22:02 3A went in",
    "22:03 5A reached the dock",
    "22:04 5A buried 3A",
    "22:09 5A came back off",
    "Freed at 22:09",
  ]
}

test "the story of a clear lane that was given away" {
  expect told("3A picked, 3A right, 5A picked, 3B picked, 3B left, 5A right") == [
    "No better pallet was waiting, but a clear lane was given away.",
    "The left lane was clear for 5A, until freight for an earlier stop went in.",
    "22:02 3A went in",
    "22:03 5A reached the dock",
    "22:06 5A buried 3A",
    "Shipped behind 1 pallet",
  ]
}

test "a pallet's journey has each of its scans, and no other's" {
  expect journey(night_of(reloading), pallet("5A")) == [
    Beat { step: 1, text: "5A reached the dock" },
    Beat { step: 2, text: "5A went into the right lane" },
    Beat { step: 5, text: "5A came back off" },
    Beat { step: 8, text: "5A went into the left lane, and blocks 3A" },
  ]
}

test "a move across says what it no longer blocks, and what it now blocks" {
  logged = night_of("""
    4A picked, 4A left, 4A right, 1A picked, 1A left, 4A left, 4A right, 4A left
    2A picked, 2A right, 3A picked, 3A right, 4A right
    """)
  expect journey(logged, pallet("4A")).map(beat => beat.text) == [
    "4A reached the dock",
    "4A went into the left lane",
    "4A moved across to the right lane",
    "4A moved across to the left lane, and blocks 1A",
    "4A moved across to the right lane, and no longer blocks 1A",
    "4A moved across to the left lane, and blocks 1A",
    "4A moved across to the right lane, and no longer blocks 1A, but blocks 2A and 3A",
  ]
}

test "each waiting pallet that was no better has its own reason" {
  logged = night_of("""
    5B picked, 5B left
    6A picked, 5C picked, 4A picked, 6Z picked, 5Z picked, 4Z picked, 3A picked
    3A left, 5A picked, 5A left, 6A right, 5C right, 4A right
    """)
  expect why_no_better(logged, burials.find_all(logged)[0], pallets_named("6A 5C 4A 6Z 5Z 4Z")) == [
    "In that spot, 4A would have been buried too.",
    "In that spot, 6A would have blocked more freight.",
    "4Z, 5Z and 6Z were never loaded, so they don't count as better choices.",
  ]
}

test "the story of a late pick that's all within a minute" {
  scans = """
    06:10 3A picked, 06:10 3A left, 06:10 3B picked, 06:10 3B right
    06:10 5A picked, 06:10 5A left, 06:10 5A off
    """
  expect told(scans) == [
    "No better choice was waiting on the dock.",
    "5A reached the dock less than a minute after 3A went in, and neither lane was clear for it.",
    "06:10 3A went in",
    "06:10 5A reached the dock",
    "06:10 5A buried 3A",
    "06:10 5A came back off",
    "Freed at 06:10",
  ]
}

test "the story of a blocker that was moved across, and then back" {
  scans = "3B picked, 3B right, 5A picked, 5A right, 3A picked, 3A left, 5A left, 3B off, 5A right"
  expect told(scans) == [
    "No better pallet was waiting, but the blocker had already been loaded.",
    "5A was moved across, into the way of 3A.",
    "22:03 5A reached the dock",
    "22:06 3A went in",
    "22:07 5A buried 3A",
    "22:09 5A moved across",
    "Freed at 22:09",
  ]
}

test "a blocker that was moved across, and later did come off, is said to have" {
  logged = night_of("""
    3B picked, 3B right, 5A picked, 5A left, 5A right, 3A picked, 3A left
    5A off, 5A left, 5A off
    """)
  burial = burials.find_all(logged)[1]
  expect explanation(logged, burial, burial.first)
    == "5A was taken off, and then put back in the way of 3A."
  expect beats(logged, burial).last()?.text == "5A came back off"
}

test "a late pick is timed from when the buried pallet last moved across" {
  logged = night_of("3A picked, 3A left, 3A right, 3B picked, 3B left, 5A picked, 5A right")
  burial = burials.find_all(logged)[0]
  expect explanation(logged, burial, burial.first)
    == "5A reached the dock 3 minutes after 3A went in, and neither lane was clear for it."
  expect beats(logged, burial)[0] == Beat { step: 3, text: "3A went in (moved across)" }
}

test "a blocker is listed each time that it's put in the way, with that scan's own reason" {
  logged = night_of("""
    3B picked, 3B right, 5A picked, 5A right, 3A picked, 3A left, 4A picked, 4A left
    5A left, 5A off, 5A left, 5A right, 3C picked, 3C left, 3C off, 4A off, 5A left
    """)
  burial = burials.find_all(logged).first_where(one => one.pallet == pallet("3A"))
    else panic("3A was buried")
  expect burial.later_blockages(logged).map(one => (one.step, explanation(logged, burial, one)))
    == [
      (9, "5A was moved across, into the way of 3A."),
      (11, "5A was taken off, and then put back in the way of 3A."),
    ]
}
