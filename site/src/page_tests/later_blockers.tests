// The list of a burial's later blockers, each of which has its own verdict.
import test_tabs { BrowserTab, css, open_tab }
import ../blocking
import ../test_helpers/browser {
  figures, open_log, open_night, read_each_burial, select_burial, verdict,
}
import ../test_helpers/generators { long_nights, written_out }

with test_tabs

// Each has its time and blocker, its verdict and its reason.
fn later(tab: BrowserTab) -> List<Text> {
  tab.texts(css(".later li :is(strong, .blame, p)")).chunks(3).map(parts => parts.join(" | "))
}

test "the loader's extra moves have their reasons, under a burial that was late picking" {
  tab = open_night("""
    06:00 1A picked, 06:01 1A left, 06:02 1B picked, 06:03 1B right, 06:04 9A picked, 06:05 9A left
    06:06 1B off, 06:07 5A picked, 06:08 5A left, 06:09 4A picked, 06:10 4A left
    """)
  expect figures(tab) == "07:00 1 3 2 1" and tab.count(css(".pins > *")) == 1
  expect tab.texts(css(".burials :is(.tag, strong, .blame)"))
    == ["1A", "06:05 by 9A", "Late picking"]
  tab.click("1A buried at 06:05")
  expect figures(tab) == "06:05 1 1 0 1" and tab.texts(css(".verdict h3")) == ["Late picking"]
  expect later(tab) == [
    "06:08 by 5A | Loading mistake | 5A would have blocked nothing in the right lane.",
    "06:10 by 4A | Loading mistake | 4A would have blocked nothing in the right lane.",
  ]
}

test "a later blocker may be late picking, under a burial that was a loading mistake" {
  tab = open_night("""
    06:00 1A picked, 06:01 3A picked, 06:02 1A left, 06:03 3A left
    06:04 1B picked, 06:05 1B right, 06:30 5A picked, 06:31 5A left
    """)
  select_burial(tab, "1A")
  expect tab.texts(css(".verdict h3")) == ["Loading mistake"] and tab.is_visible("Later blockers")
  expect later(tab) == [
    "06:31 by 5A | Late picking | 5A reached the dock 28 minutes after 1A went in, and neither lane was clear for it.",
  ]
  tab.click("Next burial")
  expect tab.texts(css("aside header .tag")) == ["3A"] and not tab.is_visible("Later blockers")
}

test "a blocker that's put in the way twice is listed twice, and may have two verdicts" {
  tab = open_night("""
    06:00 1A picked, 06:01 1A left, 06:02 1B picked, 06:03 1B right, 06:10 3A picked, 06:11 3A left
    06:20 5A picked, 06:21 5A left, 06:22 5A off, 06:23 1B off, 06:24 5A left
    """)
  expect figures(tab) == "07:00 2 3 2 1"
  select_burial(tab, "1A")
  expect verdict(tab)[0] == "Late picking"
  expect later(tab) == [
    "06:21 by 5A | Late picking | 5A reached the dock 19 minutes after 1A went in, and neither lane was clear for it.",
    "06:24 by 5A | Loading mistake | 5A would have blocked nothing in the right lane.",
  ]
}

test "in the complaint, 2A has eight later blockers, and the other burials have none" {
  (mistake, ready) =
    ("Loading mistake", "were ready when 2A went in, and should have gone in first.")
  (fives, with_4a) = ("{mistake} | 5B, 5C and 5D {ready}", "{mistake} | 4A, 5B, 5C and 5D {ready}")
  tab = open_tab("/")
  select_burial(tab, "2A")
  expect later(tab) == [
    "23:10 by 5D | {fives}",
    "23:22 by 4B | {with_4a}",
    "23:43 by 5E | {fives}",
    "00:02 by 4D | {with_4a}",
    "00:08 by 3B | {with_4a}",
    "00:14 by 3C | {with_4a}",
    "00:20 by 3D | {with_4a}",
    "00:26 by 3E | {with_4a}",
  ]
  for _ in 0..6 {
    tab.click("Next burial")
    expect tab.count(css(".verdict")) == 1 and tab.count(css(".later")) == 0
  }
}

// The last verdict that the page gives for each buried pallet and blocker, by their names.
fn read_verdicts(tab: BrowserTab) -> Map<(Text, Text), Text> {
  var verdicts = Map<(Text, Text), Text>()
  for file in read_each_burial(tab, "aside header .tag, hgroup h2, .later strong, aside .blame") {
    for pair in file[1..].chunks(2) {
      verdicts[(file[0], pair[0].cut_last(' ').1 else panic("it names the blocker"))] = pair[1]
    }
  }

  verdicts
}

test "she can work out each side's extra moves from the verdicts on the page" {
  set_time_limit(120s)
  tab = open_tab("/")
  by_cost = long_nights(true).sorted_by(one => -blocking.extra_moves(one.last_floor()).size)
  for drawn in by_cost[..6] {
    open_log(tab, written_out(drawn))
    shares = tab.texts(css(".figures dd"))[3..].join(" ")
    verdicts = read_verdicts(tab)
    shipped = drawn.last_floor()
    moves = blocking.extra_moves(shipped)
    var picking = 0
    for move in moves {
      covered = blocking.buried_by(shipped, move.pallet).filter(one => one.stop == move.stop)
      told = covered.filter_map(one => verdicts.get((one.name(), move.pallet.name())))
      expect told.size == covered.size
      if told.has("Late picking") { picking += 1 }
    }

    expect shares == "{moves.size - picking} {picking}"
  }
}
