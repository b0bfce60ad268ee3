// The page, on nights when a pallet is moved across to the other lane.
import test_tabs { BrowserTab, css, open_tab }
import ../test_helpers/browser {
  drawn, figures, latest_scan, open_editor, open_log, open_night, position, problem,
  read_each_burial, select_burial, select_pallet, verdict,
}
import ../test_helpers/builders { log_of }
import ../test_helpers/sample_logs { complaint_log, frees_and_buries }

with test_tabs

const frees = "22:00 1A picked, 22:02 3A picked, 22:05 1A left, 22:10 3A left, 22:15 3A right"

fn listed(tab: BrowserTab) -> List<Text> { tab.texts(css(".burials .tag, .burials .what > *")) }

test "a move across that frees a pallet" {
  tab = open_night(frees)
  expect tab.is_visible("1A is in row 1 of the left lane.")
  expect tab.is_visible("3A is in row 1 of the right lane.")
  expect figures(tab) == "23:00 0 0 0 0" and listed(tab) == ["1A", "22:10 by 3A", "Freed at 22:15"]
  select_burial(tab, "1A")
  expect tab.texts(css(".verdict h3, .better .tag")) == ["Loading mistake", "3A"]
  expect tab.texts(css(".beats li")).last() == "22:15 3A moved across"
  tab.click("Next scan")
  expect figures(tab) == "22:15 0 0 0 0" and position(tab, "3A") == "translate(186 85) scale(1)"
  expect tab.texts(css(".captions .dock, .aboard")) == ["On the dock 0", "2 of 2 aboard"]
  moved = "3A moved across to the right lane, and no longer blocks 1A"
  expect latest_scan(tab) == "22:15 {moved}"
  select_pallet(tab, "3A")
  expect tab.texts(css(".beats li")) == [
    "22:02 3A reached the dock",
    "22:10 3A went into the left lane, and blocks 1A",
    "22:15 {moved}",
  ]
  tab.click("Whole night")
  tab.click("Scans so far")
  expect tab.count(css(".scan")) == 5 and tab.texts(css(".scan"))[0] == moved
}

test "a move across that buries a pallet, and leaves a clear lane" {
  tab = open_night("06:00 2A picked, 06:05 2A left, 06:10 5A picked, 06:15 5A right, 06:20 5A left")
  select_pallet(tab, "2A")
  expect figures(tab) == "06:20 1 1 1 0"
  expect verdict(tab) == [
    "Loading mistake",
    "No better pallet was waiting, but the other lane was clear.",
    "5A would have blocked nothing in the right lane.",
  ]
  expect tab.attribute(css(".evidence > g"), "transform") == "translate(186 85)"
  expect latest_scan(tab) == "06:20 5A moved across to the left lane, and blocks 2A"
}

test "a move across that does both" {
  tab = open_night(frees_and_buries)
  expect listed(tab)
    == ["1A", "06:35 by 4A", "Freed at 06:40", "2A", "06:40 by 4A", "Shipped behind 1 pallet"]
  select_burial(tab, "1A")
  expect figures(tab) == "06:35 1 1 0 1" and tab.texts(css(".verdict h3")) == ["Late picking"]
  tab.click("Next burial")
  expect figures(tab) == "06:40 1 1 0 1" and drawn(tab, "buried") == "2A"
  expect verdict(tab) == [
    "Late picking",
    "No better choice was waiting on the dock.",
    "4A reached the dock 20 minutes after 2A went in, and neither lane was clear for it.",
  ]
  expect latest_scan(tab)
    == "06:40 4A moved across to the right lane, and no longer blocks 1A, but blocks 2A"
}

test "the pallet that was moved across is the one that gets buried" {
  tab = open_night(
    "06:00 2A picked, 06:05 2A left, 06:10 6A picked, 06:15 2A right, 06:20 6A right"
  )
  select_pallet(tab, "2A")
  expect figures(tab) == "06:20 1 1 1 0"
  expect tab.texts(css(".verdict h3, .better .tag")) == ["Loading mistake", "6A"]
  expect tab.texts(css(".waiting .tag")) == ["6A"]
  expect tab.texts(css(".beats li"))
    == ["06:10 6A reached the dock", "06:15 2A went in (moved across)", "06:20 6A buried 2A"]
}

test "a second scan into the same lane is refused, unless it's a repeat" {
  tab = open_night("{frees}, 22:15 3A right, 22:15 3A left")
  expect tab.is_visible("6 scans were read from your log. 1 repeat was skipped.")
  expect listed(tab)
    == ["1A", "22:10 by 3A", "Freed at 22:15", "1A", "22:15 by 3A", "Shipped behind 1 pallet"]
  expect figures(tab) == "23:00 1 1 1 0"
  open_log(tab, log_of("{frees}, 22:16 3A right"))
  expect problem(tab) == "Line 6: 3A is already in the right lane."
}

test "the complaint has the same verdicts if 6D is moved across" {
  tab = open_tab("/")
  parts = "hgroup h2, .verdict, .waiting"
  (burials, judged) = (listed(tab), read_each_burial(tab, parts))
  open_log(tab, complaint_log.replace("22:38 6D off\n", ""))
  expect figures(tab) == "01:00 5 11 9 2" and tab.count(css(".burials li")) == 7
  expect listed(tab)[..3] == ["5A", "22:31 by 6D", "Freed at 22:44"]
  expect listed(tab)[3..] == burials[3..] and read_each_burial(tab, parts) == judged
}

test "moving across is mentioned beside the sample" {
  tab = open_tab("/")
  open_editor(tab)
  expect tab.texts(css(".sample p"))
    .has("If a pallet was moved across to the other lane, its scan is just the new lane.")
}
