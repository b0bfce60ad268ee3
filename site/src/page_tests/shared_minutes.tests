// The page, on a night whose scans share their minutes.
import test_tabs { css, in_row, wait }
import ../test_helpers/browser {
  drawn, figures, latest_scan, open_night, position, scrub, select_burial, select_pallet, verdict,
}
import ../test_helpers/sample_logs { shared_minutes }

with test_tabs

test "stepping takes the scans one by one, in both directions" {
  tab = open_night(shared_minutes)
  scans = [
    "23:59 1A reached the dock",
    "23:59 3A reached the dock",
    "23:59 1A went into the left lane",
    "00:00 3A went into the left lane, and blocks 1A",
    "00:00 3A came back off, and no longer blocks 1A",
    "00:00 3A went into the right lane",
  ]
  scrub(tab, "23:00")
  for scan in scans {
    tab.click("Next scan")
    expect latest_scan(tab) == scan
  }

  tab.click("Next scan")
  expect figures(tab) == "01:00 0 0 0 0"
  for scan in reverse scans {
    tab.click("Previous scan")
    expect latest_scan(tab) == scan
  }

  tab.click("Previous scan")
  expect figures(tab) == "23:00 0 0 0 0" and drawn(tab, "unpicked") == "1A 3A"
}

test "dragging to a time takes in all of its scans" {
  tab = open_night(shared_minutes)
  scrub(tab, "00:00")
  expect figures(tab) == "00:00 0 0 0 0" and position(tab, "3A") == "translate(186 85) scale(1)"
}

test "a burial that's over within its minute stops just after its scan" {
  tab = open_night(shared_minutes)
  expect tab.texts(css(".burials .what > *")) == ["00:00 by 3A", "Freed at 00:00"]
  tab.click(each<Text>(css("[data-burial='1A']"), "1A buried at 00:00"))
  expect figures(tab) == "00:00 1 1 1 0" and position(tab, "3A") == "translate(256 159) scale(1)"
  expect drawn(tab, "buried") == "1A" and drawn(tab, "blocking") == "3A"
  expect tab.texts(css(".verdict h3, .better .tag")) == ["Loading mistake", "3A"]
  expect tab.texts(css(".beats li")) == [
    "23:59 3A reached the dock",
    "23:59 1A went in",
    "00:00 3A buried 1A",
    "00:00 3A came back off",
  ]
  expect tab.texts(css(".beats [aria-pressed=true]")) == ["00:00 3A buried 1A"]
  tab.click("Next scan")
  expect figures(tab) == "00:00 0 0 0 0" and position(tab, "3A") == "translate(118 334) scale(0.6)"
  tab.click("23:59 3A reached the dock")
  expect tab.texts(css(".headcount")) == ["2", "0"]
}

test "watching it happen stops at the same scan, and so does selecting it in the trailer" {
  tab = open_night(shared_minutes)
  select_burial(tab, "1A")
  tab.click("Watch it happen")
  wait(5s)
  expect figures(tab) == "00:00 1 1 1 0" and tab.is_visible("Play")
  tab.click("Whole night")
  select_pallet(tab, "1A")
  expect figures(tab) == "00:00 1 1 1 0" and tab.is_visible("Buried at 00:00 by 3A")
  tab.click("Play")
  wait(1s)
  expect latest_scan(tab) == "00:00 3A went into the right lane"
}

test "a pallet that's picked later in the same minute was no better choice" {
  tab = open_night("""
    23:59 1A picked, 23:59 1A left, 23:59 3A picked
    00:00 3A left, 00:00 3A off, 00:00 3A right
    """)
  select_burial(tab, "1A")
  expect verdict(tab) == [
    "Loading mistake",
    "No better pallet was waiting, but the other lane was clear.",
    "3A would have blocked nothing in the right lane.",
  ]
  expect tab.is_visible("Nothing else was waiting.") and tab.count(css(".ring")) == 1
  tab.click("Next scan")
  expect tab.count(css(".ring")) == 0
}

test "each row of the scans goes to its own scan" {
  tab = open_night(shared_minutes)
  tab.click("Scans so far")
  expect tab.count(css(".scan")) == 6
  tab.click(in_row("3A went into the left lane, and blocks 1A", "Go to 00:00"))
  expect figures(tab) == "00:00 1 1 1 0" and tab.count(css(".scan")) == 4
}
