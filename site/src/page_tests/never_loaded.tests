// The page, on nights when a pallet is picked and never goes aboard.
import test_tabs { BrowserTab, css, open_tab }
import ../test_helpers/browser {
  figures, open_log, open_night, select_burial, select_pallet, verdict,
}
import ../test_helpers/builders { log_of }

with test_tabs

const short_handed_log: Str = embed "../logs/short_handed.txt"

const damaged = log_of("""
  05:59 9A picked, 06:00 1A picked, 06:01 1A left, 06:02 1B picked, 06:03 1B right
  07:30 5A picked, 07:31 5A left
  """)

fn reasons(tab: BrowserTab) -> List<Text> { tab.texts(css(".waiting ~ small")) }

test "the loader isn't blamed for passing over a pallet that never went aboard" {
  tab = open_night(damaged)
  expect figures(tab) == "08:00 1 1 0 1" and tab.is_visible("Left behind on the dock: 9A")
  select_pallet(tab, "1A")
  expect figures(tab) == "07:31 1 1 0 1"
  expect verdict(tab) == [
    "Late picking",
    "No better choice was waiting on the dock.",
    "5A reached the dock 89 minutes after 1A went in, and neither lane was clear for it.",
  ]
  expect tab.texts(css(".waiting li")) == ["9A"] and tab.count(css(".better, .ring")) == 0
  expect reasons(tab) == ["9A was never loaded, so it doesn't count as a better choice."]
}

test "a pallet that's loaded later was a better choice, even if it comes off again" {
  (ending, counts) = each(("", "08:00 2 2 2 0"), (", 07:45 9A off", "08:00 1 1 1 0"))
  tab = open_night("{damaged}, 07:40 9A right{ending}")
  expect figures(tab) == counts and tab.texts(css(".burials .tag")) == ["1A", "1B"]
  select_burial(tab, "1A")
  for _ in 0..2 {
    expect tab.texts(css(".verdict h3, .better .tag")) == ["Loading mistake", "9A"]
    expect reasons(tab) == []
    tab.click("Next burial")
  }
}

test "a stray pick turns none of the short-handed night against the loader" {
  tab = open_tab("/")
  open_log(tab, "22:01 6Z picked\n{short_handed_log}")
  expect figures(tab) == "01:00 10 6 0 6"
  expect tab.texts(css(".burials .blame")) == List.filled(10, "Late picking")
}

test "a pallet that was loaded is still a better choice, beside one that never was" {
  tab = open_night(
    "06:00 9A picked, 06:01 3A picked, 06:02 1A picked, 06:03 1A left, 06:04 3A left"
  )
  select_pallet(tab, "1A")
  expect verdict(tab) == [
    "Loading mistake",
    "A better choice was waiting on the dock.",
    "3A was ready when 1A went in, and should have gone in first.",
  ]
  expect tab.texts(css(".waiting .tag")) == ["9A", "3A"]
  expect tab.texts(css(".better .tag")) == ["3A"]
  expect reasons(tab) == ["9A was never loaded, so it doesn't count as a better choice."]
}

test "the help gives the rule" {
  tab = open_tab("/")
  tab.click("How it works")
  rule = "A pallet that's never loaded anywhere in the log is never a better choice."
  expect tab.has_text(css("dialog"), rule)
}
