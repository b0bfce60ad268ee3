// A burial's verdict, its reason, and the evidence for it on the dock and in the scene.
import test_tabs { BrowserTab, css, open_tab }
import ../test_helpers/browser {
  drawn, figures, open_log, open_night, position, scrub, select_burial, select_pallet, verdict,
}
import ../test_helpers/builders { log_of }
import ../test_helpers/sample_logs { short_handed_log }

with test_tabs

test "selecting 2A jumps to its burial, and shows the better pallets that were waiting" {
  tab = open_tab("/")
  select_pallet(tab, "2A")
  expect figures(tab) == "22:58 1 1 1 0"
  expect tab.texts(css("hgroup > *"))
    == ["Buried at 22:58 by 5B", "For Brookside · Shipped behind 8 pallets"]
  expect verdict(tab) == [
    "Loading mistake",
    "A better choice was waiting on the dock.",
    "5B, 5C and 5D were ready when 2A went in, and should have gone in first.",
  ]
  expect tab.texts(css(".waiting .tag")) == ["5B", "5C", "5D", "4A"]
  expect tab.texts(css(".waiting .better .tag")) == ["5B", "5C", "5D"]
  expect tab.texts(css(".beats time")) == ["22:33", "22:52", "22:58"]
  tab.click("22:52 2A went in")
  expect figures(tab) == "22:52 0 0 0 0" and tab.texts(css(".headcount")) == ["4", "14"]
}

test "4A was buried by late picking" {
  tab = open_tab("/")
  tab.press_in(css("[data-pallet='4A']"), "enter")
  expect figures(tab) == "23:56 4 5 3 2"
  expect verdict(tab) == [
    "Late picking",
    "No better choice was waiting on the dock.",
    "5E reached the dock 23 minutes after 4A went in, and neither lane was clear for it.",
  ]
  expect tab.texts(css(".waiting li")) == ["4B", "4C"]
  expect tab.texts(css(".beats time")) == ["23:16", "23:39", "23:56"]
}

test "in the complaint, neither lane was clear for 5E" {
  tab = open_tab("/")
  select_burial(tab, "4B")
  expect verdict(tab)[2]
    == "5E reached the dock 17 minutes after 4B went in, and neither lane was clear for it."
}

test "every burial on the short-handed night is late picking, and is lit at its moment" {
  tab = open_tab("/")
  tab.click("Short of pickers")
  select_pallet(tab, "5A")
  for name in "5A 4A 4C 5B 5C 4B 3A 3B 2A 2C".words() {
    expect tab.texts(css("aside header .tag")) == [name] and verdict(tab)[0] == "Late picking"
    expect drawn(tab, "buried").contains(name)
    tab.click("Previous scan")
    expect not drawn(tab, "buried").contains(name)
    tab.click("Next burial")
  }
}

test "a verdict has the color of the side that it blames" {
  (name, side) = each(("2A", "loading"), ("4A", "picking"))
  tab = open_tab("/")
  select_pallet(tab, name)
  expect tab.count(css(".verdict.blame-{side} .blame.blame-{side}")) == 1
}

// 5A waits while this many pallets for the stop go into the right lane. Then it buries 1A.
fn open_late_burial(count: Int, stop: Int) -> BrowserTab {
  names = List.filled_by(count, i => "{stop}{Char(u8(65 + i))}")
  meanwhile = names.map(name => "06:10 {name} picked, 06:10 {name} right").join(", ")
  tab = open_night("06:00 1A picked, 06:01 1A left, 06:02 5A picked, {meanwhile}, 06:30 5A left")
  select_burial(tab, "1A")
  tab
}

test "a clear lane that filled up is named, and it's still late picking, whatever filled it" {
  expect verdict(open_late_burial(12, each(6, 2))) == [
    "Late picking",
    "No better choice was waiting on the dock.",
    "5A reached the dock 1 minute after 1A went in, and the right lane was clear for it but filled up.",
  ]
}

test "a clear lane with one spot left is a loading mistake" {
  expect verdict(open_late_burial(11, 6)) == [
    "Loading mistake",
    "No better pallet was waiting, but the other lane was clear.",
    "5A would have blocked nothing in the right lane.",
  ]
}

test "a clear lane that went to an earlier stop is a loading mistake, with nothing to ring" {
  tab = open_late_burial(11, 2)
  expect verdict(tab) == [
    "Loading mistake",
    "No better pallet was waiting, but a clear lane was given away.",
    "The right lane was clear for 5A, until freight for an earlier stop went in.",
  ]
  expect tab.count(css(".ring")) == 0
}

// 9A is picked, and never goes aboard.
const damaged = log_of("""
  05:59 9A picked, 06:00 1A picked, 06:01 1A left, 06:02 1B picked, 06:03 1B right
  07:30 5A picked, 07:31 5A left
  """)

fn why_no_better(tab: BrowserTab) -> List<Text> { tab.texts(css(".waiting ~ small")) }

test "the loader isn't blamed for passing over a pallet that never went aboard" {
  tab = open_night(damaged)
  expect figures(tab) == "08:00 1 1 0 1" and tab.is_visible("Left behind on the dock: 9A")
  select_pallet(tab, "1A")
  expect figures(tab) == "07:31 1 1 0 1"
  expect verdict(tab) == [
    "Late picking",
    "No better choice was waiting on the dock.",
    "5A reached the dock 89 minutes after 1A went in, and neither lane was clear for it.",
  ]
  expect tab.texts(css(".waiting li")) == ["9A"] and tab.count(css(".better, .ring")) == 0
  expect why_no_better(tab) == ["9A was never loaded, so it doesn't count as a better choice."]
}

test "a pallet that's loaded later was a better choice, even if it comes off again" {
  (ending, counts) = each(("", "08:00 2 2 2 0"), (", 07:45 9A off", "08:00 1 1 1 0"))
  tab = open_night("{damaged}, 07:40 9A right{ending}")
  expect figures(tab) == counts and tab.texts(css(".burials .tag")) == ["1A", "1B"]
  select_burial(tab, "1A")
  for _ in 0..2 {
    expect tab.texts(css(".verdict h3, .better .tag")) == ["Loading mistake", "9A"]
    expect why_no_better(tab) == []
    tab.click("Next burial")
  }
}

test "a stray pick turns none of the short-handed night against the loader" {
  tab = open_tab("/")
  open_log(tab, "22:01 6Z picked\n{short_handed_log}")
  expect figures(tab) == "01:00 10 6 0 6"
  expect tab.texts(css(".burials .blame")) == List.filled(10, "Late picking")
}

test "a pallet that was loaded is still a better choice, beside one that never was" {
  tab = open_night(
    "06:00 9A picked, 06:01 3A picked, 06:02 1A picked, 06:03 1A left, 06:04 3A left"
  )
  select_pallet(tab, "1A")
  expect verdict(tab) == [
    "Loading mistake",
    "A better choice was waiting on the dock.",
    "3A was ready when 1A went in, and should have gone in first.",
  ]
  expect tab.texts(css(".waiting .tag")) == ["9A", "3A"]
  expect tab.texts(css(".better .tag")) == ["3A"]
  expect why_no_better(tab) == ["9A was never loaded, so it doesn't count as a better choice."]
}

test "the dock lists its pallets as they were picked, and says why each was no better" {
  tab = open_night("""
    06:00 9A picked, 06:01 8A picked, 06:02 2A picked, 06:03 1A picked
    06:04 1A left, 06:05 2A right, 06:20 5A picked, 06:21 5A left
    """)
  expect tab.is_visible("Left behind on the dock: 8A and 9A")
  select_burial(tab, "1A")
  expect verdict(tab)[0] == "Late picking"
  expect tab.is_visible("For Stop 1 · Shipped behind 1 pallet")
  expect tab.texts(css(".waiting .tag")) == ["9A", "8A", "2A"]
  expect why_no_better(tab) == [
    "In that spot, 2A would have been buried too.",
    "8A and 9A were never loaded, so they don't count as better choices.",
  ]
  select_pallet(tab, "9A")
  expect tab.texts(css("hgroup p")) == ["For stop 9"]
}

test "the help gives the rule about a pallet that's never loaded" {
  tab = open_tab("/")
  tab.click("How it works")
  rule = "A pallet that's never loaded anywhere in the log is never a better choice."
  expect tab.has_text(css("dialog"), rule)
}

test "the scene points out the evidence, but only while the choice was being made" {
  tab = open_tab("/")
  select_pallet(tab, "2A")
  expect tab.count(css(".ring")) == 2 and tab.is_visible("Already waiting")
  expect tab.is_visible("In that spot, 4A would have been buried too.")
  tab.click("22:52 2A went in")
  expect tab.count(css(".ring")) == 3
  scrub(tab, "23:00")
  expect tab.count(css(".ring")) == 0

  tab.click("5A buried at 22:31")
  expect tab.attribute(css(".evidence > g"), "transform") == "translate(326 159)"

  tab.click("3A, 4A and 4C buried at 23:56")
  expect not tab.is_visible("Not picked yet")
  tab.click("23:16 4A went in")
  expect tab.is_visible("Not picked yet")
}

test "the evidence shows for just the seconds that it's about" {
  // These are the first and last seconds, for a better choice, a clear lane and a late pallet.
  (name, first, last) = each(("2A", 3120, 3480), ("5A", 1860, 1860), ("4A", 4560, 5939))
  tab = open_tab("/")
  select_burial(tab, name)
  for time in [first - 1, first, last, last + 1] {
    tab.type("Time", "{time}")
    expect (tab.count(css(".ring")) > 0) == (first <= time <= last)
  }
}

test "the ring goes round the pallet that was waiting, or the one that was late" {
  (buried, went_in, ringed) = each(("1A", "00:38", "2C"), ("4A", "23:16", "5E"))
  tab = open_tab("/")
  select_pallet(tab, buried)
  scrub(tab, went_in)
  ring = tab.attribute(css(".evidence > g"), "transform") else panic("the ring has a place")
  expect position(tab, ringed) == "{ring} scale(0.6)"
}
