import test_tabs { BrowserTab, css, open_tab, wait }
import ../test_helpers/browser {
  drawn, figures, position, scrub, select_burial, select_pallet, verdict,
}

with test_tabs

test "selecting 2A jumps to its burial, and shows the better pallets that were waiting" {
  tab = open_tab("/")
  select_pallet(tab, "2A")
  expect figures(tab) == "22:58 1 1 1 0"
  expect tab.texts(css("hgroup > *"))
    == ["Buried at 22:58 by 5B", "For Brookside · Shipped behind 8 pallets"]
  expect verdict(tab) == [
    "Loading mistake",
    "A better choice was waiting on the dock.",
    "5B, 5C and 5D were ready when 2A went in, and should have gone in first.",
  ]
  expect tab.texts(css(".waiting .tag")) == ["5B", "5C", "5D", "4A"]
  expect tab.texts(css(".waiting .better .tag")) == ["5B", "5C", "5D"]
  expect tab.texts(css(".beats time")) == ["22:33", "22:52", "22:58"]
  tab.click("22:52 2A went in")
  expect figures(tab) == "22:52 0 0 0 0" and tab.texts(css(".headcount")) == ["4", "14"]
}

test "4A was buried by late picking" {
  tab = open_tab("/")
  tab.press_in(css("[data-pallet='4A']"), "enter")
  expect figures(tab) == "23:56 4 5 3 2"
  expect verdict(tab) == [
    "Late picking",
    "No better choice was waiting on the dock.",
    "5E reached the dock 23 minutes after 4A went in, and neither lane was clear for it.",
  ]
  expect tab.texts(css(".waiting li")) == ["4B", "4C"]
  expect tab.texts(css(".beats time")) == ["23:16", "23:39", "23:56"]
}

test "a burial that was put right can still be opened from the list" {
  tab = open_tab("/")
  select_burial(tab, "5A")
  expect verdict(tab)[2] == "6D would have blocked nothing in the left lane."
  expect drawn(tab, "buried") == "5A"
  tab.click("22:38 6D came back off")
  expect figures(tab) == "22:38 0 0 0 0" and tab.is_visible("For Eastgate · Freed at 22:38")
}

test "the list has the whole night's burials, and follows the clock" {
  tab = open_tab("/")
  scrub(tab, "23:45")
  expect tab.texts(css(".burials .freed .tag")) == ["5A"]
  expect tab.texts(css(".burials .buried strong")) == ["22:58 by 5B", "23:43 by 5E"]
  expect tab.texts(css(".burials .upcoming .tag")) == ["4A", "4C", "3A", "1A"]
  (mistake, late) = ("Loading mistake", "Late picking")
  expect tab.texts(css(".burials .blame")) == [mistake, mistake, late, late, late, late, mistake]
}

test "selecting a buried pallet stops the replay" {
  tab = open_tab("/")
  scrub(tab, "23:30")
  tab.click("Play")
  wait(100ms)
  select_pallet(tab, "2A")
  wait(2s)
  expect figures(tab) == "22:58 1 1 1 0"
}

test "the arrows go round the burials" {
  tab = open_tab("/")
  select_pallet(tab, "1A")
  expect tab.is_visible("7 of 7")
  tab.click("Next burial")
  expect tab.is_visible("1 of 7") and figures(tab) == "22:31 1 1 1 0"
  for _ in 0..2 { tab.click("Previous burial") }
  expect tab.is_visible("6 of 7") and tab.is_visible("Nothing else was waiting.")
}

test "a burial stays open until another night is chosen" {
  tab = open_tab("/")
  select_pallet(tab, "2A")
  tab.click("The complaint")
  expect figures(tab) == "22:58 1 1 1 0" and verdict(tab).size == 3
  tab.click("A clean load")
  expect verdict(tab).is_empty() and tab.has_text(css("aside"), "Nothing was buried.")
}

test "the scene points out the evidence, but only while the choice was being made" {
  tab = open_tab("/")
  select_pallet(tab, "2A")
  expect tab.count(css(".ring")) == 2 and tab.is_visible("Already waiting")
  expect tab.is_visible("In that spot, 4A would have been buried too.")
  tab.click("22:52 2A went in")
  expect tab.count(css(".ring")) == 3
  scrub(tab, "23:00")
  expect tab.count(css(".ring")) == 0

  tab.click("5A buried at 22:31")
  expect tab.attribute(css(".evidence > g"), "transform") == "translate(326 159)"

  tab.click("3A, 4A and 4C buried at 23:56")
  expect not tab.is_visible("Not picked yet")
  tab.click("23:16 4A went in")
  expect tab.is_visible("Not picked yet")
}

test "watching a burial stops at its moment, and Play goes on from there" {
  tab = open_tab("/")
  tab.set_frame_rate(4)
  select_pallet(tab, "2A")
  for _ in 0..2 {
    tab.click("Watch it happen")
    expect figures(tab) == "22:49 0 0 0 0"
    wait(4s)
  }

  wait(5s)
  expect figures(tab) == "22:58 1 1 1 0"
  tab.click("Play")
  wait(10s)
  expect drawn(tab, "blocking") == "5B 5D" and tab.is_visible("Pause")
}

test "a pallet that isn't buried shows its own night, and leaves the clock alone" {
  tab = open_tab("/")
  select_pallet(tab, "5E")
  expect figures(tab) == "01:00 5 11 9 2"
  expect tab.texts(css("aside [role=status]"))
    == ["5E is in row 7 of the right lane. It blocks 3A, 4A and 4C."]
  expect tab.texts(css(".beats time")) == ["23:39", "23:43", "23:50", "23:56"]
  expect tab.texts(css(".burials .tag")) == ["2A", "4B", "4A", "4C", "3A"]
  tab.click("23:39 5E reached the dock")
  expect tab.texts(css("aside [role=status]")) == ["5E is waiting on the dock."]
  tab.click("Whole night")
  expect tab.count(css(".burials li")) == 7
}

test "every burial on the short-handed night is late picking, and is lit at its moment" {
  tab = open_tab("/")
  tab.click("Short of pickers")
  select_pallet(tab, "5A")
  for name in "5A 4A 4C 5B 5C 4B 3A 3B 2A 2C".words() {
    expect tab.texts(css("aside header .tag")) == [name] and verdict(tab)[0] == "Late picking"
    expect drawn(tab, "buried").contains(name)
    tab.click("Previous scan")
    expect not drawn(tab, "buried").contains(name)
    tab.click("Next burial")
  }
}

test "a pallet jumps to its burial only from a time when it's buried" {
  tab = open_tab("/")

  // 5A is buried from 22:31, which is second 1860, until 22:38, which is second 2280.
  for time in ["0", "1859", "2280", "10800"] {
    tab.type("Time", time)
    select_pallet(tab, "5A")
    expect tab.value("Time") == time and tab.texts(css("hgroup h2")) == ["Pallet 5A"]
  }

  for time in ["1860", "2279"] {
    tab.click("Whole night")
    tab.type("Time", time)
    select_pallet(tab, "5A")
    expect tab.value("Time") == "1860" and tab.texts(css("hgroup h2")) == ["Buried at 22:31 by 6D"]
  }
}

test "the evidence shows for just the seconds that it's about" {
  // These are the first and last seconds, for a better choice, a clear lane and a late pallet.
  (name, first, last) = each(("2A", 3120, 3480), ("5A", 1860, 1860), ("4A", 4560, 5939))
  tab = open_tab("/")
  select_burial(tab, name)
  for time in [first - 1, first, last, last + 1] {
    tab.type("Time", "{time}")
    expect (tab.count(css(".ring")) > 0) == (first <= time <= last)
  }
}

test "the ring goes round the pallet that was waiting, or the one that was late" {
  (buried, went_in, ringed) = each(("1A", "00:38", "2C"), ("4A", "23:16", "5E"))
  tab = open_tab("/")
  select_pallet(tab, buried)
  scrub(tab, went_in)
  ring = tab.attribute(css(".evidence > g"), "transform") else panic("the ring has a place")
  expect position(tab, ringed) == "{ring} scale(0.6)"
}

test "a verdict has the color of the side that it blames" {
  (name, side) = each(("2A", "loading"), ("4A", "picking"))
  tab = open_tab("/")
  select_pallet(tab, name)
  expect tab.count(css(".verdict.blame-{side} .blame.blame-{side}")) == 1
}

test "only the selected pallet is pointed at, whether or not it's buried" {
  tab = open_tab("/")
  expect tab.count(css(".pointer")) == 0
  for name in ["5E", "2A"] {
    tab.press_in(css("[data-pallet='{name}']"), "space")
    expect tab.count(css(".pointer")) == 1
    expect tab.count(css("[data-pallet='{name}'] .pointer")) == 1
  }
}
