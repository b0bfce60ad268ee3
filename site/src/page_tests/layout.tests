// These need a real browser's layout, so they run in Chromium.
import test_tabs { BrowserTab, css, open_tab, wait }
import ../test_helpers/browser { figures, open_log, select_burial, select_pallet }

with test_tabs

fn is_in_panel(tab: BrowserTab, selector: Str) -> Bool {
  (panel, box) = (tab.bounding_box(css("aside")), tab.bounding_box(css(selector)))
  panel.y <= box.y and box.y + box.height <= panel.y + panel.height
}

fn is_in_window(tab: BrowserTab, selector: Str, window_height: Int) -> Bool {
  box = tab.bounding_box(css(selector))
  0.0 <= box.y and box.y + box.height <= F64(window_height)
}

// The element is in the window, and under neither of the parts that stick to its bottom.
fn is_in_sight(tab: BrowserTab, selector: Str, window_height: Int) -> Bool {
  box = tab.bounding_box(css(selector))
  is_covered = ["aside", ".transport"].any(part => {
    tab.count(css("{part} {selector}")) == 0 and box.overlaps(tab.bounding_box(css(part)))
  })

  not is_covered and 0.0 <= box.y + box.height / 2.0 <= F64(window_height)
}

test "the page fits the window, and a verdict comes into view" {
  tab = open_tab("/")
  for width in [360, 800, 1100] {
    tab.resize(width, 800)
    expect not tab.overflows_horizontally(css("html"))
    select_pallet(tab, "2A")
    expect not tab.overflows_horizontally(css("html"))
    expect 0.0 < tab.bounding_box(css(".verdict")).y < 700.0
    tab.click("Whole night")
  }
}

test "dragging along the chart stops the replay at the time under the pointer" {
  tab = open_tab("/")
  tab.resize(1440, 900)
  tab.click("Replay the night")
  width = tab.bounding_box("Time").width
  tab.point_at("Time", width * 0.9, 40.0)
  tab.pointer_down()
  tab.point_at("Time", width * 90.5 / 180.0, 40.0)
  tab.pointer_up()
  wait(2s)
  expect figures(tab) == "23:30 1 3 3 0"
}

test "a burial's pin and the playhead both stand at its time" {
  tab = open_tab("/")
  tab.resize(1440, 900)
  tab.click("2A buried at 22:58")
  (track, pin) = (tab.bounding_box(css(".track")), tab.bounding_box("2A buried at 22:58"))
  x = track.x + track.width * 58.0 / 180.0
  expect (pin.x + pin.width / 2.0 - x).abs() < 1.0
  expect (tab.bounding_box(css(".future")).x - x).abs() < 1.0
}

test "a burial that's chosen at the foot of a pallet's file shows its verdict" {
  tab = open_tab("/")
  tab.resize(390, 800)
  select_pallet(tab, "5E")
  select_burial(tab, "3A")
  expect is_in_panel(tab, ".verdict")
}

test "a verdict is in sight above its later blockers, and scrolling shows each of those" {
  set_time_limit(120s)
  (width, height) = each((1440, 900), (390, 800))
  tab = open_tab("/")
  tab.resize(width, height)
  select_pallet(tab, "2A")
  expect is_in_panel(tab, ".verdict") and is_in_window(tab, ".verdict", height)
  expect tab.bounding_box(css(".later")).y > tab.bounding_box("Watch it happen").y
  expect not tab.overflows_horizontally(css("aside"))
  for number in 1..=8 {
    entry = ".later li:nth-child({number})"
    for _ in 0..20 {
      if is_in_panel(tab, entry) { break }
      tab.scroll_by(css("aside"), 0.0, 80.0)
    }

    expect is_in_panel(tab, entry) and is_in_window(tab, entry, height)
  }
}

test "whatever is selected next, the panel shows it from the top" {
  set_time_limit(120s)
  tab = open_tab("/")
  tab.set_frame_rate(4)
  tab.resize(each(390, 900), 700)
  ways: List<Text> = [
    css("[data-pallet='2A']"),
    css("[data-pallet='5E']"),
    css("[data-pallet='6D']"),
    "1A buried at 00:44",
  ]

  for first in ways {
    for second in ways.filter(way => way != first) {
      tab.press_in(first, "enter")
      tab.scroll_by(css("aside"), 0.0, 100.0)
      expect not is_in_panel(tab, "aside nav")
      tab.press_in(second, "enter")
      expect is_in_panel(tab, "aside nav") and is_in_panel(tab, "aside hgroup")
    }
  }
}

test "on a phone, the findings don't cover the pallet that was just selected" {
  tab = open_tab("/")
  tab.resize(390, 800)
  tab.press_in(css("[data-pallet='1A']"), "enter")
  expect not tab.bounding_box(css("[data-pallet='1A']")).overlaps(tab.bounding_box(css("aside")))
}

test "whatever Tab reaches is in sight, with or without a selection" {
  set_time_limit(120s)
  (width, height) = each((390, 700), (960, 540))
  tab = open_tab("/")
  tab.set_frame_rate(4)
  tab.resize(width, height)
  if each(false, true) { select_pallet(tab, "2A") }
  tab.focus("How it works")
  var hidden = List<Text>()
  while not tab.is_focused(css(".route .stop-6")) {
    tab.press("tab")
    if not is_in_sight(tab, ":focus", height) { hidden.push(tab.name_of(css(":focus"))) }
  }

  expect hidden == []
}

test "a pallet is in sight once it's selected, however that's done" {
  set_time_limit(120s)
  (width, height) = each((390, 700), (960, 540), (1280, 600))
  tab = open_tab("/")
  tab.set_frame_rate(4)
  tab.resize(width, height)
  ways: List<(Text, Text)> = [
    (css("[data-burial='3A']"), "3A"),
    ("Next burial", "1A"),
    ("5A buried at 22:31", "5A"),
    (css("[data-pallet='3E']"), "3E"),
    (css("[data-burial='2A']"), "2A"),
  ]

  for (way, name) in ways {
    tab.press_in(way, "enter")
    expect is_in_sight(tab, "[data-pallet='{name}']", height)
  }
}

test "a refused log's bad line is marked, and brought into view" {
  tab = open_tab("/")
  tab.resize(each(390, 1440), 800)
  open_log(tab, "{"# before\n".repeat(80)}nonsense\n{"# after\n".repeat(80)}")
  expect tab.texts(css(".is-marked")) == ["nonsense"]
  expect tab.bounding_box(css(".is-marked"))
    .overlaps(tab.bounding_box(css("dialog .entry > .frame")))
}

test "on a phone, the scene's captions and counts are upright, readable and clear of the pallets" {
  tab = open_tab("/")
  tab.resize(390, 800)
  tab.click("2A buried at 22:58")
  covered = tab.texts(css(".pallet")).map(name => tab.bounding_box(css("[data-pallet='{name}']")))
  for caption in [".nose", ".doors", ".aboard span", ".key-buried", ".dock b", ".picking b"] {
    box = tab.bounding_box(css(".captions {caption}"))
    expect box.width > box.height >= 14.0 and not covered.any(pallet => box.overlaps(pallet))
  }

  waiting = tab.bounding_box(css(".across text:last-child"))
  tab.click("Previous burial")
  for box in [waiting, tab.bounding_box(css(".clear"))] { expect box.width > box.height >= 12.0 }
}
