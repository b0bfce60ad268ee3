// These need a real browser's layout, so they run in Chromium.
import test_tabs { BrowserTab, css, open_tab, wait }
import ./reading { figures }

with test_tabs

fn is_in_panel(tab: BrowserTab, selector: Str) -> Bool {
  (panel, box) = (tab.bounding_box(css("aside")), tab.bounding_box(css(selector)))
  panel.y <= box.y and box.y + box.height <= panel.y + panel.height
}

test "the page fits the window, and a verdict comes into view" {
  tab = open_tab("/")
  for width in [360, 800, 1100] {
    tab.resize(width, 800)
    expect not tab.overflows_horizontally(css("html"))
    tab.click(css("[data-pallet='2A']"))
    expect not tab.overflows_horizontally(css("html"))
    expect 0.0 < tab.bounding_box(css(".verdict")).y < 700.0
    tab.click("Whole night")
  }
}

test "dragging along the chart stops the replay at the time under the pointer" {
  tab = open_tab("/")
  tab.resize(1440, 900)
  tab.click("Replay the night")
  width = tab.bounding_box("Time").width
  tab.point_at("Time", width * 0.9, 40.0)
  tab.pointer_down()
  tab.point_at("Time", width * 90.5 / 180.0, 40.0)
  tab.pointer_up()
  wait(2s)
  expect figures(tab) == "23:30 1 3 3 0"
}

test "a burial's pin and the playhead both stand at its time" {
  tab = open_tab("/")
  tab.resize(1440, 900)
  tab.click("2A buried at 22:58")
  (track, pin) = (tab.bounding_box(css(".track")), tab.bounding_box("2A buried at 22:58"))
  x = track.x + track.width * 58.0 / 180.0
  expect (pin.x + pin.width / 2.0 - x).abs() < 1.0
  expect (tab.bounding_box(css(".future")).x - x).abs() < 1.0
}

test "a burial that's chosen at the foot of a pallet's file shows its verdict" {
  tab = open_tab("/")
  tab.resize(390, 800)
  tab.click(css("[data-pallet='5E']"))
  tab.click(css("[data-burial='3A']"))
  expect is_in_panel(tab, ".verdict")
}

test "whatever is selected next, the panel shows it from the top" {
  set_time_limit(120s)
  tab = open_tab("/")
  tab.set_frame_rate(4)
  tab.resize(each(390, 900), 700)
  ways: List<Text> = [
    css("[data-pallet='2A']"),
    css("[data-pallet='5E']"),
    css("[data-pallet='6D']"),
    "1A buried at 00:44",
  ]

  for first in ways {
    for second in ways.filter(way => way != first) {
      tab.press_in(first, "enter")
      tab.scroll_by(css("aside"), 0.0, 100.0)
      expect not is_in_panel(tab, "aside nav")
      tab.press_in(second, "enter")
      expect is_in_panel(tab, "aside nav") and is_in_panel(tab, "aside hgroup")
    }
  }
}

test "on a phone, the findings don't cover the pallet that was just selected" {
  tab = open_tab("/")
  tab.resize(390, 800)
  tab.press_in(css("[data-pallet='1A']"), "enter")
  expect not tab.bounding_box(css("[data-pallet='1A']")).overlaps(tab.bounding_box(css("aside")))
}
