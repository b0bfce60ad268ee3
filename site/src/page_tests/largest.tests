// The largest log that's allowed, on a desk and on a phone. These run in Chromium.
import test_tabs { BrowserTab, css, open_tab }
import ../clock
import ../test_helpers/browser { chart_times, figures, open_log, scrub, select_burial }
import ../test_helpers/builders { log_of }

with test_tabs

const manifest = List.filled_by(30, i => "{1 + i % 9}{Char(u8(65 + i / 9))}")

// All 30 are picked. Then they're loaded in pairs, and each pair is taken off again.
fn largest_log() -> Text {
  var log = "trailer {"W".repeat(30)}\n"
  for stop in 1..=9 {
    name = if stop % 2 == 1 { "W".repeat(30) } else { "Harbor Wholesale Foods, Dock {stop}" }
    log.add("stop {stop} {name}\n")
  }

  var scans = manifest.map(name => "{name} picked")
  for pair in 0..118 {
    (inner, outer) = (manifest[(pair + 1) % 30], manifest[pair % 30])
    (first, second) = if pair < 6 { (outer, inner) } else { (inner, outer) }
    scans.extend(["{first} left", "{second} left", "{second} off", "{first} off"])
  }

  for index, scan in scans[..500] {
    minutes = 18 * 60 + 30 + index * 719 / 499
    log.add("{clock.show(minutes * clock.minute % clock.day)} {scan}\n")
  }

  log
}

fn open_largest() -> BrowserTab {
  (width, height) = each((1440, 900), (390, 800))
  tab = open_tab("/")
  tab.set_frame_rate(4)
  tab.resize(width, height)
  open_log(tab, largest_log())
  tab
}

fn expect_apart(tab: BrowserTab, within: Str, selectors: [Text]) {
  frame = tab.bounding_box(css(within))
  boxes = selectors
    .filter(selector => tab.is_visible(css(selector)))
    .map(selector => tab.bounding_box(css(selector)))
  expect boxes.size >= 4
  for index, box in boxes {
    expect frame.x <= box.x and box.x + box.width <= frame.x + frame.width
    expect frame.y <= box.y and box.y + box.height <= frame.y + frame.height
    expect not boxes[..index].any(other => box.overlaps(other))
  }
}

fn children(parent: Str, count: Int) -> List<Text> {
  List.filled_by(count, i => "{parent} > :nth-child({i + 1})")
}

test "its pallets, stops, times and pins all stand apart" {
  set_time_limit(120s)
  tab = open_largest()
  expect chart_times(tab).first() == "18:00" and chart_times(tab).last() == "07:00"
  scrub(tab, "19:12")
  expect tab.texts(css(".headcount")) == ["30", "0"] and tab.count(css(".pallet")) == 30
  expect_apart(tab, ".scene", manifest.map(name => "[data-pallet='{name}']"))
  captions = [".dock", ".picking", ".aboard span", ".legend", ".nose", ".doors"]
  expect_apart(tab, ".scene", captions.map(caption => ".captions {caption}"))
  cards = List.filled_by(9, i => ".route .stop-{i + 1}")
  expect_apart(tab, ".route", cards)
  expect not cards.any(card => tab.overflows_horizontally(css(card)))
  expect_apart(tab, ".timeline", children(".ticks", 7))
  expect_apart(tab, ".timeline", children(".pins", 14))
  expect_apart(tab, "main", children("[aria-label=Night]", 4))
  for selected in [".route .stop-1", "[data-pallet='1A']"] {
    tab.click(css(selected))
    expect not ["html", "aside"].any(part => tab.overflows_horizontally(css(part)))
  }
}

test "each of its burials can be selected" {
  set_time_limit(120s)
  tab = open_largest()
  listed = tab.texts(css(".burials strong"))
  expect listed.size == 21
  for index, entry in listed {
    tab.click(css(".burials li:nth-child({index + 1}) button"))
    expect tab.texts(css("hgroup h2")) == ["Buried at {entry}"]
      and figures(tab).ends_with(" 1 1 1 0")
    expect 0.0 < tab.bounding_box(css("aside nav")).y < 600.0
    tab.click("Whole night")
  }
}

test "the findings start at their top when a log replaces another" {
  set_time_limit(120s)
  tab = open_tab("/")
  tab.resize(1440, 900)
  open_log(tab, largest_log())
  tab.scroll_by(css("aside"), 0.0, 300.0)
  expect tab.bounding_box(css(".summary")).y < 0.0
  open_log(tab, "{largest_log()}trailer 7702")
  expect tab.bounding_box(css(".summary")).y > 0.0
}

test "on a crowded dock, the label doesn't cover a better choice" {
  tab = open_tab("/")
  tab.resize(1440, 900)
  picks = manifest.map(name => "06:00 {name} picked").join(", ")
  open_log(tab, log_of("{picks}, 06:10 1A left, 06:20 9C left, 06:30 9A right, 06:40 9B right"))
  select_burial(tab, "1A")
  label = tab.bounding_box(css(".along"))
  for name in ["9A", "9B"] {
    expect not label.overlaps(tab.bounding_box(css("[data-pallet='{name}']")))
  }
}
