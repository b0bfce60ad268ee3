// Playing, stepping and scrubbing through a night, and what's drawn on the way.
import test_tabs { BrowserTab, css, open_tab, role, wait }
import ../shifts { Shift }
import ../test_helpers/browser {
  drawn, figures, latest_scan, open_log, position, scrub, select_burial,
}
import ../test_helpers/builders { log_of }
import ../test_helpers/sample_logs { day_shift }

with test_tabs

fn picture(tab: BrowserTab) -> List<Text?> {
  var seen = tab.texts(css(".pallet")).map(name => position(tab, name))
  for kind in ["buried", "blocking", "unpicked", "faded"] { seen.push(drawn(tab, kind)) }
  for marked in [".burials .buried", ".burials .freed", "[aria-pressed=true]", ".evidence > g"] {
    seen.push(tab.texts(css(marked)).map(text => "[{text}]").join(""))
  }

  seen.extend([tab.attribute(css(".forklift"), "transform"), figures(tab), tab.screen()])
  seen
}

// Pauses ten times as the replay plays on, and then scrubs back through those moments.
fn expect_scrubbing_to_match(tab: BrowserTab, gap: Duration) {
  var played = List<(Text, List<Text?>)>()
  for _ in 0..10 {
    wait(gap)
    tab.click("Pause")
    played.push((tab.value("Time"), picture(tab)))
    tab.click("Play")
  }

  expect Set.of(played.map(moment => moment.0)).size == 10
  wait(2s)
  for (time, seen) in played.reversed() {
    tab.type("Time", time)
    wait(1s)
    expect picture(tab) == seen
  }
}

test "the replay runs from an empty trailer to the end, and stops" {
  tab = open_tab("/")
  tab.set_frame_rate(4)
  tab.click("4×")
  tab.click("Replay the night")
  expect figures(tab) == "22:00 0 0 0 0"
  wait(29s)
  expect tab.is_visible("Pause")
  wait(2s)
  expect figures(tab) == "01:00 5 11 9 2" and tab.is_visible("Replay the night")
}

test "the speed that she chose holds for another night" {
  set_time_limit(120s)
  tab = open_tab("/")
  tab.set_frame_rate(4)
  tab.click("2×")
  tab.click("Short of pickers")
  expect tab.texts(css("[aria-label=Speed] [aria-pressed=true]")) == ["2×"]
  tab.click("Replay the night")
  wait(59s)
  expect tab.is_visible("Pause")
  wait(2s)
  expect figures(tab) == "01:00 10 6 0 6" and tab.is_visible("Replay the night")
}

test "scrubbing back gives the same picture and counts as playing" {
  set_time_limit(120s)
  shift = each(Shift.complaint, Shift.short_handed, Shift.clean)
  tab = open_tab("/")
  tab.set_frame_rate(4)
  tab.click(shift.title)
  tab.click("4×")
  tab.click("Replay the night")
  expect_scrubbing_to_match(tab, 2900ms)
}

test "scrubbing matches playing with a burial, a pallet or a stop selected" {
  set_time_limit(120s)
  (shift, selected) = each(
    (Shift.complaint, "[data-burial='4B']"),
    (Shift.short_handed, "[data-burial='5B']"),
    (Shift.complaint, "[data-pallet='5E']"),
    (Shift.short_handed, ".route .stop-4"),
  )
  tab = open_tab("/")
  tab.set_frame_rate(4)
  tab.click(shift.title)
  tab.click(css(selected))
  scrub(tab, "22:00")
  tab.click("4×")
  tab.click("Play")
  expect_scrubbing_to_match(tab, 2900ms)
}

test "scrubbing matches playing while a burial's evidence comes and goes" {
  tab = open_tab("/")
  tab.set_frame_rate(4)
  select_burial(tab, "2A")
  tab.click("Watch it happen")
  expect_scrubbing_to_match(tab, 1100ms)
}

test "scrubbing matches playing on her night too" {
  set_time_limit(120s)
  tab = open_tab("/")
  tab.set_frame_rate(4)
  put_right = log_of("06:20 9A left, 06:20 9A off, 06:20 9A right")
  open_log(tab, day_shift.replace("06:20 9A left", put_right))
  select_burial(tab, "2A")
  scrub(tab, "06:00")
  tab.click("4×")
  tab.click("Play")
  expect_scrubbing_to_match(tab, 2s)
}

test "while the night plays, any tooltip that shows is true of that moment" {
  // Between them, these are picked, loaded, buried, freed and taken off.
  (name, from) = each(("5A", "22:09"), ("5E", "23:36"), ("4B", "23:47"))
  target = css("[data-pallet='{name}']")
  tab = open_tab("/")
  tab.set_frame_rate(4)
  scrub(tab, from)
  tab.press("p")
  if each(true, false) { tab.hover(target) } else { tab.focus(target) }
  wait(500ms)
  expect tab.count(role(:tooltip)) == 1
  for _ in 0..16 {
    wait(1s)
    for shown in tab.texts(role(:tooltip)) { expect shown == tab.name_of(target) }
  }
}

test "both pallets light up at the scan that makes a blockage" {
  tab = open_tab("/")
  scrub(tab, "22:57")
  expect figures(tab) == "22:57 0 0 0 0" and drawn(tab, "buried") == ""
  tab.click("Next scan")
  expect figures(tab) == "22:58 1 1 1 0"
  expect drawn(tab, "buried") == "2A" and drawn(tab, "blocking") == "5B"
  expect latest_scan(tab) == "22:58 5B went into the left lane, and blocks 2A"
  expect tab.texts(css(".headcount")) == ["3", "14"]
  expect tab.is_visible("Trailer 4817 · 7 of 24 aboard")
}

test "taking 5E off frees 4B, and leaves 2A buried" {
  tab = open_tab("/")
  scrub(tab, "23:50")
  expect figures(tab) == "23:50 1 3 3 0" and drawn(tab, "buried") == "2A"
  expect latest_scan(tab) == "23:50 5E came back off, and no longer blocks 2A and 4B"
  tab.click("Previous scan")
  expect figures(tab) == "23:46 2 5 4 1" and drawn(tab, "buried") == "2A 4B"
}

test "stepping stops at each end of the night" {
  tab = open_tab("/")
  tab.click("Next scan")
  expect figures(tab) == "01:00 5 11 9 2"
  scrub(tab, "22:02")
  for _ in 0..2 { tab.click("Previous scan") }
  expect figures(tab) == "22:00 0 0 0 0" and tab.count(css(".pallet.unpicked")) == 24
}

test "choosing another night stops the replay and shows how that one ended" {
  tab = open_tab("/")
  tab.click("Replay the night")
  tab.click("Short of pickers")
  wait(1s)
  expect figures(tab) == "01:00 10 6 0 6"
  tab.click("A clean load")
  expect figures(tab) == "01:00 0 0 0 0" and tab.is_visible("No extra moves all night")
}

fn bar(tab: BrowserTab, selector: Str) -> List<Text?> {
  ["y", "height", "width"].map(name => tab.attribute(css(selector), name))
}

test "the chart stacks late picking on top of loading mistakes" {
  tab = open_tab("/")
  expect tab.is_visible("Extra moves, from 0 to 11")

  // These are the three minutes from 23:43.
  expect bar(tab, "rect.blame-loading[x='6180']") == ["7", "4", "180"]
  expect bar(tab, "rect.blame-picking[x='6180']") == ["6", "1", "180"]
}

test "a pallet that isn't aboard stands in its own bay, on the dock or in picking" {
  tab = open_tab("/")
  scrub(tab, "22:58")
  expect position(tab, "5D") == "translate(408 334) scale(0.6)"
  expect position(tab, "5E") == "translate(448 404) scale(0.6)"
  expect position(tab, "4A") == "translate(498 334) scale(0.6)"
}

test "the night doesn't leap ahead while the tab is hidden" {
  tab = open_tab("/")
  tab.set_frame_rate(4)
  tab.click("Replay the night")
  wait(1s)
  tab.hide()
  wait(1m)
  tab.show()
  wait(1s)

  // It was in view for two seconds, which is three minutes of the night.
  expect figures(tab) == "22:03 0 0 0 0"
}
