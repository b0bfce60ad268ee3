// Opening a log of her own, in the editor. What's kept of it is tested in saving.tests.
import test_tabs { css, open_tab, wait }
import ../test_helpers/browser {
  figures, hours, log_field, night_count, night_on_show, open_editor, open_log, open_night, problem,
  read_each_burial, select_burial, select_pallet, verdict,
}
import ../test_helpers/builders { log_of }
import ../test_helpers/sample_logs { bad_log, complaint_log, day_shift, shared_minutes }

with test_tabs

test "the complaint's log gives the same night, without its names or its note" {
  set_time_limit(120s)
  tab = open_tab("/")
  expect night_count(tab) == 3 and tab.count(css("blockquote")) == 1
  parts = ".verdict, .waiting, .beats"
  (listed, files) = (tab.texts(css(".burials li")), read_each_burial(tab, parts))
  expect files.size == 7
  open_log(tab, complaint_log)
  expect night_count(tab) == 4 and night_on_show(tab) == "Your night"
  expect hours(tab) == "22:00 to 01:00" and figures(tab) == "01:00 5 11 9 2"
  expect tab.texts(css(".route strong")) == List.filled_by(6, i => "Stop {i + 1}")
  expect tab.count(css("blockquote")) == 0 and tab.texts(css(".aboard")) == ["24 of 24 aboard"]
  expect tab.texts(css(".summary p")) == ["52 scans were read from your log."]
  expect tab.texts(css(".burials li")) == listed and read_each_burial(tab, parts) == files
}

test "a day shift can be pasted, or chosen as a Windows file" {
  set_time_limit(120s)
  tab = open_tab("/")
  if each(true, false) {
    open_log(tab, day_shift)
  } else {
    tab.add_file("door4.txt", "text/plain", "\u{feff}{day_shift.replace("\n", "\r\n")}\r\n".bytes)
    open_editor(tab)
    tab.type(css("input[type=file]"), "door4.txt")
    wait(1s)
  }

  expect hours(tab) == "05:00 to 09:00" and figures(tab) == "09:00 2 2 1 1"
  expect tab.is_visible("Trailer 7702 · 4 of 5 aboard")
  expect tab.texts(css(".summary p"))
    == ["Left behind on the dock: 2B", "9 scans were read from your log. 1 repeat was skipped."]
  expect tab.texts(css(".route strong, .route small"))
    == ["Stop 2", "1 extra move", "Stop 7", "1 extra move", "Harbor", "Clear"]
  select_pallet(tab, "2A")
  expect figures(tab) == "06:20 1 1 1 0" and tab.texts(css(".verdict h3")) == ["Loading mistake"]
  expect tab.texts(css(".waiting .better .tag")) == ["9A"]
  tab.click("7A buried at 07:45")
  expect verdict(tab) == [
    "Late picking",
    "No better choice was waiting on the dock.",
    "9B reached the dock 65 minutes after 7A went in, and neither lane was clear for it.",
  ]
  select_pallet(tab, "9A")
  expect tab.is_visible("For stop 9, Harbor")
  select_pallet(tab, "2B")
  expect tab.is_visible("For stop 2")
}

test "a refused log stays to be corrected, and changes nothing" {
  set_time_limit(120s)
  tab = open_night(day_shift)
  select_burial(tab, "2A")
  before = tab.screen()
  open_log(tab, bad_log)
  expect problem(tab) == "Line 7: 1A can't come off, because 2A is in its way."
  expect tab.value(log_field) == bad_log
  if each(true, false) { tab.click("Close") } else { tab.press("escape") }
  expect tab.screen() == before and figures(tab) == "06:20 1 1 1 0"
  open_editor(tab)
  expect tab.value(log_field) == bad_log
  if each(true, false) {
    tab.click("Undo changes")
    expect tab.value(log_field) == day_shift and problem(tab) == ""
  }

  tab.reload()
  tab.click("Your night")
  expect figures(tab) == "09:00 2 2 1 1"
}

test "a log with no scans is refused, and so is a file that isn't text" {
  tab = open_night("trailer 7702")
  expect problem(tab) == "This log has no scans. A scan is a line such as “22:14 6A left”."
  tab.add_file("photo.jpg", "image/jpeg", [0xff, 0xd8, 0xff])
  tab.type(css("input[type=file]"), "photo.jpg")
  wait(1s)
  expect problem(tab).starts_with("That file couldn't be read")
  expect tab.value(log_field) == "trailer 7702"
  tab.click("Close")
  expect night_count(tab) == 3
}

test "a file that's refused can be corrected in the field" {
  tab = open_tab("/")
  tab.add_file("bad.txt", "text/plain", bad_log.replace("\n", "\r\n").bytes)
  open_editor(tab)
  tab.type(css("input[type=file]"), "bad.txt")
  wait(1s)
  expect problem(tab).starts_with("Line 7:") and tab.value(log_field) == bad_log
  tab.type(log_field, "22:00 1A picked")
  tab.click("Open this log")
  expect figures(tab) == "23:00 0 0 0 0"
}

test "even the same log opens at its end, paused, with nothing selected" {
  tab = open_night(day_shift)
  select_burial(tab, "2A")
  tab.click("Play")
  open_editor(tab)
  tab.click("Open this log")
  wait(1s)
  expect figures(tab) == "09:00 2 2 1 1" and tab.is_visible("Replay the night")
  expect tab.count(css(".verdict, .pointer")) == 0
}

test "the sample works" {
  tab = open_tab("/")
  open_editor(tab)
  tab.click("Use the sample")
  expect tab.value(log_field).words().list() == tab.texts(css(".sample pre"))[0].words().list()
  tab.click("Open this log")
  expect night_on_show(tab) == "Your night" and tab.texts(css(".burials strong")) == ["22:20 by 3A"]
  expect figures(tab) == "23:00 0 0 0 0" and tab.is_visible("Trailer 6120 · 2 of 2 aboard")
  select_burial(tab, "1A")
  expect figures(tab) == "22:20 1 1 1 0" and tab.is_visible("For Market Square · Freed at 22:35")
  expect verdict(tab) == [
    "Loading mistake",
    "A better choice was waiting on the dock.",
    "3A was ready when 1A went in, and should have gone in first.",
  ]
}

test "the sample is only offered for an empty field, and closing that brings back her night" {
  log = log_of("06:00 2A picked, 06:05 2A left")
  tab = open_night(log)
  tab.click("Edit your log")
  expect tab.is_disabled("Use the sample")
  tab.type(log_field, "")
  expect tab.is_enabled("Use the sample")
  tab.click("Close")
  tab.click("Edit your log")
  expect tab.value(log_field) == log
}

test "typing takes the mark off a bad line, and leaves the reason to be read" {
  tab = open_night(bad_log)
  expect tab.texts(css(".is-marked")) == ["22:04 1A off"]
  tab.type(log_field, "22:00 1A picked")
  expect tab.count(css(".is-marked")) == 0 and problem(tab).starts_with("Line 7:")
  tab.click("Open this log")
  tab.click("Edit your log")
  expect problem(tab) == ""
}

test "a log can be typed and opened by keyboard, and its keys don't move the replay" {
  tab = open_tab("/")
  tab.press_in("Open a log", "enter")
  expect tab.is_focused(log_field)
  tab.type(log_field, "6:00 1a picked")
  for key in ["left", "home", "tab"] { tab.press(key) }
  expect figures(tab) == "01:00 5 11 9 2" and tab.value(log_field) == "6:00 1a picked"
  tab.press("enter")
  expect figures(tab) == "07:00 0 0 0 0" and tab.is_focused("Edit your log")
}

test "a pallet that's taken off for good is left behind too, and costs nothing" {
  tab = open_night(shared_minutes.replace("3A right", "9A picked"))
  expect tab.is_visible("Left behind on the dock: 3A and 9A") and figures(tab) == "01:00 0 0 0 0"
}

test "a night with no burials isn't said to have been loaded in order" {
  tab = open_night("06:00 1A picked, 06:01 1A left, 06:02 9A picked, 06:03 9A right")
  expect tab.texts(css("aside .empty")) == ["Nothing was buried."]
}
