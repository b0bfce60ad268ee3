// What becomes of her night after a reload, in another tab, and in a browser that can't save.
import test_tabs { BrowserTab, css, open_tab, wait }
import ../test_helpers/browser {
  figures, hours, log_field, night_count, night_on_show, open_editor, open_log, open_night, problem,
  save_warning, select_burial,
}
import ../test_helpers/builders { log_of }
import ../test_helpers/sample_logs { day_shift, shared_minutes }

with test_tabs

const four_scans = log_of("22:00 1A picked, 22:02 3A picked, 22:05 1A left, 22:10 3A left")
const corrected = log_of("{four_scans}, 22:15 3A right")
const annotated = log_of("{four_scans}, # checked")

test "her latest night outlasts a reload, until she removes it" {
  set_time_limit(120s)
  tab = open_night(day_shift)
  open_log(tab, shared_minutes)
  tab.reload()
  expect hours(tab) == "22:00 to 01:00" and figures(tab) == "01:00 5 11 9 2"
  expect tab.texts(css(".route strong"))
    == ["Alder Street", "Brookside", "Canal Road", "Dunmore", "Eastgate", "Fairview"]
  tab.click("Your night")
  expect hours(tab) == "23:00 to 01:00" and tab.is_visible("2 of 2 aboard")
  open_editor(tab)
  expect tab.value(log_field) == shared_minutes
  tab.click("Remove your night")
  expect night_count(tab) == 3 and night_on_show(tab) == "The complaint"
  tab.reload()
  expect night_count(tab) == 3
  open_editor(tab)
  expect tab.value(log_field) == ""
}

test "a saved log that's been damaged isn't offered, but can be corrected" {
  tab = open_tab("/")
  tab.store(:local, "log", `"06:00 1A left"`)
  tab.reload()
  expect night_count(tab) == 3
  open_editor(tab)
  expect tab.value(log_field) == "06:00 1A left"
}

test "a tab that shows her night follows what another tab does with it" {
  set_time_limit(120s)
  (tab, other) = (open_tab("/"), open_tab("/"))
  select_burial(tab, "2A")
  open_log(other, day_shift)
  wait(1s)
  expect night_count(tab) == 4 and figures(tab) == "22:58 1 1 1 0"
  tab.click("Your night")
  select_burial(tab, "7A")
  open_log(other, shared_minutes)
  wait(1s)
  expect figures(tab) == "01:00 0 0 0 0" and tab.count(css(".verdict")) == 0
  open_editor(other)
  other.click("Remove your night")
  wait(1s)
  expect night_count(tab) == 3 and night_on_show(tab) == "The complaint"
}

// The first tab has the four scans in its editor.
fn two_tabs() -> (BrowserTab, BrowserTab) {
  tab = open_night(four_scans)
  tab.click("Edit your log")
  (tab, open_tab("/"))
}

test "text that she hasn't changed follows another tab's correction" {
  set_time_limit(120s)
  (tab, other) = two_tabs()
  open_log(other, corrected)
  wait(1s)
  expect tab.value(log_field) == corrected and not tab.is_visible("Undo changes")
  tab.click("Close")
  tab.click("Edit your log")
  expect tab.value(log_field) == corrected
  tab.type(log_field, log_of("{tab.value(log_field)}, trailer 7702"))
  tab.click("Open this log")
  wait(1s)
  for one in [tab, other] {
    expect figures(one) == "23:00 0 0 0 0"
    one.reload()
    one.click("Your night")
    expect figures(one) == "23:00 0 0 0 0" and one.is_visible("Trailer 7702 · 2 of 2 aboard")
  }
}

test "text that she has changed stays, until she undoes her changes" {
  set_time_limit(120s)
  (tab, other) = two_tabs()
  tab.type(log_field, annotated)
  is_closed = each(false, true)
  if is_closed { tab.click("Close") }
  open_log(other, corrected)
  wait(1s)
  if is_closed { tab.click("Edit your log") }
  expect tab.value(log_field) == annotated
  tab.click("Undo changes")
  expect tab.value(log_field) == corrected
}

test "text that she changes back by hand is still hers, if her night was corrected meanwhile" {
  set_time_limit(120s)
  (tab, other) = two_tabs()
  tab.type(log_field, annotated)
  open_log(other, corrected)
  wait(1s)
  tab.type(log_field, four_scans)
  tab.click("Close")
  tab.click("Edit your log")
  expect tab.value(log_field) == four_scans and tab.is_visible("Undo changes")
  expect figures(tab) == "23:00 0 0 0 0"
}

test "text that she hasn't changed goes when another tab removes her night" {
  set_time_limit(120s)
  (tab, other) = two_tabs()
  open_editor(other)
  other.click("Remove your night")
  wait(1s)
  expect tab.value(log_field) == ""
}

test "a complaint about a damaged log goes when another tab replaces it" {
  set_time_limit(120s)
  tab = open_tab("/")
  tab.store(:local, "log", `"06:00 1A left"`)
  open_editor(tab)
  tab.click("Open this log")
  expect problem(tab) == "Line 1: 1A hasn't been picked yet."
  open_log(open_tab("/"), four_scans)
  wait(1s)
  expect tab.value(log_field) == four_scans
  expect tab.texts(css("#problem, .is-marked")).join("") == ""
}

test "if the browser can't save her night, it's still replayed, and she's told" {
  tab = open_night(shared_minutes)
  tab.set_storage_full(true)
  open_log(tab, day_shift)
  expect figures(tab) == "09:00 2 2 1 1"
  tab.click("The complaint")
  tab.click("Your night")
  expect figures(tab) == "09:00 2 2 1 1"
  expect tab.is_visible(save_warning)
}

test "she's told of each log that isn't saved, and the warning goes once one is" {
  set_time_limit(120s)
  second = log_of("06:00 2A picked, 06:05 2A left")
  tab = open_tab("/")
  tab.set_storage_full(true)
  open_log(tab, four_scans)
  expect tab.is_visible(save_warning)
  tab.click("Dismiss")
  expect not tab.is_visible(save_warning)
  open_log(tab, second)
  expect figures(tab) == "07:00 0 0 0 0" and tab.is_visible(save_warning)
  wait(10m)
  expect tab.is_visible(save_warning)
  if each(true, false) { tab.click("Dismiss") }
  tab.set_storage_full(false)
  open_editor(tab)
  tab.click("Open this log")
  expect not tab.is_visible(save_warning)
  tab.reload()
  tab.click("Your night")
  expect figures(tab) == "07:00 0 0 0 0"
}

test "she's told if her night couldn't be removed, even after dismissing a warning" {
  set_time_limit(120s)
  tab = open_night(four_scans)
  tab.set_storage_full(true)
  open_log(tab, corrected)
  tab.click("Dismiss")
  open_editor(tab)
  tab.click("Remove your night")
  expect tab.is_visible(save_warning)
  tab.reload()
  expect tab.is_visible("Your night")
}
