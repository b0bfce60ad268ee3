// Her log isn't lost, to another tab's old text or to a browser that can't save.
import test_tabs { BrowserTab, css, open_tab, wait }
import ../test_helpers/browser {
  figures, log_field, open_editor, open_log, open_night, problem, save_warning,
}
import ../test_helpers/builders { log_of }

with test_tabs

const four_scans = log_of("22:00 1A picked, 22:02 3A picked, 22:05 1A left, 22:10 3A left")
const corrected = log_of("{four_scans}, 22:15 3A right")
const annotated = log_of("{four_scans}, # checked")

// The first tab has the four scans in its editor.
fn two_tabs() -> (BrowserTab, BrowserTab) {
  tab = open_night(four_scans)
  tab.click("Edit your log")
  (tab, open_tab("/"))
}

test "text that she hasn't changed follows another tab's correction" {
  set_time_limit(120s)
  (tab, other) = two_tabs()
  open_log(other, corrected)
  wait(1s)
  expect tab.value(log_field) == corrected and not tab.is_visible("Undo changes")
  tab.click("Close")
  tab.click("Edit your log")
  expect tab.value(log_field) == corrected
  tab.type(log_field, log_of("{tab.value(log_field)}, trailer 7702"))
  tab.click("Open this log")
  wait(1s)
  for one in [tab, other] {
    expect figures(one) == "23:00 0 0 0 0"
    one.reload()
    one.click("Your night")
    expect figures(one) == "23:00 0 0 0 0" and one.is_visible("Trailer 7702 · 2 of 2 aboard")
  }
}

test "text that she has changed stays, until she undoes her changes" {
  set_time_limit(120s)
  (tab, other) = two_tabs()
  tab.type(log_field, annotated)
  is_closed = each(false, true)
  if is_closed { tab.click("Close") }
  open_log(other, corrected)
  wait(1s)
  if is_closed { tab.click("Edit your log") }
  expect tab.value(log_field) == annotated
  tab.click("Undo changes")
  expect tab.value(log_field) == corrected
}

test "text that she hasn't changed goes when another tab removes her night" {
  set_time_limit(120s)
  (tab, other) = two_tabs()
  open_editor(other)
  other.click("Remove your night")
  wait(1s)
  expect tab.value(log_field) == ""
}

test "a complaint about a damaged log goes when another tab replaces it" {
  set_time_limit(120s)
  tab = open_tab("/")
  tab.store(:local, "log", `"06:00 1A left"`)
  open_editor(tab)
  tab.click("Open this log")
  expect problem(tab) == "Line 1: 1A hasn't been picked yet."
  open_log(open_tab("/"), four_scans)
  wait(1s)
  expect tab.value(log_field) == four_scans
  expect tab.texts(css("#problem, .is-marked")).join("") == ""
}

test "she's told of each log that isn't saved, and the warning goes once one is" {
  set_time_limit(120s)
  second = log_of("06:00 2A picked, 06:05 2A left")
  tab = open_tab("/")
  tab.set_storage_full(true)
  open_log(tab, four_scans)
  expect tab.is_visible(save_warning)
  tab.click("Dismiss")
  expect not tab.is_visible(save_warning)
  open_log(tab, second)
  expect figures(tab) == "07:00 0 0 0 0" and tab.is_visible(save_warning)
  wait(10m)
  expect tab.is_visible(save_warning)
  if each(true, false) { tab.click("Dismiss") }
  tab.set_storage_full(false)
  open_editor(tab)
  tab.click("Open this log")
  expect not tab.is_visible(save_warning)
  tab.reload()
  tab.click("Your night")
  expect figures(tab) == "07:00 0 0 0 0"
}

test "she's told if her night couldn't be removed, even after dismissing a warning" {
  set_time_limit(120s)
  tab = open_night(four_scans)
  tab.set_storage_full(true)
  open_log(tab, corrected)
  tab.click("Dismiss")
  open_editor(tab)
  tab.click("Remove your night")
  expect tab.is_visible(save_warning)
  tab.reload()
  expect tab.is_visible("Your night")
}
