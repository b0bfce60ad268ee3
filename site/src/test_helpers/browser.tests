// Works the page and reads it back, for the tests that open it.
import test_tabs { BrowserTab, css, open_tab }
import ../clock
import ./builders { log_of }

pub const log_field = "Paste the scanner's log"
pub const save_warning = "Your changes couldn't be saved on this device."

// A new tab, with this log open as her night. It takes a log as `log_of` does.
pub fn open_night(written: Str) -> BrowserTab {
  tab = open_tab("/")
  tab.set_frame_rate(4)
  open_log(tab, log_of(written))
  tab
}

pub fn open_editor(tab: BrowserTab) {
  tab.click(if tab.is_visible("Your night") { "Edit your log" } else { "Open a log" })
}

// Pastes this text just as it is, and submits it.
pub fn open_log(tab: BrowserTab, text: Str) {
  open_editor(tab)
  tab.type(log_field, "")
  tab.paste(log_field, text)
  tab.click("Open this log")
}

// Clicks the pallet in the scene.
pub fn select_pallet(tab: BrowserTab, name: Str) { tab.click(css("[data-pallet='{name}']")) }

// Clicks the pallet's burial in the list.
pub fn select_burial(tab: BrowserTab, name: Str) { tab.click(css("[data-burial='{name}']")) }

pub fn scrub(tab: BrowserTab, to: Str) {
  tab.type("Time", "{clock.between(time_of_day(chart_times(tab)[0]), time_of_day(to))}")
}

fn time_of_day(text: Str) -> Int { clock.parse(text) else panic("not a time") }

// The clock, the pallets buried, the extra moves, and those from loading and from picking.
pub fn figures(tab: BrowserTab) -> Text { tab.texts(css(".figures dd")).join(" ") }

// The pallets in the scene that have this class, such as "buried".
pub fn drawn(tab: BrowserTab, kind: Str) -> Text {
  tab.texts(css(".pallet.{kind}")).sorted().join(" ")
}

pub fn position(tab: BrowserTab, name: Str) -> Text? {
  tab.attribute(css("[data-pallet='{name}']"), "transform")
}

pub fn latest_scan(tab: BrowserTab) -> Text { tab.texts(css(".latest"))[0] }

pub fn chart_times(tab: BrowserTab) -> List<Text> { tab.texts(css(".ticks span")) }

// As in "22:00 to 01:00".
pub fn hours(tab: BrowserTab) -> Text {
  times = chart_times(tab)
  "{times[0]} to {times[times.size - 1]}"
}

pub fn night_count(tab: BrowserTab) -> Int { tab.count(css("[aria-label=Night] button")) }

pub fn night_on_show(tab: BrowserTab) -> Text {
  tab.texts(css("[aria-label=Night] [aria-pressed=true]")).join("")
}

// What the editor says is wrong with her log, if anything.
pub fn problem(tab: BrowserTab) -> Text { tab.texts(css("#problem")).join("") }

// The selected burial's blame, headline and reason.
pub fn verdict(tab: BrowserTab) -> List<Text> { tab.texts(css(".verdict > *")) }

// Opens each of the listed burials in turn, and reads these parts of its file.
pub fn read_each_burial(tab: BrowserTab, selector: Str) -> List<List<Text>> {
  var files = List<List<Text>>()
  count = tab.count(css(".burials li"))
  tab.click(css(".burials li:first-child button"))
  for _ in 0..count {
    files.push(tab.texts(css(selector)))
    tab.click("Next burial")
  }

  files
}
