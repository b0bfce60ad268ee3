// Reads back what the page shows, for the page tests.
import test_tabs { BrowserTab, css }
import ../clock

// The clock, the pallets buried, the extra moves, and those from loading and from picking.
pub fn figures(tab: BrowserTab) -> Text { tab.texts(css(".figures dd")).join(" ") }

pub fn drawn(tab: BrowserTab, kind: Str) -> Text {
  tab.texts(css(".pallet.{kind}")).sorted().join(" ")
}

pub fn position(tab: BrowserTab, name: Str) -> Text? {
  tab.attribute(css("[data-pallet='{name}']"), "transform")
}

pub fn chart_times(tab: BrowserTab) -> List<Text> { tab.texts(css(".ticks span")) }

fn time_of_day(text: Str) -> Int { clock.parse(text) else panic("not a time") }

pub fn scrub(tab: BrowserTab, to: Str) {
  tab.type("Time", "{clock.between(time_of_day(chart_times(tab)[0]), time_of_day(to))}")
}

pub const log_field = "Paste the scanner's log"

pub const save_warning = "Your changes couldn't be saved on this device."

pub fn open_editor(tab: BrowserTab) {
  tab.click(if tab.is_visible("Your night") { "Edit your log" } else { "Open a log" })
}

pub fn open_log(tab: BrowserTab, log: Str) {
  open_editor(tab)
  tab.type(log_field, "")
  tab.paste(log_field, log)
  tab.click("Open this log")
}
