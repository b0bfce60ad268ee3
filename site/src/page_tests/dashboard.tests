// The figures, the route, the list of scans, the keys and the tooltips.
import test_tabs { css, open_tab, role, wait }
import ../keys
import ../test_helpers/browser { drawn, figures, position, scrub, select_burial }

with test_tabs

test "the page opens on the trailer as the driver got it" {
  tab = open_tab("/")
  expect figures(tab) == "01:00 5 11 9 2"
  expect tab.count(css(".pallet")) == 24 and tab.is_visible("Trailer 4817 · 24 of 24 aboard")
  expect drawn(tab, "buried") == "1A 2A 3A 4A 4C"
  expect drawn(tab, "blocking") == "2C 3B 3C 3D 3E 4B 4D 5B 5D 5E"
  expect position(tab, "6A") == "translate(186 159) scale(1)"
  expect position(tab, "1C") == "translate(956 85) scale(1)"
  expect drawn(tab, "stop-2") == "2A 2B 2C"
}

test "each count stands under its own heading" {
  tab = open_tab("/")
  scrub(tab, "23:56")
  expect tab.texts(css(".figures dt, .figures dd")).chunks(2).map(pair => pair.join(": ")) == [
    "Dock clock: 23:56",
    "Pallets buried: 4",
    "Extra moves: 5",
    "From loading mistakes: 3",
    "From late picking: 2",
  ]
  expect tab.texts(css(".captions .dock, .captions .picking")) == ["On the dock 2", "In picking 8"]
}

test "selecting a second stop replaces the first" {
  tab = open_tab("/")
  tab.click(css(".route .stop-4"))
  tab.click(css(".route .stop-1"))
  expect tab.texts(css(".route [aria-pressed=true] strong")) == ["Alder Street"]
  expect tab.is_visible("At Alder Street, the driver has to move 2C to reach 1A.")
}

test "each stop shows its own extra moves, and picks out the pallets in its way" {
  tab = open_tab("/")
  one = "1 extra move"
  expect tab.texts(css(".route small")) == [one, "8 extra moves", one, one, "Clear", "Clear"]
  tab.click(css(".route .stop-4"))
  expect tab.is_visible("At Dunmore, the driver has to move 5E to reach 4A and 4C.")
  expect tab.texts(css(".pallet:not(.faded)")).sorted() == ["4A", "4B", "4C", "4D", "5E"]
  scrub(tab, "23:50")
  expect tab.is_visible("Nothing is in the way at Dunmore.")
  tab.click(css(".route .stop-4"))
  expect drawn(tab, "faded") == ""
}

test "the log can be searched, and jumps to a scan" {
  tab = open_tab("/")
  tab.click("Scans so far")
  tab.type("Search the scans", "6D")
  wait(1s)
  expect tab.texts(css(".scan")) == [
    "6D went into the left lane",
    "6D came back off, and no longer blocks 5A",
    "6D went into the right lane, and blocks 5A",
    "6D reached the dock",
  ]
  tab.click("Go to 22:31")
  expect figures(tab) == "22:31 1 1 1 0" and tab.count(css(".scan")) == 2
  tab.type("Search the scans", "")
  scrub(tab, "22:00")
  wait(1s)
  expect tab.is_visible("Nothing has been scanned yet.")
}

test "the keys step, play and clear the selection" {
  tab = open_tab("/")
  tab.click("2A buried at 22:58")
  tab.press("left")
  expect figures(tab) == "22:52 0 0 0 0" and tab.is_visible("Watch it happen")

  // The first Escape closes the tooltip of the pin, which still has the focus.
  tab.press("escape")
  expect tab.count(role(:tooltip)) == 0
  tab.press("escape")
  expect not tab.is_visible("Watch it happen")
  tab.press("home")
  tab.press_in("Time", "right")
  expect tab.value("Time") == "120"
  tab.press("p")
  expect tab.is_visible("Pause")
  tab.press("end")
  expect tab.is_visible("Replay the night")
}

test "holding P starts the replay, and doesn't stop it again" {
  tab = open_tab("/")
  tab.key_down("p")
  tab.key_repeat("p")
  tab.key_up("p")
  expect tab.is_visible("Pause")
}

test "a shortcut that's held acts once, unless it steps through the scans" {
  command = keys.commands[each(0..keys.commands.size)]
  tab = open_tab("/")
  select_burial(tab, "2A")
  tab.key_down(command.keys)
  for _ in 0..3 {
    before = tab.screen()
    tab.key_repeat(command.keys)
    expect (tab.screen() != before) == (command.id is :back | :forward)
  }
}

test "keys that are meant for the tabs, the search or the help don't move the replay" {
  tab = open_tab("/")
  scrub(tab, "22:58")
  tab.press_in(role(:tab, "Burials"), "right")
  tab.press_in("Search the scans", "p")
  tab.click("How it works")
  expect tab.is_visible("Play or pause")
  tab.press("left")
  tab.click("Close")
  wait(2s)
  expect figures(tab) == "22:58 1 1 1 0"
}

test "resting on a pallet says what it's caught up in" {
  tab = open_tab("/")
  tab.hover(css("[data-pallet='1A']"))
  wait(1s)
  expect tab.texts(role(:tooltip)) == ["1A is in row 9 of the right lane. It's buried behind 2C."]
}

test "a tooltip doesn't go on calling a pallet clear once it's buried" {
  tab = open_tab("/")
  tab.set_frame_rate(4)
  scrub(tab, "22:55")
  tab.click("Play")
  tab.hover(css("[data-pallet='2A']"))
  wait(1s)
  expect tab.texts(role(:tooltip)) == ["2A is in row 4 of the left lane."]
  wait(2s)
  expect drawn(tab, "buried") == "2A"
  expect tab.texts(role(:tooltip)) != ["2A is in row 4 of the left lane."]
}
