// Selecting a pallet or a burial, and where the replay goes then.
import test_tabs { css, open_tab, wait }
import ../test_helpers/browser {
  drawn, figures, latest_scan, open_night, scrub, select_burial, select_pallet, verdict,
}

with test_tabs

test "a burial that was put right can still be opened from the list" {
  tab = open_tab("/")
  select_burial(tab, "5A")
  expect verdict(tab)[2] == "6D would have blocked nothing in the left lane."
  expect drawn(tab, "buried") == "5A"
  tab.click("22:38 6D came back off")
  expect figures(tab) == "22:38 0 0 0 0" and tab.is_visible("For Eastgate · Freed at 22:38")
}

test "the list has the whole night's burials, and follows the clock" {
  tab = open_tab("/")
  scrub(tab, "23:45")
  expect tab.texts(css(".burials .freed .tag")) == ["5A"]
  expect tab.texts(css(".burials .buried strong")) == ["22:58 by 5B", "23:43 by 5E"]
  expect tab.texts(css(".burials .upcoming .tag")) == ["4A", "4C", "3A", "1A"]
  (mistake, late) = ("Loading mistake", "Late picking")
  expect tab.texts(css(".burials .blame")) == [mistake, mistake, late, late, late, late, mistake]
}

test "selecting a buried pallet stops the replay" {
  tab = open_tab("/")
  scrub(tab, "23:30")
  tab.click("Play")
  wait(100ms)
  select_pallet(tab, "2A")
  wait(2s)
  expect figures(tab) == "22:58 1 1 1 0"
}

test "the arrows go round the burials" {
  tab = open_tab("/")
  select_pallet(tab, "1A")
  expect tab.is_visible("7 of 7")
  tab.click("Next burial")
  expect tab.is_visible("1 of 7") and figures(tab) == "22:31 1 1 1 0"
  for _ in 0..2 { tab.click("Previous burial") }
  expect tab.is_visible("6 of 7") and tab.is_visible("Nothing else was waiting.")
}

test "a burial stays open until another night is chosen" {
  tab = open_tab("/")
  select_pallet(tab, "2A")
  tab.click("The complaint")
  expect figures(tab) == "22:58 1 1 1 0" and verdict(tab).size == 3
  tab.click("A clean load")
  expect verdict(tab).is_empty() and tab.has_text(css("aside"), "Nothing was buried.")
}

test "watching a burial stops at its moment, and Play goes on from there" {
  tab = open_tab("/")
  tab.set_frame_rate(4)
  select_pallet(tab, "2A")
  for _ in 0..2 {
    tab.click("Watch it happen")
    expect figures(tab) == "22:49 0 0 0 0"
    wait(4s)
  }

  wait(5s)
  expect figures(tab) == "22:58 1 1 1 0"
  tab.click("Play")
  wait(10s)
  expect drawn(tab, "blocking") == "5B 5D" and tab.is_visible("Pause")
}

test "watching a burial never starts before the replay does" {
  tab = open_night("06:01 1A picked, 06:01 1A left, 06:02 3A picked, 06:05 3A left")
  select_burial(tab, "1A")
  tab.click("Watch it happen")
  expect figures(tab) == "06:00 0 0 0 0"
  expect latest_scan(tab) == "The trailer is empty, and picking has begun."
  wait(10s)
  expect figures(tab) == "06:05 1 1 1 0" and tab.is_visible("Play")
}

test "a pallet that isn't buried shows its own night, and leaves the clock alone" {
  tab = open_tab("/")
  select_pallet(tab, "5E")
  expect figures(tab) == "01:00 5 11 9 2"
  expect tab.texts(css("aside [role=status]"))
    == ["5E is in row 7 of the right lane. It blocks 3A, 4A and 4C."]
  expect tab.texts(css(".beats time")) == ["23:39", "23:43", "23:50", "23:56"]
  expect tab.texts(css(".burials .tag")) == ["2A", "4B", "4A", "4C", "3A"]
  tab.click("23:39 5E reached the dock")
  expect tab.texts(css("aside [role=status]")) == ["5E is waiting on the dock."]
  tab.click("Whole night")
  expect tab.count(css(".burials li")) == 7
}

test "a pallet jumps to its burial only from a time when it's buried" {
  tab = open_tab("/")

  // 5A is buried from 22:31, which is second 1860, until 22:38, which is second 2280.
  for time in ["0", "1859", "2280", "10800"] {
    tab.type("Time", time)
    select_pallet(tab, "5A")
    expect tab.value("Time") == time and tab.texts(css("hgroup h2")) == ["Pallet 5A"]
  }

  for time in ["1860", "2279"] {
    tab.click("Whole night")
    tab.type("Time", time)
    select_pallet(tab, "5A")
    expect tab.value("Time") == "1860" and tab.texts(css("hgroup h2")) == ["Buried at 22:31 by 6D"]
  }
}

test "only the selected pallet is pointed at, whether or not it's buried" {
  tab = open_tab("/")
  expect tab.count(css(".pointer")) == 0
  for name in ["5E", "2A"] {
    tab.press_in(css("[data-pallet='{name}']"), "space")
    expect tab.count(css(".pointer")) == 1
    expect tab.count(css("[data-pallet='{name}'] .pointer")) == 1
  }
}
