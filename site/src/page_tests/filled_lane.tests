// The page, on a night when a lane fills up while a late pallet waits.
import test_tabs { css, open_tab }
import ../test_helpers/browser { open_night, select_burial, verdict }

with test_tabs

// 5A waits while these pallets for stop 6 go into the right lane.
fn verdict_after(letters: Str) -> List<Text> {
  var scans = "06:00 1A picked, 06:01 1A left, 06:02 5A picked"
  for letter in letters.chars { scans.add(", 06:10 6{letter} picked, 06:10 6{letter} right") }
  tab = open_night("{scans}, 06:30 5A left")
  select_burial(tab, "1A")
  verdict(tab)
}

test "a clear lane that filled up is named, and it's still late picking" {
  expect verdict_after("ABCDEFGHIJKL") == [
    "Late picking",
    "No better choice was waiting on the dock.",
    "5A reached the dock 1 minute after 1A went in, and the right lane was clear for it but filled up.",
  ]
}

test "a clear lane with one spot left is a loading mistake" {
  expect verdict_after("ABCDEFGHIJK") == [
    "Loading mistake",
    "No better pallet was waiting, but the other lane was clear.",
    "5A would have blocked nothing in the right lane.",
  ]
}

test "in the complaint, neither lane was clear for 5E" {
  tab = open_tab("/")
  select_burial(tab, "4B")
  expect verdict(tab)[2]
    == "5E reached the dock 17 minutes after 4B went in, and neither lane was clear for it."
}
