import ./helpers { pallet }

test "a scan takes effect at its own time, and not a second sooner" {
  parsed = parse("# A comment\n22:01 6A picked\n\n22:05 6A right\n22:09 6A off")
  expect [0, 59, 60, 299, 300, 10800].map(time => parsed.step_at(time)) == [0, 0, 1, 1, 2, 3]
  expect parsed.floors.map(one => one.spot_of(pallet("6A"))?.lane) == [none, none, :right, none]
}

test "a scan that's garbled, impossible or out of order is refused" {
  line = each("22:09 6A sideways", "22:09 6A", "22:09 5A left", "22:04 6A left")
  expect parse("22:05 6A picked\n{line}") fails BadScan { .. }
}

expect parse("").step_at(0) == 0

test "the replay runs between the whole hours on either side of the scans" {
  (first, last, expected) = each(
    ("06:00", "08:00", "05:00 to 09:00"),
    ("06:01", "06:59", "06:00 to 07:00"),
    ("23:59", "00:00", "23:00 to 01:00"),
    ("00:00", "00:01", "23:00 to 01:00"),
    ("06:00", "17:59", "05:00 to 18:00"),
    ("18:30", "06:29", "18:00 to 07:00"),
  )
  parsed = parse("{first} 1A picked\n{last} 1A left")
  expect "{parsed.show_time(0)} to {parsed.show_time(parsed.end())}" == expected
  expect parsed.scans.map(scan => parsed.show_time(scan.time)) == [first, last]
}

test "a time takes in all the scans that share it" {
  parsed = parse("22:05 6A picked\n22:05 6A left\n22:06 6A off")
  expect [299, 300, 359, 360].map(time => parsed.step_at(time)) == [0, 2, 2, 3]
}
