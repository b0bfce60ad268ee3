import ./test_helpers/builders { log_of, night_of, pallet }
import ./test_helpers/sample_logs { bad_log }

test "a scan takes effect at its own time, and not a second sooner" {
  parsed = night_of("""
    # A comment, 22:01 6A picked

    22:05 6A right, 22:09 6A off
    """)
  expect [0, 59, 60, 299, 300, 10800].map(time => parsed.step_at(time)) == [0, 0, 1, 1, 2, 3]
  expect parsed.floors.map(one => one.spot_of(pallet("6A"))?.lane) == [none, none, :right, none]
}

test "a scan that's garbled, impossible or out of order is refused" {
  line = each("22:09 6A sideways", "22:09 6A", "22:09 5A left", "22:04 6A left")
  expect parse(log_of("22:05 6A picked, {line}")) fails :bad_line(2, _)
}

expect parse(each("", "# door 4\n\n", "trailer 7702")) fails :no_scans

test "the replay runs between the whole hours on either side of the scans" {
  (first, last, expected) = each(
    ("06:00", "08:00", "05:00 to 09:00"),
    ("06:01", "06:59", "06:00 to 07:00"),
    ("23:59", "00:00", "23:00 to 01:00"),
    ("00:00", "00:01", "23:00 to 01:00"),
    ("06:00", "17:59", "05:00 to 18:00"),
    ("18:30", "06:29", "18:00 to 07:00"),
  )
  parsed = night_of("{first} 1A picked, {last} 1A left")
  expect "{parsed.show_time(0)} to {parsed.show_time(parsed.end())}" == expected
  expect parsed.scans.map(scan => parsed.show_time(scan.time)) == [first, last]
}

test "a time takes in all the scans that share it" {
  parsed = night_of("22:05 6A picked, 22:05 6A left, 22:06 6A off")
  expect [299, 300, 359, 360].map(time => parsed.step_at(time)) == [0, 2, 2, 3]
}

// This takes a log as `log_of` does.
fn refusal(written: Str) -> Text {
  _ = parse(log_of(written)) catch refused { return refused.message() }
  "accepted"
}

test "a scan that's mistimed or impossible has its own reason" {
  (lines, expected) = each(
    ("18:00 1A left", "Line 2: 18:00 is 12 hours or more after the first scan, at 06:00."),
    ("05:59 1A left", "Line 2: 05:59 is earlier than the scan before it, at 06:00."),
    ("23:00 1A left", "Line 2: 23:00 is earlier than the scan before it, at 06:00."),
    ("06:01 1A picked", "Line 2: 1A has already been picked."),
    ("06:01 1B left", "Line 2: 1B hasn't been picked yet."),
    ("06:01 1B off", "Line 2: 1B hasn't been picked yet."),
    ("06:01 1A off", "Line 2: 1A can't come off, because it's on the dock."),
    ("06:01 0A picked", "Line 2: “0A” isn't a pallet, which is a stop from 1 to 9 and a letter."),
    ("stop 10 Harbor", "Line 2: “10” isn't a stop from 1 to 9."),
    ("07:00 1A left, 07:01 1A left", "Line 3: 1A is already in the left lane."),
    ("07:00 1A left, 06:30 1A off", "Line 3: 06:30 is earlier than the scan before it, at 07:00."),
    (
      "17:00 1A left, 01:00 1A off",
      "Line 3: 01:00 is 12 hours or more after the first scan, at 06:00.",
    ),
  )
  expect refusal("06:00 1A picked, {lines}") == expected
}

test "the first bad line is given, counting every line, whatever is wrong with later ones" {
  expect parse(each(bad_log, bad_log.replace("\n", "\r\n"))) fails refused
    and refused.message() == "Line 7: 1A can't come off, because 2A is in its way."
  expect refusal("trailer 1, 06:00 1A picked, 06:00 1A picked, nonsense, 06:00 1A off")
    .starts_with("Line 4:")
  expect refusal("trailer 7702, nonsense").starts_with("Line 2:")
}

test "only a scan that's the same as the one before it is a repeat" {
  log = parse(log_of("""
    06:00 1A picked, 06:00 1A left
    06:00 1a LEFT, # again, stop 1 Harbor, 6:00 1A left
    06:00 1A off, 06:00 1A left
    """))
  expect log.repeats == 2
  expect log.night.scans.map(scan => scan.move) == [:pick, :load(:left), :take_off, :load(:left)]
}

test "the last name counts, and a stop may have none" {
  log = log_of("trailer 1, stop 9 Quay, 06:00 9A picked, stop 9 Harbor, trailer 7702")
  names = parse(log).names
  expect names.trailer == "7702" and names.of_stop(9) == "Harbor" and names.of_stop(3) == "Stop 3"
}

// A scan for each of the first pallets of 1A to 1J, 2A to 2J and so on.
fn scans_for(count: Int, move: Str) -> Text {
  List.filled_by(count, i => "06:00 {1 + i / 10}{Char(u8(65 + i % 10))} {move}, ").join("")
}

test "a lane takes 12 pallets, and a log 30 pallets and 500 scans, not counting repeats" {
  expect refusal(scans_for(13, "picked") + scans_for(13, "left"))
    == "Line 26: The left lane is already full, with 12 pallets."
  expect refusal(scans_for(32, "picked"))
    == "Line 31: A log can have 30 pallets, and 4A is one too many."
  expect refusal("{scans_for(30, "picked")}06:00 1A picked")
    == "Line 31: 1A has already been picked."

  full = scans_for(30, "picked") + "06:00 1A left, 06:00 1A off, 06:00 1A off, ".repeat(235)
  log = parse(log_of(full))
  expect log.night.scans.size == 500 and log.repeats == 235
  expect refusal("{full}06:00 1A left")
    == "Line 736: A log can have 500 scans, and this is one too many."
}

test "a move across is refused if the pallet can't be reached, or the other lane is full" {
  three = scans_for(3, "picked") + scans_for(3, "left")
  expect refusal("{three}06:01 1A right")
    == "Line 7: 1A can't move across, because 1B and 1C are in its way."
  expect refusal("{three}06:01 1B right")
    == "Line 7: 1B can't move across, because 1C is in its way."
  expect refusal("{three}06:01 1B left") == "Line 7: 1B is already in the left lane."
  expect refusal("{three}06:01 1C right") == "accepted"
  expect refusal("{scans_for(13, "picked")}{scans_for(12, "left")}06:01 2C right, 06:02 2C left")
    == "Line 27: The left lane is already full, with 12 pallets."
}
