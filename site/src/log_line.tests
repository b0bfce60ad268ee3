import ./test_helpers/builders { pallet }

expect parse(each("", " \t", "# 22:14 6A left", "  #door 4")) == :ignored

test "capitals and extra spaces make no difference to a scan" {
  expect parse(each("06:10 2A left", "  6:10\t2a  LEFT ", "06:10\u{a0}2A Left"))
    == :scan(Written { time: 370 * clock.minute, pallet: pallet("2A"), move: :load(:left) })
}

test "a name keeps its capitals, but not its extra spaces" {
  expect parse(" STOP  3  Canal   road #2 ") == :stop(3, "Canal road #2")
  expect parse("Trailer TX-7702b") == :trailer("TX-7702b")
}

test "a name can have 30 characters, however many bytes they take" {
  (start, letter) = (each("trailer", "stop 9"), each("W", "é", "e\u{301}", "港"))
  expect parse("{start} {letter.repeat(30)}") is :trailer(_) | :stop(_, _)
  expect parse("{start} {letter.repeat(31)}")
    == :unreadable("A name can have 30 characters, and this one has 31.")
}

test "a line that can't be read says why" {
  (line, reason) = each(
    ("nonsense", "A scan is a time, a pallet and a move, as in “22:14 6A left”."),
    ("22:14 6A left again", "A scan is a time, a pallet and a move, as in “22:14 6A left”."),
    ("24:00 6A left", "“24:00” isn't a time from 00:00 to 23:59."),
    (
      "2027-01-08T22:14:00.000+01:00 6A left",
      "“2027-01-08T22:14:00.000+…” isn't a time from 00:00 to 23:59.",
    ),
    ("06:01 0A picked", "“0A” isn't a pallet, which is a stop from 1 to 9 and a letter."),
    ("06:01 10A picked", "“10A” isn't a pallet, which is a stop from 1 to 9 and a letter."),
    ("22:14 6A sideways", "“sideways” isn't one of picked, left, right and off."),
    ("stop 10 Harbor", "“10” isn't a stop from 1 to 9."),
    ("stop Harbor", "“Harbor” isn't a stop from 1 to 9."),
    ("stop", "A stop needs a number and a name, as in “stop 3 Canal Road”."),
    ("stop 3", "The name is missing."),
    ("trailer ", "The name is missing."),
  )
  expect parse(line) == :unreadable(reason)
}
