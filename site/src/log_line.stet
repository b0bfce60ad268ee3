// Reads one line of a scanner's log, such as "22:14 6A left" or "stop 3 Canal Road".
import unicode
import ./clock { TimeOfDay }
import ./floor { Move }
import ./pallets { Pallet, Stop, stop_count }

pub const longest_name = 30

// A scan as the log has it, by the clock on the wall.
pub data Written { time: TimeOfDay, pallet: Pallet, move: Move }

pub type Line =
  | ignored
  | scan(Written)
  | trailer(name: Text)
  | stop(stop: Stop, name: Text)
  | unreadable(reason: Text)

table parse_move(word: Str) -> Move? {
  "picked" => Move.pick
  "left"   => Move.load(:left)
  "right"  => Move.load(:right)
  "off"    => Move.take_off
  else     => none
}

fn is_not(word: Str, wanted: Str) -> Line {
  shown = word.first_bytes(24)
  :unreadable("“{shown}{if shown == word { "" } else { "…" }}” isn't {wanted}.")
}

fn parse_scan(words: [Str]) -> Line {
  [time_word, name, move_word] =
    words else return :unreadable("A scan is a time, a pallet and a move, as in “22:14 6A left”.")
  time = clock.parse(time_word) else return is_not(time_word, "a time from 00:00 to 23:59")
  pallet = Pallet.from_name(name.upper_ascii())
    else return is_not(name, "a pallet, which is a stop from 1 to {stop_count} and a letter")
  move = parse_move(move_word.lower_ascii())
    else return is_not(move_word, "one of picked, left, right and off")
  :scan(Written { time, pallet, move })
}

// With no stop, it's the trailer that's named.
fn parse_name(stop: Stop?, words: [Str]) -> Line {
  name = words.join(" ")
  length = unicode.grapheme_count(name)
  if length == 0 { return :unreadable("The name is missing.") }
  if length > longest_name {
    return :unreadable("A name can have {longest_name} characters, and this one has {length}.")
  }

  if stop is some(number) { :stop(number, name) } else { :trailer(name) }
}

fn parse_stop(words: [Str]) -> Line {
  number = words.first()
    else return :unreadable("A stop needs a number and a name, as in “stop 3 Canal Road”.")
  if number.parse_digits(10) is some(digits) and Stop.of(digits) is some(stop) {
    parse_name(stop, words[1..])
  } else {
    is_not(number, "a stop from 1 to {stop_count}")
  }
}

pub fn parse(text: Str) -> Line {
  words = unicode.words(text)
  first = words.first() else return :ignored
  if first.starts_with("#") { return :ignored }
  match first.lower_ascii() {
    "trailer" => parse_name(none, words[1..])
    "stop" => parse_stop(words[1..])
    else => parse_scan(words)
  }
}
