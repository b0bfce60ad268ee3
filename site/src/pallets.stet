// The freight, and the delivery route that it's for.

pub const stop_count = 9

// Stop 1 is delivered first, so its pallets belong nearest the doors.
pub type Stop = Int where 1 <= it <= stop_count

pub const stops: List<Stop> = [1, 2, 3, 4, 5, 6, 7, 8, 9]

// A pallet is known by its stop and a letter, so 5B is the second pallet for stop 5.
pub data Pallet { stop: Stop, letter: Char }

pub fn Pallet.name(self) -> Text { "{@stop}{@letter}" }

pub fn Pallet.from_name(name: Str) -> Pallet? {
  [digit, letter] = name.bytes else return none
  if letter is not 'A'..='Z' { return none }
  Pallet { stop: try Stop.of(try digit.to_digit(10)), letter: Char(letter) }
}

expect Pallet.from_name("5B")?.name() == "5B"
expect Pallet.from_name(each("", "5", "0A", "10A", "5b", "5BB")) is none

// The driver only calls where there's freight for him to deliver.
pub fn route(manifest: [Pallet]) -> List<Stop> {
  claim every stop: Stop {
    result.has(stop) == any pallet in manifest { pallet.stop == stop }
  }

  stops.filter(stop => manifest.any(pallet => pallet.stop == stop))
}

pub data Names { trailer: Text? = none, stops: Map<Stop, Text> = Map() }

pub fn Names.of_stop(self, stop: Stop) -> Text { @stops.get(stop) else "Stop {stop}" }
