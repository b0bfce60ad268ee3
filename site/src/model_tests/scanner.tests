// Compares the reader with a scanner that writes a log, and knows which line it first got wrong.
// It counts minutes straight on past midnight, and calls none of the code that it checks.
import random
import ../scan_log

const names = ["1A", "1B", "4A", "7A", "9A", "9Z"]
const moves = ["left", "right", "picked", "off"]

data Scanner {
  lines: List<Text> = [],
  scans: List<Text> = [],
  minutes: List<Int> = [],
  repeats: Int = 0,
  first_bad: Int? = none,
  picked: List<Text> = [],
  lanes: List<List<Text>> = [[], []],
}

fn wall(minute: Int) -> Text {
  "{(minute / 60 % 24).zero_pad(2)}:{(minute % 60).zero_pad(2)}"
}

fn Scanner.can_move(self, name: Str, move: Str) -> Bool {
  match move {
    "picked" => not @picked.has(name)
    "off" => @lanes.any(lane => lane.last() == name)
    "left" if @lanes[1].last() == name => true
    "right" if @lanes[0].last() == name => true
    else => @picked.has(name) and not @lanes.any(lane => lane.has(name))
  }
}

fn Scanner.write(edit self, line: Str, is_good: Bool = true) {
  @lines.push(line)
  if not is_good and @first_bad is none { @first_bad = @lines.size }
}

fn Scanner.scan(edit self, minute: Int, name: Str, move: Str) {
  scan = "{wall(minute)} {name} {move}"
  if @scans.last() == scan {
    @repeats += 1
    return @write(" {scan.upper_ascii()}")
  }

  is_in_time = @minutes.all(earlier => earlier <= minute < earlier + 720)
  @write(scan.lower_ascii(), is_good: is_in_time and @can_move(name, move))
  @scans.push(scan)
  @minutes.push(minute)
  @lanes = @lanes.map(lane => lane.filter(other => other != name))
  match move {
    "picked" => @picked.push(name)
    "left" => @lanes[0].push(name)
    "right" => @lanes[1].push(name)
    else => {}
  }
}

fn work_a_shift(seed: Int) -> Scanner {
  var rng = random.new(u64(seed)), scanner = Scanner {}
  var minute = 1440 + 60 * rng.below(24) + [0, 1, 30, 59][rng.below(4)]
  for _ in 0..rng.below(25) {
    minute += if rng.below(30) == 0 {
      [-1, 719, 720][rng.below(3)]
    } else {
      [0, 0, 1, 120][rng.below(4)]
    }

    name = names[rng.below(names.size)]
    choices = moves.filter(move => scanner.can_move(name, move) or seed % 10 == 0)
    if choices.is_empty() { continue }
    move = choices[rng.below(choices.size)]
    for _ in 0..[1, 1, 2][rng.below(3)] {
      scanner.scan(minute, name, move)
      if rng.below(4) == 0 { scanner.write(["", "# note", "stop 4 Quay"][rng.below(3)]) }
    }

    if rng.below(80) == 0 { scanner.write("nonsense", is_good: false) }
  }

  scanner
}

test "a generated log is read whole, or refused at its first bad line" {
  var accepted = 0
  for seed in 0..1000 {
    scanner = work_a_shift(seed)
    text = scanner.lines.join(if seed % 2 == 0 { "\n" } else { "\r\n" })
    if scanner.first_bad is some(expected) {
      expect scan_log.parse(text) fails :bad_line(number, _) and number == expected
    } else if scanner.minutes.last() is some(last) {
      log = scan_log.parse(text)
      expect scanner.scans == log.night.scans.map(scan => {
        move = match scan.move {
          :pick => "picked"
          :load(lane) => lane.name
          :take_off => "off"
        }

        "{log.night.show_time(scan.time)} {scan.pallet.name()} {move}"
      })

      expect log.repeats == scanner.repeats
      expect log.night.show_time(0) == wall((scanner.minutes[0] - 1) / 60 * 60)
      expect log.night.show_time(log.night.end()) == wall(last / 60 * 60 + 60)
      accepted += 1
    } else {
      expect scan_log.parse(text) fails :no_scans
    }
  }

  expect 300 < accepted < 800
}

test "any line at all is read or refused" (line: Text) {
  _ = scan_log.parse("06:00 1A picked\n{line}\nstop 1 {line}\n06:00 {line} left") catch refusal {
    expect refusal is :bad_line(number, _) and number > 1
  }
}
