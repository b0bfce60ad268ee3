// Reads a scanner's log, which has a line such as "22:14 6A left" for each scan.
import ./clock { Time, TimeOfDay }
import ./floor { Move }
import ./night { Night, Scan }
import ./pallets { Pallet }

pub data BadScan { line: Text }

table parse_move(word: Str) -> Move? {
  "picked" => Move.pick
  "left"   => Move.load(:left)
  "right"  => Move.load(:right)
  "off"    => Move.take_off
  else     => none
}

data Written { time: TimeOfDay, pallet: Pallet, move: Move }

fn parse_scan(line: Str) -> Written? {
  [time, name, move] = line.words().list() else return none
  Written {
    time: try clock.parse(time),
    pallet: try Pallet.from_name(name),
    move: try parse_move(move),
  }
}

// The night's pallets are all those that the log names.
pub fn parse(log: Str) -> Night {
  lines = log.lines().filter(line => not line.is_blank() and not line.starts_with("#"))
  scans = lines.filter_map(parse_scan)
  var parsed = Night(clock.hour_before(scans.first()?.time else 0), scans.map(scan => scan.pallet))
  for line in lines {
    scan = parse_scan(line) else fail BadScan { line }
    time = Time.of(clock.between(parsed.start, scan.time)) else fail BadScan { line }
    if not parsed.record(Scan { time, pallet: scan.pallet, move: scan.move }) {
      fail BadScan { line }
    }
  }

  parsed
}
