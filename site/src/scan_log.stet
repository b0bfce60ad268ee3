// Reads a scanner's log, which has a line such as "22:14 6A left" for each scan.
import ./clock
import ./floor { Move }
import ./night { Night, Scan }
import ./pallets { Pallet }

pub data BadScan { line: Text }

table parse_move(word: Str) -> Move? {
  "picked" => Move.pick
  "left"   => Move.load(:left)
  "right"  => Move.load(:right)
  "off"    => Move.take_off
  else     => none
}

fn parse_scan(line: Str) -> Scan? {
  [time, name, move] = line.words().list() else return none
  Scan {
    time: try clock.parse(time),
    pallet: try Pallet.from_name(name),
    move: try parse_move(move),
  }
}

// The night's pallets are all those that the log names.
pub fn parse(log: Str) -> Night {
  lines = log.lines().filter(line => not line.is_blank() and not line.starts_with("#"))
  var parsed = Night(lines.filter_map(line => parse_scan(line)?.pallet))
  for line in lines {
    scan = parse_scan(line) else fail BadScan { line }
    if not parsed.record(scan) { fail BadScan { line } }
  }

  parsed
}
