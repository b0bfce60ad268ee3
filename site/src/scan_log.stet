// Reads a scanner's log, which has a line such as "22:14 6A left" for each scan.
import ./clock { Time }
import ./log_line { Written }
import ./night { Night, Scan }

pub data BadScan { line: Text }

fn parse_scan(line: Str) -> Written? {
  if log_line.parse(line) is :scan(written) { written } else { none }
}

// The night's pallets are all those that the log names.
pub fn parse(log: Str) -> Night {
  lines = log.lines().filter(line => not line.is_blank() and not line.starts_with("#"))
  scans = lines.filter_map(parse_scan)
  var parsed = Night(clock.hour_before(scans.first()?.time else 0), scans.map(scan => scan.pallet))
  for line in lines {
    scan = parse_scan(line) else fail BadScan { line }
    time = Time.of(clock.between(parsed.start, scan.time)) else fail BadScan { line }
    if not parsed.record(Scan { time, pallet: scan.pallet, move: scan.move }) {
      fail BadScan { line }
    }
  }

  parsed
}
