// The made-up nights. Their logs are read while the page is built, so a bad scan fails the build.
import ./night { Night }
import ./scan_log

pub table Shift | title: Str         | trailer: Str | driver: Str {
  complaint     | "The complaint"    | "4817"       | "Ray Okafor"
  short_handed  | "Short of pickers" | "5230"       | "Lena Marsh"
  clean         | "A clean load"     | "4817"       | "Ray Okafor"
}

pub table drivers_note(shift: Shift) -> Str {
  :complaint    => "Half my trailer was out on the curb at Brookside, all for one pallet. Again. Who loaded this?"
  :short_handed => "I moved the same Fairview pallet at four stops in a row. Have a word with your loader."
  :clean        => "Everything was right at the doors, at every stop. Whatever you did, do it again."
}

const complaint_log: Str = embed "logs/complaint.txt"
const short_handed_log: Str = embed "logs/short_handed.txt"
const clean_log: Str = embed "logs/clean.txt"

table log_of(shift: Shift) -> Str {
  :complaint    => complaint_log
  :short_handed => short_handed_log
  :clean        => clean_log
}

const nights = Shift.all.map(shift => scan_log.parse(log_of(shift)))

pub fn Shift.night(self) -> Night { nights[Int(self)] }
