// The made-up nights. Their logs are read while the page is built, so a bad scan fails the build.
import ./night { Night }
import ./pallets { Names }
import ./scan_log { Log }

pub table Shift | title: Str         | trailer: Str | driver: Str {
  complaint     | "The complaint"    | "4817"       | "Ray Okafor"
  short_handed  | "Short of pickers" | "5230"       | "Lena Marsh"
  clean         | "A clean load"     | "4817"       | "Ray Okafor"
}

pub table drivers_note(shift: Shift) -> Str {
  :complaint    => "Half my trailer was out on the curb at Brookside, all for one pallet. Again. Who loaded this?"
  :short_handed => "I moved the same Fairview pallet at four stops in a row. Have a word with your loader."
  :clean        => "Everything was right at the doors, at every stop. Whatever you did, do it again."
}

const complaint_log: Str = embed "logs/complaint.txt"
const short_handed_log: Str = embed "logs/short_handed.txt"
const clean_log: Str = embed "logs/clean.txt"

table text_of(shift: Shift) -> Str {
  :complaint    => complaint_log
  :short_handed => short_handed_log
  :clean        => clean_log
}

const customers = ["Alder Street", "Brookside", "Canal Road", "Dunmore", "Eastgate", "Fairview"]

fn read_log(shift: Shift) -> Log {
  var names = Names { trailer: shift.trailer }
  for index, customer in customers { names.stops[index + 1] = customer }
  Log { ..scan_log.parse(text_of(shift)), names }
}

const logs = Shift.all.map(shift => read_log(shift))

pub fn Shift.log(self) -> Log { logs[Int(self)] }

pub fn Shift.night(self) -> Night { @log().night }

// A night that the page can show.
pub type Source = made_up(Shift) | hers(Log)

pub fn Source.log(self) -> Log {
  match self {
    :made_up(shift) => shift.log()
    :hers(log) => log
  }
}
