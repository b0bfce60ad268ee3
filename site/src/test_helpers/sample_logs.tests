// The made-up nights' logs, and the short ones that tests in more than one file use.
import ./builders { log_of }

pub const complaint_log: Str = embed "../logs/complaint.txt"
pub const short_handed_log: Str = embed "../logs/short_handed.txt"

// It has names, a repeat, a burial of each kind and a pallet that's left behind.
pub const day_shift = log_of("""
  trailer 7702, stop 9 Harbor
  06:00 2A picked, 06:05 9A picked, 06:10 2a  LEFT, 06:10 2A left, 06:20 9A left
  06:30 7A picked, 06:35 7A right, 07:40 9B picked, 07:45 9B right, 08:00 2B picked
  """)

// 1A is buried and freed within one minute.
pub const shared_minutes = log_of("""
  23:59 1A picked, 23:59 3A picked, 23:59 1A left
  00:00 3A left, 00:00 3A off, 00:00 3A right
  """)

// 4A's move across frees 1A, and buries 2A.
pub const frees_and_buries = log_of("""
  06:00 1A picked, 06:02 2A picked, 06:05 1A left, 06:10 2A right
  06:30 4A picked, 06:35 4A left, 06:40 4A right
  """)

// Line 7 is impossible, and line 8 can't be read.
pub const bad_log = log_of("""
  # door 4

  22:00 1A picked, 22:01 1A left, 22:02 2A picked, 22:03 2A left, 22:04 1A off, nonsense
  """)
