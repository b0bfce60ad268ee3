// The logs that tests in more than one file use.

pub const complaint_log: Str = embed "../logs/complaint.txt"

pub const day_shift = """
  trailer 7702
  stop 9 Harbor
  06:00 2A picked
  06:05 9A picked
  06:10 2a  LEFT
  06:10 2A left
  06:20 9A left
  06:30 7A picked
  06:35 7A right
  07:40 9B picked
  07:45 9B right
  08:00 2B picked
  """

pub const shared_minutes = """
  23:59 1A picked
  23:59 3A picked
  23:59 1A left
  00:00 3A left
  00:00 3A off
  00:00 3A right
  """

pub const frees_and_buries = """
  06:00 1A picked
  06:02 2A picked
  06:05 1A left
  06:10 2A right
  06:30 4A picked
  06:35 4A left
  06:40 4A right
  """
