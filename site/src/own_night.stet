// The supervisor's own night. Only its text is saved, and that's read again on each visit.
import storage
import ./replay
import ./scan_log { Log }
import ./selection

live saved = storage.slot<Text>("log", "", on.outside_change: follow_other_tab())

pub live text = @saved.value
pub live log: Log? = some(scan_log.parse(@text)) catch _ { none }

// This fails if the log is refused.
pub fn open(text: Str) {
  claim if fails {
    identical(replay.source, old replay.source)
      and replay.time == old replay.time
      and replay.step == old replay.step
      and replay.is_playing == old replay.is_playing
      and selection.subject == old selection.subject
      and Storage.set never called
  }

  claim if succeeds {
    scan_log.parse(text) returns accepted and identical(replay.source, :hers(accepted))
  }

  claim if succeeds {
    replay.is_over and not replay.is_playing and selection.subject == :nothing
  }

  accepted = scan_log.parse(text)
  @saved.set(text)
  selection.open_night(:hers(accepted))
}

pub fn remove() {
  @saved.set("")
  selection.open_night(:made_up(:complaint))
}

fn follow_other_tab() {
  if replay.source is not :hers(_) { return }
  selection.switch_night(if @log is some(log) { :hers(log) } else { :made_up(:complaint) })
}
