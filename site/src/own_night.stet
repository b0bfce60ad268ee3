// The supervisor's own night. Only its text is saved, and that's read again on each visit.
import storage
import widgets/toasts
import ./replay
import ./scan_log { Log }
import ./selection

// The slot's own notice doesn't come back once it's dismissed, however many more saves fail.
live saved =
  storage.slot<Text>("log", "", shows_notice: false, on.outside_change: follow_other_tab())

// `has_failed` stays true from one failed save to the next. This count is what changes, and so
// brings back a warning that she has dismissed.
var saves_tried = 0

pub live text = @saved.value
pub live log: Log? = some(scan_log.parse(@text)) catch _ { none }

// This fails if the log is refused.
pub fn open(text: Str) {
  claim if fails {
    identical(replay.source, old replay.source)
      and replay.time == old replay.time
      and replay.step == old replay.step
      and replay.is_playing == old replay.is_playing
      and selection.subject == old selection.subject
      and Storage.set never called
  }

  claim if succeeds {
    scan_log.parse(text) returns accepted and identical(replay.source, :hers(accepted))
  }

  claim if succeeds {
    replay.is_over and not replay.is_playing and selection.subject == :nothing
  }

  accepted = scan_log.parse(text)
  save(text)
  selection.open_night(:hers(accepted))
}

pub fn remove() {
  save("")
  selection.open_night(:made_up(:complaint))
}

fn save(text: Str) {
  @saved.set(text)
  @saves_tried += 1
}

// The toast has a button because that kind goes when its task stops.
task warn_unsaved {
  run while @saved.has_failed
  restart on @saves_tried

  warning = "Your changes couldn't be saved on this device."
  _ = await toasts.show_with_button(warning, "Dismiss", kind: :error, duration: 0s)
}

fn follow_other_tab() {
  if replay.source is not :hers(_) { return }
  selection.switch_night(if @log is some(log) { :hers(log) } else { :made_up(:complaint) })
}
