// The keyboard shortcuts.
import widgets/shortcuts { Command }
import ./replay
import ./selection

pub type Action = play | back | forward | start | end | deselect

pub const commands: List<Command<Action>> = [
  Command { id: Action.play, label: "Play or pause", keys: "p" },
  Command { id: Action.back, label: "Previous scan", keys: "left" },
  Command { id: Action.forward, label: "Next scan", keys: "right" },
  Command { id: Action.start, label: "Start of the night", keys: "home" },
  Command { id: Action.end, label: "End of the night", keys: "end" },
  Command { id: Action.deselect, label: "Clear the selection", keys: "escape" },
]

var listener = shortcuts.Listener()

pub fn press(key: KeyEvent) {
  wanted = @listener.press(key, commands) else return
  match wanted {
    :play => if not key.repeat { replay.toggle_play() }
    :back => replay.step_back()
    :forward => replay.step_forward()
    :start => replay.seek(0)
    :end => replay.seek(replay.night.end())
    :deselect => selection.clear()
  }
}
