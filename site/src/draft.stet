// The text in the log's editor, which is only a draft until it's accepted.
import extra/code_view { Mark }
import ./scan_log { Refusal }

// Why the text or a file was refused. The mark is on the bad line, until she types.
pub data Problem { message: Text, mark: Mark? = none }

pub type Draft {
  pub text: Text,
  pub readonly problem: Problem? = none,
  // Her night's text. It's kept here because, when another tab replaces her night, it's the text
  // from before that which says whether she had changed anything.
  night_text: Text,
}

pub fn Draft.new(night_text: Str) -> Draft { Draft { text: night_text, night_text } }

pub fn Draft.is_changed(self) -> Bool { @text != @night_text }

pub fn Draft.replace(edit self, text: Str) {
  @text = text
  @problem = none
}

pub fn Draft.undo(edit self) { self = Draft(@night_text) }

// Her night has this text now. Text that she hasn't changed follows it, and any other stays.
pub fn Draft.follow(edit self, night_text: Str) {
  if not @is_changed() { @replace(night_text) }
  @night_text = night_text
}

// When the dialog closes, text that she has changed is kept with its problem, unless it's blank.
pub fn Draft.put_away(edit self) {
  if not @is_changed() or @text.is_blank() { @undo() }
}

pub fn Draft.refuse(edit self, refusal: Refusal) {
  mark = match refusal {
    :bad_line(line, _) => some(Mark { line, start: 0, end: @text.lines()[line - 1].size })
    :no_scans => none
  }

  @problem = Problem { message: refusal.message(), mark }
}

pub fn Draft.refuse_file(edit self) {
  @problem = Problem {
    message: "That file couldn't be read as plain text. Open it, and paste its lines here.",
  }
}

pub fn Draft.unmark(edit self) {
  if edit @problem is some(problem) { problem.mark = none }
}
