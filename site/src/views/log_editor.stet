// Where the supervisor pastes, chooses, corrects or removes her own log.
import icons { Icon }
import uploads
import extra/code_view
import widgets/dialog
import ../draft { Draft }
import ../own_night

const sample: Str = embed "../logs/sample.txt"

// The draft is kept here, since it outlasts the dialog.
pub view LogEditor() {
  var is_open = false
  var draft = Draft(own_night.text)
  live label = if own_night.log is none { "Open a log" } else { "Edit your log" }

  task follow_her_night {
    restart on own_night.text

    @draft.follow(own_night.text)
  }

  fn close() {
    @draft.put_away()
    @is_open = false
  }

  <button class="opener" on.click={@is_open = true}><Icon name={icons.file_text}/>{@label}</button>
  if @is_open { <EditorDialog draft={edit @draft} on.close={close()}/> }
}

view EditorDialog(edit draft: Draft, on.close) {
  fn finish() {
    @draft = Draft(own_night.text)
    on.close()
  }

  fn submit() {
    own_night.open(@draft.text) catch refusal {
      @draft.refuse(refusal)
      if refusal is :bad_line(number, _) { go_to_line(@draft.text, number) }
      return
    }

    finish()
  }

  fn submit_file(contents: Str) {
    @draft.replace(contents)
    submit()
  }

  fn remove() {
    own_night.remove()
    finish()
  }

  <dialog.Dialog class="editor" aria-label="Your own night" on.close={on.close()}>
    <h2>"Replay a night of your own"</h2>
    if own_night.log is not none {
      <p class="muted">"Change this log, or paste or choose another to replace it."</p>
    }
    <div class="sides">
      <div class="entry">
        <div class="row">
          <label id="log-label" for="log">"Paste the scanner's log"</label>
          <FileChooser on.read={submit_file(value)} on.unreadable={@draft.refuse_file()}/>
        </div>
        <Field text={edit @draft.text} mark={@draft.problem?.mark} on.input={@draft.unmark()}/>
        <p id="problem" class="danger" role="alert">{@draft.problem?.message else ""}</p>
      </div>
      <Sample on.use={@draft.replace(sample)} can_use={@draft.text.is_blank()}/>
    </div>
    <footer>
      if own_night.log is not none {
        <button class="remove" on.click={remove()}>"Remove your night"</button>
        if @draft.is_changed() { <button on.click={@draft.undo()}>"Undo changes"</button> }
      }
      <button on.click={on.close()}>"Close"</button>
      <button id="open-log" class="primary" on.click={submit()}>"Open this log"</button>
    </footer>
  </dialog.Dialog>
}

// If the dialog is closed during a read, nothing comes of it, since a view that has gone isn't
// heard.
view FileChooser(on.read: Text, on.unreadable) {
  action read_file(file: File) {
    restart if running

    contents = await Files.read_text(file) else return on.unreadable()

    // A field's line endings are always plain ones.
    on.read(contents.replace("\r\n", "\n").replace("\r", "\n"))
  }

  <uploads.FileButton
    id="choose-file"
    class="small end"
    multiple={false}
    on.files={for file in value { read_file(file) }}
  >
    "Choose a file"
  </uploads.FileButton>
}

// Puts the caret at the end of the field's marked line, and brings that into view.
fn go_to_line(text: Str, line: Int) {
  Window.focus("log")
  Window.place_caret("log", text.lines()[..line].join("\n"))
  Window.scroll_into_view("bad-line")
}

view Field(edit text: Text, mark: code_view.Mark?, on.input) {
  <div class="frame">
    <div class="lines">
      // A CodeField keeps Tab until Escape is pressed, and that would close the dialog.
      <code_view.CodeField
        id="log"
        value={edit @text}
        marks={if mark is some(one) { [one] } else { [] }}
        indent=""
        autofocus
        aria-labelledby="log-label"
        aria-describedby="problem"
        on.input={on.input()}
        on.keydown={
          if event.key == "Tab" {
            event.prevent_default()
            Window.focus(if event.shift { "choose-file" } else { "open-log" })
          }
        }
      />
      if mark is some(one) {
        <span
          id="bad-line"
          style.top="{100.0 * F64(one.line) / F64(@text.split('\n').list().size)}%"
        ></span>
      }
    </div>
  </div>
}

view Sample(can_use: Bool, on.use) {
  <div class="sample">
    <h3 class="eyebrow">"A sample"</h3>
    <pre>{sample}</pre>
    <p>"A scan is a time, a pallet, and picked, left, right or off. Names are optional."</p>
    <p>"If a pallet was moved across to the other lane, its scan is just the new lane."</p>
    <p>"Your log never leaves this browser."</p>
    <button class="small" disabled={not can_use} on.click={on.use()}>"Use the sample"</button>
  </div>
}
