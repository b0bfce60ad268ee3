// Where the supervisor pastes, chooses, corrects or removes her own log.
import icons { Icon }
import uploads
import extra/code_view
import widgets/dialog
import ../own_night

const sample: Str = embed "../logs/sample.txt"

pub view LogEditor() {
  var is_open = false
  var text = own_night.text
  var last_seen = own_night.text
  var problem = ""
  var mark: code_view.Mark? = none
  live label = if own_night.log is none { "Open a log" } else { "Edit your log" }

  fn forget_problem() {
    @problem = ""
    @mark = none
  }

  fn start_from(text: Str) {
    @text = text
    forget_problem()
  }

  // Text that she hasn't changed follows her night, whether or not the dialog is open.
  task follow_her_night {
    restart on own_night.text

    if @text == @last_seen { start_from(own_night.text) }
    @last_seen = own_night.text
  }

  // Text that she has changed, and hasn't had accepted, is kept while the dialog is closed.
  fn close() {
    read_file.stop()
    if @text == own_night.text or @text.is_blank() { start_from(own_night.text) }
    @is_open = false
  }

  fn point_at(line: Int) {
    lines = @text.lines()[..line]
    @mark = code_view.Mark { line, start: 0, end: lines[line - 1].size }
    Window.focus("log")
    Window.place_caret("log", lines.join("\n"))
    Window.scroll_into_view("bad-line")
  }

  fn submit() {
    own_night.open(@text) catch refusal {
      @problem = refusal.message()
      if refusal is :bad_line(number, _) { point_at(number) }
      return
    }

    close()
  }

  fn remove() {
    own_night.remove()
    start_from("")
    close()
  }

  action read_file(file: File) {
    restart if running

    if await Files.read_text(file) is some(contents) {
      // A field's line endings are always plain ones.
      start_from(contents.replace("\r\n", "\n").replace("\r", "\n"))
      submit()
    } else {
      forget_problem()
      @problem = "That file couldn't be read as plain text. Open it, and paste its lines here."
    }
  }

  <button class="opener" on.click={@is_open = true}><Icon name={icons.file_text}/>{@label}</button>
  if @is_open {
    <dialog.Dialog class="editor" aria-label="Your own night" on.close={close()}>
      <h2>"Replay a night of your own"</h2>
      if own_night.log is not none {
        <p class="muted">"Change this log, or paste or choose another to replace it."</p>
      }
      <div class="sides">
        <div class="entry">
          <div class="row">
            <label id="log-label" for="log">"Paste the scanner's log"</label>
            <uploads.FileButton
              id="choose-file"
              class="small end"
              multiple={false}
              on.files={for file in value { read_file(file) }}
            >
              "Choose a file"
            </uploads.FileButton>
          </div>
          <Field text={edit @text} mark={@mark} on.input={@mark = none}/>
          <p id="problem" class="danger" role="alert">{@problem}</p>
        </div>
        <Sample on.use={start_from(sample)} can_use={@text.is_blank()}/>
      </div>
      <footer>
        if own_night.log is not none {
          <button class="remove" on.click={remove()}>"Remove your night"</button>
          if @text != own_night.text {
            <button on.click={start_from(own_night.text)}>"Undo changes"</button>
          }
        }
        <button on.click={close()}>"Close"</button>
        <button id="open-log" class="primary" on.click={submit()}>"Open this log"</button>
      </footer>
    </dialog.Dialog>
  }
}

view Field(edit text: Text, mark: code_view.Mark?, on.input) {
  <div class="frame">
    <div class="lines">
      // A CodeField keeps Tab until Escape is pressed, and that would close the dialog.
      <code_view.CodeField
        id="log"
        value={edit @text}
        marks={if mark is some(one) { [one] } else { [] }}
        indent=""
        autofocus
        aria-labelledby="log-label"
        aria-describedby="problem"
        on.input={on.input()}
        on.keydown={
          if event.key == "Tab" {
            event.prevent_default()
            Window.focus(if event.shift { "choose-file" } else { "open-log" })
          }
        }
      />
      if mark is some(one) {
        <span
          id="bad-line"
          style.top="{100.0 * F64(one.line) / F64(@text.split('\n').list().size)}%"
        ></span>
      }
    </div>
  </div>
}

view Sample(can_use: Bool, on.use) {
  <div class="sample">
    <h3 class="eyebrow">"A sample"</h3>
    <pre>{sample}</pre>
    <p>"A scan is a time, a pallet, and picked, left, right or off. Names are optional."</p>
    <p>"If a pallet was moved across to the other lane, its scan is just the new lane."</p>
    <p>"Your log never leaves this browser."</p>
    <button class="small" disabled={not can_use} on.click={on.use()}>"Use the sample"</button>
  </div>
}
