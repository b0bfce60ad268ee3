// The page's rules in plain words, and its keys.
import icons { Icon }
import widgets/dialog
import widgets/shortcuts
import ../keys

pub view Help() {
  var is_open = false

  <button class="ghost" aria-label="How it works" on.click={@is_open = true}>
    <Icon name={icons.info}/><span class="words">"How it works"</span>
  </button>
  if @is_open {
    <dialog.Dialog aria-label="The rules" on.close={@is_open = false}>
      <h2>"How it works"</h2>
      <Rules/>
      <shortcuts.Sheet commands={keys.commands}/>
      <footer><button on.click={@is_open = false}>"Close"</button></footer>
    </dialog.Dialog>
  }
}

view Rules() {
  <p>
    <strong>"Blocking. "</strong>
    "A pallet's number is its stop, and stop 1 comes off first. A pallet blocks any that's deeper "
    "in the same lane and is for an earlier stop."
  </p>
  <p>
    <strong>"Extra moves. "</strong>
    "At each stop, the driver pulls off every pallet that's in the way, and puts it back where it "
    "was. Each of those is one extra move."
  </p>
  <p>
    <strong>"Loading mistake. "</strong>
    "When the buried pallet went in, the blocker had already been picked, or freight for as late "
    "a stop was on the dock and would have blocked nothing more in that spot. Or else the blocker "
    "had a lane where it would have blocked nothing, and that lane still had room when it went in. "
    "A pallet that's never loaded anywhere in the log is never a better choice. "
    "A pallet that's moved across to the other lane counts as going in again."
  </p>
  <p>
    <strong>"Late picking. "</strong>
    "None of that was so. The loader isn't expected to wait, to unload or to keep a lane free."
  </p>
}
