import icons { Icon }
import widgets/tooltips { Tooltips }
import ./keys
import ./replay
import ./selection
import ./shifts { Shift }
import ./views/controls { Controls }
import ./views/figures { Figures }
import ./views/help { Help }
import ./views/route { Route }
import ./views/scene { Scene }
import ./views/sidebar { Sidebar }
import ./views/timeline { Timeline }

view Page() {
  <main on.keydown={keys.press(event)}>
    <header>
      <h1><Icon name={icons.forklift}/>"Trailer Loading Replay"</h1>
      <ShiftPicker/>
      <Help/>
    </header>
    <section class="panel stage" aria-label="Replay">
      <Figures/>
      <Scene/>
      <div class="transport">
        <Controls/>
        <Timeline/>
      </div>
    </section>
    <Sidebar/>
    <Route/>
    <Tooltips/>
  </main>
}

view ShiftPicker() {
  fn choose(shift: Shift) {
    if shift == replay.shift { return }
    selection.clear()
    replay.choose_shift(shift)
  }

  <div class="segmented" role="group" aria-label="Night">
    for shift in Shift.all {
      <button aria-pressed={shift == replay.shift} on.click={choose(shift)}>{shift.title}</button>
    }
  </div>
}
