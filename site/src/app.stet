import icons { Icon }
import widgets/toasts { ToastList }
import widgets/tooltips { Tooltips }
import ./keys
import ./own_night
import ./replay
import ./selection
import ./shifts { Shift }
import ./views/controls { Controls }
import ./views/figures { Figures }
import ./views/help { Help }
import ./views/log_editor { LogEditor }
import ./views/route { Route }
import ./views/scene { Scene }
import ./views/sidebar { Sidebar }
import ./views/timeline { Timeline }

// Choosing a night always goes through the function that clears the selection.
claim never uses replay.choose_night except [selection.open_night]

view Page() {
  <main on.keydown={keys.press(event)}>
    <header>
      <h1><Icon name={icons.forklift}/>"Trailer Loading Replay"</h1>
      <ShiftPicker/>
      <LogEditor/>
      <Help/>
    </header>
    <section class="panel stage" aria-label="Replay">
      <Figures/>
      <Scene/>
      <div class="transport">
        <Controls/>
        <Timeline/>
      </div>
    </section>
    <Sidebar/>
    <Route/>
    // A tooltip reads its text only once, so it starts over with each scan.
    <Tooltips key={replay.step}/>
    <ToastList/>
  </main>
}

view ShiftPicker() {
  <div class="segmented" role="group" aria-label="Night">
    for shift in Shift.all {
      <button
        aria-pressed={replay.source == :made_up(shift)}
        on.click={selection.switch_night(:made_up(shift))}
      >
        {shift.title}
      </button>
    }
    if own_night.log is some(log) {
      <button
        aria-pressed={replay.source is :hers(_)}
        on.click={selection.switch_night(:hers(log))}
      >
        "Your night"
      </button>
    }
  </div>
}
