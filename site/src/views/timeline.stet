// A chart of the extra moves through the night, which is also the slider that scrubs it.
import ../clock
import ../pins
import ../replay
import ../selection

live peak = replay.tallies.map(tally => tally.total()).max() else panic("a night has a first floor")

fn percent(time: Int) -> F64 { F64(time) * 100.0 / F64(replay.night.end()) }

pub view Timeline() {
  <div class="timeline">
    <Pins/>
    <div class="track">
      <Chart/>
      <div class="future" style.left="{percent(replay.time)}%"></div>
      <p class="eyebrow">
        if @peak == 0 { "No extra moves all night" } else { "Extra moves, from 0 to {@peak}" }
      </p>
      <input
        type="range"
        aria-label="Time"
        aria-valuetext={replay.night.show_time(replay.time)}
        min="0"
        max={replay.night.end()}
        value={replay.time}
        on.pointerdown={replay.seek(replay.time)}
        on.input={replay.seek(value)}
      />
    </div>
    <div class="ticks" aria-hidden="true">
      for time in clock.ticks(replay.night.end()) {
        <span style.left="{percent(time)}%">{replay.night.show_time(time)}</span>
      }
    </div>
  </div>
}

// A pin opens the first of its burials.
view Pins() {
  <div class="pins">
    for pin in pins.gather(replay.night, replay.all_burials) {
      first = pin.burials[0]
      <button
        class="plain stop-{first.pallet.stop}"
        style.--at="{percent(pin.time)}%"
        aria-label={pin.label(replay.night)}
        data-tip={pin.label(replay.night)}
        on.click={selection.open_burial(first)}
      >
        {first.pallet.name()}
        if pin.burials.size > 1 { <span class="others">" +{pin.burials.size - 1}"</span> }
      </button>
    }
  </div>
}

// One unit across is a second, and one unit up is a move.
view Chart() {
  <svg
    viewBox="0 0 {replay.night.end()} {max(@peak, 1)}"
    preserveAspectRatio="none"
    aria-hidden="true"
  >
    for step in 1..=replay.night.last_step() {
      (tally, time) = (replay.tallies[step], replay.night.time_of(step))
      width = (replay.night.next_scan(step)?.time else replay.night.end()) - time
      <rect
        class="blame-loading"
        x={time}
        y={@peak - tally.loading}
        width={width}
        height={tally.loading}
      />
      <rect
        class="blame-picking"
        x={time}
        y={@peak - tally.total()}
        width={width}
        height={tally.picking}
      />
    }
  </svg>
}
