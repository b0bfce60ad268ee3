// The driver's stops, and what the load so far would cost him at each.
import ../blocking
import ../pallets { Stop }
import ../replay
import ../selection
import ../words

pub view Route() {
  <section class="panel route" aria-label="The driver's route">
    <header>
      <h2 class="eyebrow">"The driver's route"</h2>
      <p role="status">
        if selection.subject is :stop(stop) {
          {words.describe_stop(replay.floor, stop, replay.log.names.of_stop(stop))}
        } else {
          "Select a stop to see what's in the way there."
        }
      </p>
    </header>
    for stop in pallets.route(replay.manifest) { <StopCard stop={stop}/> }
  </section>
}

view StopCard(stop: Stop) {
  live moves = blocking.in_the_way(replay.floor, stop).size

  <button
    class="plain stop-{stop}"
    aria-pressed={selection.subject == :stop(stop)}
    on.click={selection.toggle_stop(stop)}
  >
    <b>"{stop}"</b>
    <strong>{replay.log.names.of_stop(stop)}</strong>
    <small class.costly={@moves > 0}>
      if @moves == 0 { "Clear" } else { {@moves.with_noun("extra move", "extra moves")} }
    </small>
  </button>
}
