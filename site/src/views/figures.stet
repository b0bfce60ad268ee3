// The clock and the running counts.
import ../blocking
import ../replay

pub view Figures() {
  live buried = replay.manifest.count(pallet => blocking.is_buried(replay.floor, pallet))

  <dl class="figures">
    <div class="clock">
      <dt class="eyebrow">"Dock clock"</dt><dd>{replay.night.show_time(replay.time)}</dd>
    </div>
    <Count class="harm" label="Pallets buried" count={@buried}/>
    <Count class="cost" label="Extra moves" count={replay.tally.total()}/>
    <Count class="blame-loading" label="From loading mistakes" count={replay.tally.loading}/>
    <Count class="blame-picking" label="From late picking" count={replay.tally.picking}/>
  </dl>
}

view Count(label: Str, count: Int, ...div) {
  <div ...>
    <dt class="eyebrow">{label}</dt>
    // The key starts the animation again whenever the count changes.
    <dd key={count} class="count" class.zero={count == 0}>"{count}"</dd>
  </div>
}
