import icons { Icon }
import ./views/figures { Figures }
import ./views/scene { Scene }

view Page() {
  <main>
    <header>
      <h1><Icon name={icons.forklift}/>"Trailer Loading Replay"</h1>
    </header>
    <section class="panel stage" aria-label="Replay">
      <Figures/>
      <Scene/>
    </section>
  </main>
}
