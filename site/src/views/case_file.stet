// One burial: whose fault it was, and the evidence.
import icons { Icon }
import ../burials { Burial }
import ../clock
import ../replay
import ../story
import ./beats { Beats }
import ./tags { BlameTag, PalletHeading, PalletTag }

const lead_in = 3 * clock.minute

pub view CaseFile(burial: Burial) {
  live stop_name = replay.log.names.of_stop(burial.pallet.stop)
  live loaded_at = replay.night.time_of(burial.loaded_step)
  live blame = burial.first.cause.blame()

  <PalletHeading
    pallet={burial.pallet}
    title="Buried at {replay.night.show_step(burial.first.step)} by {burial.first.blocker.name()}"
    detail="For {@stop_name} · {story.outcome(replay.night, burial)}"
  />
  <div class="verdict blame-{@blame.name}" role="status">
    <h3><BlameTag blame={@blame}/></h3>
    <p><strong>{story.headline(burial.first.cause)}</strong></p>
    <p>{story.explanation(replay.night, burial, burial.first)}</p>
  </div>
  <DockThen burial={burial}/>
  <Beats title="How it happened" beats={story.beats(replay.night, burial)}/>
  <button on.click={replay.play_to_step(@loaded_at - lead_in, burial.first.step)}>
    <Icon name={icons.rotate_ccw}/>"Watch it happen"
  </button>
  <LaterBlockers burial={burial}/>
}

view DockThen(burial: Burial) {
  live floor = replay.night.floors[burial.loaded_step]
  live waiting = replay.manifest.filter(pallet => @floor.is_on_dock(pallet))

  <section>
    <h3 class="eyebrow">"Left on the dock when {burial.pallet.name()} went in"</h3>
    if @waiting.is_empty() {
      <p class="bare">"Nothing else was waiting."</p>
    } else {
      <ul class="waiting">
        for pallet in @waiting key pallet.name() {
          is_better = burial.first.cause.prefers(pallet)
          <li class.better={is_better}>
            <PalletTag pallet={pallet}/>
            if is_better { <small>"Better"</small> }
          </li>
        }
      </ul>
    }
    for reason in story.why_no_better(replay.night, burial, @waiting) {
      <small class="muted">{reason}</small>
    }
  </section>
}

view LaterBlockers(burial: Burial) {
  live blockages = burial.later_blockages(replay.night)

  if not @blockages.is_empty() {
    <section>
      <h3 class="eyebrow">"Later blockers"</h3>
      <ol class="later">
        for blockage in @blockages {
          <li>
            <PalletTag pallet={blockage.blocker}/>
            <strong>"{replay.night.show_step(blockage.step)} by {blockage.blocker.name()}"</strong>
            <small><BlameTag blame={blockage.cause.blame()}/></small>
            <p>{story.explanation(replay.night, burial, blockage)}</p>
          </li>
        }
      </ol>
    </section>
  }
}
