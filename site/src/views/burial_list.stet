// Burials to choose from. Those that the replay hasn't reached yet are faded.
import ../burials { Burial }
import ../replay
import ../selection
import ../story
import ./tags { BlameTag, PalletTag }

pub view BurialList(listed: [Burial]) {
  <ul class="burials">
    for burial in listed key "{burial.pallet.name()} {burial.first.step}" {
      <li class={burial.status(replay.step).name}>
        <button
          class="plain"
          data-burial={burial.pallet.name()}
          on.click={selection.open_burial(burial)}
        >
          <PalletTag pallet={burial.pallet}/>
          <span class="what">
            <strong>
              "{replay.night.show_step(burial.first.step)} by {burial.first.blocker.name()}"
            </strong>
            <small>{story.outcome(replay.night, burial)}</small>
          </span>
          <small><BlameTag blame={burial.first.cause.blame()}/></small>
        </button>
      </li>
    }
  </ul>
}
