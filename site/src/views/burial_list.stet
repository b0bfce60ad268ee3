// Every burial of the night. Those that the replay hasn't reached yet are faded.
import ../clock
import ../replay
import ../selection
import ../story
import ./tags { BlameTag, PalletTag }

pub view BurialList() {
  if replay.all_burials.is_empty() {
    <p class="empty">"Nothing was buried. Every pallet went in ahead of the earlier stops."</p>
  } else {
    <p class="hint">
      "Select a buried pallet, here or in the trailer, to jump to the moment that it happened."
    </p>
  }
  <ul class="burials">
    for burial in replay.all_burials key "{burial.pallet.name()} {burial.buried_at}" {
      <li class={burial.status(replay.time).name}>
        <button
          class="plain"
          data-burial={burial.pallet.name()}
          on.click={selection.open_burial(burial)}
        >
          <PalletTag pallet={burial.pallet}/>
          <span class="what">
            <strong>"{clock.show(burial.buried_at)} by {burial.blocker.name()}"</strong>
            <small>{story.outcome(replay.night, burial)}</small>
          </span>
          <small><BlameTag blame={burial.cause.blame()}/></small>
        </button>
      </li>
    }
  </ul>
}
