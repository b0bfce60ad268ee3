// One pallet's night: where it is now, the burials that it had a part in, and its scans.
import ../pallets { Pallet }
import ../replay
import ../story
import ../words
import ./beats { Beats }
import ./burial_list { BurialList }
import ./tags { PalletHeading }

pub view PalletFile(pallet: Pallet) {
  live stop_name = replay.log.names.stops.get(pallet.stop)
  live involved = replay.all_burials.filter(burial => burial.involves(replay.night, pallet))

  <PalletHeading
    pallet={pallet}
    title="Pallet {pallet.name()}"
    detail="For stop {pallet.stop}{if @stop_name is some(name) { ", {name}" } else { "" }}"
  />
  <div role="status">{words.describe_pallet(replay.floor, pallet)}</div>
  <Beats title="Its scans" beats={story.journey(replay.night, pallet)}/>
  if not @involved.is_empty() {
    <section>
      <h3 class="eyebrow">"Burials that it had a part in"</h3>
      <BurialList listed={@involved}/>
    </section>
  }
}
