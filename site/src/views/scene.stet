// The trailer, the dock and the picking area, seen from above.
import ../blocking
import ../floor { Place }
import ../motion
import ../pallets { Pallet }
import ../plan
import ../replay
import ../selection
import ../words
import ./backdrop { Trailer, Warehouse }
import ./captions { Captions }
import ./evidence { Evidence }

pub view Scene() {
  <div class="scene">
    <svg
      viewBox="0 0 {plan.width} {plan.height}"
      role="group"
      aria-label="The trailer and dock from above"
    >
      <Warehouse/>
      <Trailer/>
      <Forklift/>
      for pallet, place in replay.floor.places key pallet.name() {
        <PalletTop pallet={pallet} place={place}/>
      }
      if selection.subject is :burial(burial) { <Evidence burial={burial}/> }
    </svg>
    <Captions/>
  </div>
}

// It's drawn facing right, with the middle of its forks at the origin.
view Forklift() {
  live pose = motion.forklift_pose(replay.night, replay.step, replay.time)

  <g
    class="forklift"
    transform="translate({@pose.x} {@pose.y}) scale({@pose.scale}) rotate({@pose.heading})"
  >
    <path class="forks" d="M-34 -13 H20 M-34 13 H20 M-35 -24 V24"/>
    <path class="wheels" d="M-54 -24 h12 M-54 24 h12 M-88 -22 h10 M-88 22 h10"/>
    <rect class="truck" x="-98" y="-21" width="60" height="42" rx="10"/>
    <rect class="cage" x="-79" y="-17" width="35" height="34" rx="4"/>
    <circle class="helmet" cx="-63" r="7"/>
  </g>
}

view PalletTop(pallet: Pallet, place: Place) {
  live is_buried = blocking.is_buried(replay.floor, pallet)
  live is_blocking = not blocking.buried_by(replay.floor, pallet).is_empty()
  live pose = motion.pallet_pose(replay.night, replay.step, replay.time, pallet)
  live is_beside_the_point = selection.subject is :stop(stop)
    and pallet.stop != stop
    and not blocking.in_the_way(replay.floor, stop).has(pallet)
  live description = words.describe_pallet(replay.floor, pallet)

  <g
    class="pallet stop-{pallet.stop}"
    class.unpicked={place == :picking}
    class.in-bay={place is not :aboard(_)}
    class.faded={@is_beside_the_point}
    class.buried={@is_buried}
    class.blocking={@is_blocking}
    transform="translate({@pose.x} {@pose.y}) scale({@pose.scale})"
    id="pallet-{pallet.name()}"
    data-pallet={pallet.name()}
    role="button"
    tabindex="0"
    aria-label={@description}
    data-tip={@description}
    on.click={selection.open_pallet(pallet)}
    on.keydown.enter={selection.open_pallet(pallet)}
    on.keydown.space.prevent={selection.open_pallet(pallet)}
  >
    <rect class="load" x="-29" y="-29" width="58" height="58" rx="6"/>
    <path class="boards" d="M-27 -17 H27 M-27 -6 H27 M-27 6 H27 M-27 17 H27"/>
    if @is_buried {
      <rect class="alarm" x="-32" y="-32" width="64" height="64" rx="9"/>
    }
    if @is_blocking {
      <path class="barrier" d="M-24 -29 V29"/>
      <path class="stripes" d="M-24 -29 V29"/>
    }
    if selection.pallet == pallet {
      <path class="pointer" d="M-9 -38 h18 l-9 12 Z M-9 38 h18 l-9 -12 Z"/>
    }
    <text x="2" y="10" text-anchor="middle">"{pallet.stop}"<tspan>"{pallet.letter}"</tspan></text>
  </g>
}
