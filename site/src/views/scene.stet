// The trailer, the dock and the picking area, seen from above.
import ../blocking
import ../floor { Place }
import ../pallets { Pallet }
import ../plan
import ../replay
import ../words
import ./backdrop { Trailer, Warehouse }

pub view Scene() {
  <div class="scene">
    <svg
      viewBox="0 0 {plan.width} {plan.height}"
      role="group"
      aria-label="The trailer and dock from above"
    >
      <Warehouse/>
      <Trailer/>
      for pallet, place in replay.floor.places key pallet.name() {
        <PalletTop pallet={pallet} place={place}/>
      }
    </svg>
  </div>
}

view PalletTop(pallet: Pallet, place: Place) {
  live is_buried = blocking.is_buried(replay.floor, pallet)
  live is_blocking = not blocking.buried_by(replay.floor, pallet).is_empty()
  live pose = plan.pose(replay.manifest, pallet, place)
  live description = words.describe_pallet(replay.floor, pallet)

  <g
    class="pallet stop-{pallet.stop}"
    class.unpicked={place == :picking}
    class.buried={@is_buried}
    class.blocking={@is_blocking}
    transform="translate({@pose.x} {@pose.y}) scale({@pose.scale})"
    data-pallet={pallet.name()}
    aria-label={@description}
  >
    <rect class="load" x="-29" y="-29" width="58" height="58" rx="6"/>
    <path class="boards" d="M-27 -17 H27 M-27 -6 H27 M-27 6 H27 M-27 17 H27"/>
    if @is_buried {
      <rect class="alarm" x="-32" y="-32" width="64" height="64" rx="9"/>
    }
    if @is_blocking {
      <path class="barrier" d="M-24 -29 V29"/>
      <path class="stripes" d="M-24 -29 V29"/>
    }
    <text x="2" y="10" text-anchor="middle">"{pallet.stop}"<tspan>"{pallet.letter}"</tspan></text>
  </g>
}
