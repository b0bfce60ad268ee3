// The parts of the view from above that never move.
import ../floor { Lane, Spot }
import ../plan
import ../replay

pub view Warehouse() {
  <g>
    <path class="slab" d="M1004 0 H1120 V440 H0 V238 H1004 Z"/>
    <path class="wall" d="M1004 0 V40 M1004 204 V238 H0"/>
    <path class="aisle" d="M20 272 H1030 Q1062 272 1062 240 V30"/>
    <rect class="racks" x="0" y="369" width={plan.width} height="71"/>
    for pallet in replay.manifest key pallet.name() {
      at = plan.pose(replay.manifest, pallet, :dock)
      <rect class="bay" x={at.x - 17.0} y={at.y - 17.0} width="34" height="34" rx="4"/>
    }
  </g>
}

pub view Trailer() {
  <g>
    <Tractor/>
    <path class="tires" d="M800 38 h44 m12 0 h44 M800 206 h44 m12 0 h44"/>
    <rect class="deck" x="142" y="42" width="856" height="160"/>
    <rect class="dock-plate" x="994" y="48" width="26" height="148" rx="2"/>
    <path class="sides" d="M998 42 H142 V202 H998"/>
    for lane in Lane.all {
      for row in 0..floor.lane_length {
        at = plan.in_trailer(Spot { lane, row })
        <rect class="bay" x={at.x - 29.0} y={at.y - 29.0} width="58" height="58" rx="6"/>
      }
    }
  </g>
}

view Tractor() {
  <g>
    <path class="tires" d="M34 70 h30 M34 174 h30"/>
    <rect class="hitch" x="120" y="98" width="24" height="48"/>
    <path class="cab" d="M36 76 L72 70 V174 L36 168 Q18 164 18 146 V98 Q18 80 36 76 Z"/>
    <rect class="cab" x="68" y="58" width="62" height="128" rx="12"/>
    <path class="windshield" d="M78 68 L92 74 V170 L78 176 Q70 122 78 68 Z"/>
    <path class="trim" d="M30 106 H62 M30 138 H62 M82 58 V46 M82 186 V198"/>
  </g>
}
