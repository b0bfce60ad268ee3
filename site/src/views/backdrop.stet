// The parts of the view from above that never move.
import ../floor { Lane, Spot }
import ../plan
import ../replay

pub view Warehouse() {
  live count = replay.floor.headcount()

  <g>
    <path class="slab" d="M1004 0 H1120 V440 H0 V238 H1004 Z"/>
    <path class="wall" d="M1004 0 V40 M1004 204 V238 H0"/>
    <path class="aisle" d="M20 272 H1030 Q1062 272 1062 240 V30"/>
    <rect class="racks" x="0" y="369" width={plan.width} height="71"/>
    <Zone label="On the dock" count={@count.dock} y={plan.dock_y}/>
    <Zone label="In picking" count={@count.picking} y={plan.picking_y}/>
    for pallet in replay.manifest key pallet.name() {
      at = plan.pose(replay.manifest, pallet, :dock)
      <rect class="bay" x={at.x - 17.0} y={at.y - 17.0} width="34" height="34" rx="4"/>
    }
  </g>
}

view Zone(label: Str, count: Int, y: F64) {
  <text class="caption" x="16" y={y - 8.0}>{label}</text>
  <text class="headcount" x="16" y={y + 16.0}>"{count}"</text>
}

pub view Trailer() {
  <g>
    <Tractor/>
    <path class="tires" d="M800 38 h44 m12 0 h44 M800 206 h44 m12 0 h44"/>
    <rect class="deck" x="142" y="42" width="856" height="160"/>
    <rect class="dock-plate" x="994" y="48" width="26" height="148" rx="2"/>
    <path class="sides" d="M998 42 H142 V202 H998"/>
    for lane in Lane.all {
      for row in 0..floor.lane_length {
        at = plan.in_trailer(Spot { lane, row })
        <rect class="bay" x={at.x - 29.0} y={at.y - 29.0} width="58" height="58" rx="6"/>
      }
    }
    <text class="caption" x="142" y="24">"Nose"</text>
    <text class="caption aboard" x="570" y="24" text-anchor="middle">
      if replay.log.names.trailer is some(name) { "Trailer {name} · " }
      "{replay.floor.headcount().aboard} of {replay.manifest.size} aboard"
    </text>
    <text class="caption" x="994" y="24" text-anchor="end">"Doors"</text>
    <Legend/>
  </g>
}

view Tractor() {
  <g>
    <path class="tires" d="M34 70 h30 M34 174 h30"/>
    <rect class="hitch" x="120" y="98" width="24" height="48"/>
    <path class="cab" d="M36 76 L72 70 V174 L36 168 Q18 164 18 146 V98 Q18 80 36 76 Z"/>
    <rect class="cab" x="68" y="58" width="62" height="128" rx="12"/>
    <path class="windshield" d="M78 68 L92 74 V170 L78 176 Q70 122 78 68 Z"/>
    <path class="trim" d="M30 106 H62 M30 138 H62 M82 58 V46 M82 186 V198"/>
  </g>
}

view Legend() {
  <g transform="translate(142 226)">
    <rect class="key-buried" x="1" y="-11" width="13" height="13" rx="3"/>
    <text class="caption" x="22">"Buried"</text>
    <path class="key-blocking" d="M92 -12 v15"/>
    <text class="caption" x="103">"Blocking an earlier stop"</text>
    <text class="caption" x="852" text-anchor="end">
      "Each number is a stop, and stop 1 comes off first."
    </text>
  </g>
}
