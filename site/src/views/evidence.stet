// Points out in the scene what the loader could have done instead, or what he was missing.
import ../burials { Burial }
import ../motion
import ../plan { Pose }
import ../replay

pub view Evidence(burial: Burial) {
  live is_deciding =
    burial.loaded_step <= replay.step < burial.first.step or replay.is_at(burial.first.step)
  live still_waiting =
    replay.manifest.filter(one => burial.first.cause.prefers(one) and replay.floor.is_on_dock(one))
  live is_unpicked = replay.floor.places.get(burial.first.blocker) == :picking

  <g class="evidence {burial.first.cause.blame().name}">
    match burial.first.cause {
      :passed_over(_) if @is_deciding => {
        // One label does for them all. In the front of a zigzag, it covers none of the others.
        labeled = @still_waiting.reversed().min_by(one => plan.pose(replay.manifest, one, :dock).y)
        for pallet in @still_waiting key pallet.name() {
          label = if labeled == pallet { some(("Already", "waiting")) } else { none }
          <Ring
            at={motion.pallet_pose(replay.night, replay.step, replay.time, pallet)}
            label={label}
          />
        }
      }
      :wrong_lane(clear) if replay.is_at(burial.first.step) => {
        at = plan.in_trailer(clear)
        <Ring at={at}/>
        <text class="clear" x={at.x} y={at.y} text-anchor="middle">"Clear"</text>
      }
      :late_pick(_) if @is_deciding and @is_unpicked => {
        <Ring
          at={motion.pallet_pose(replay.night, replay.step, replay.time, burial.first.blocker)}
          label={("Not", "picked yet")}
        />
      }
      else => {}
    }
  </g>
}

// A label is in two parts, since it takes two lines on a phone.
view Ring(at: Pose, label: (Str, Str)? = none) {
  live reach = 33.0 * at.scale

  <g transform="translate({at.x} {at.y})">
    <rect class="ring" x={-@reach} y={-@reach} width={2.0 * @reach} height={2.0 * @reach} rx="7"/>
    if label is some((start, end)) {
      // The label slides along so as not to run off the end of the dock.
      slide = min(0.0, F64(plan.width) - 70.0 - at.x)
      <g transform="translate(0 {-@reach - 4.0})">
        <path d="M0 0 l-6 -7 h12 Z"/>
        <g class="along" transform="translate({slide} 0)">
          <rect x="-68" y="-30" width="136" height="24" rx="12"/>
          <text y="-13.5" text-anchor="middle">"{start} {end}"</text>
        </g>
        <g class="across" transform="translate(0 -55) rotate(-90)">
          <rect x="-52" y="-29" width="104" height="58" rx="12"/>
          <text y="-5" text-anchor="middle">{start}</text>
          <text y="19" text-anchor="middle">{end}</text>
        </g>
      </g>
    }
  </g>
}
