// The scene's words and counts. They lie over the drawing, so they stay upright when it's turned.
import ../replay

pub view Captions() {
  live count = replay.floor.headcount()

  <div class="captions">
    <p class="dock">"On the dock " <b class="headcount">"{@count.dock}"</b></p>
    <p class="picking">"In picking " <b class="headcount">"{@count.picking}"</b></p>
    <p class="nose">"Nose"</p>
    <div class="about">
      <p class="aboard">
        if replay.log.names.trailer is some(name) { "Trailer {name} · " }
        <span>"{@count.aboard} of {replay.manifest.size} aboard"</span>
      </p>
      <ul class="legend">
        <li class="key-buried">"Buried"</li>
        <li class="key-blocking">"Blocking an earlier stop"</li>
        <li>"Each number is a stop, and stop 1 comes off first."</li>
      </ul>
    </div>
    <p class="doors">"Doors"</p>
  </div>
}
