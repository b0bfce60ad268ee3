// The buttons that play the night, and a caption for the latest scan.
import icons { Icon }
import ../replay
import ../words

pub view Controls() {
  <div class="controls">
    <button class="primary play" on.click={replay.toggle_play()}>
      if replay.is_playing {
        <Icon name={icons.pause}/>"Pause"
      } else if replay.is_over {
        <Icon name={icons.play}/>"Replay the night"
      } else {
        <Icon name={icons.play}/>"Play"
      }
    </button>
    <button
      class="icon"
      aria-label="Previous scan"
      data-tip="Previous scan"
      data-tip-keys="←"
      on.click={replay.step_back()}
    >
      <Icon name={icons.skip_back}/>
    </button>
    <button
      class="icon"
      aria-label="Next scan"
      data-tip="Next scan"
      data-tip-keys="→"
      on.click={replay.step_forward()}
    >
      <Icon name={icons.skip_forward}/>
    </button>
    <LatestScan/>
    <div class="segmented" role="group" aria-label="Speed">
      for speed in [1, 2, 4] {
        <button aria-pressed={speed == replay.speed} on.click={replay.set_speed(speed)}>
          "{speed}×"
        </button>
      }
    </div>
  </div>
}

view LatestScan() {
  <p class="latest">
    if replay.step > 0 {
      <time>{replay.night.show_step(replay.step)}</time>
      " {words.describe_scan(replay.night, replay.step)}"
    } else {
      "The trailer is empty, and picking has begun."
    }
  </p>
}
