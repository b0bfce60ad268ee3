// A few moments of the night, each of which jumps the replay there.
import icons { Icon }
import ../replay
import ../story { Beat }

pub view Beats(title: Str, beats: [Beat]) {
  <section>
    <h3 class="eyebrow">{title}</h3>
    <ol class="beats">
      for beat in beats {
        <li>
          <button
            class="plain"
            aria-pressed={beat.time == replay.time}
            on.click={replay.seek(beat.time)}
          >
            <time>{replay.night.show_time(beat.time)}</time>" {beat.text}"<Icon name={icons.chevron_right}/>
          </button>
        </li>
      }
    </ol>
  </section>
}
