// A few moments of the night, each of which jumps the replay there.
import icons { Icon }
import ../replay
import ../story { Beat }

pub view Beats(title: Str, beats: [Beat]) {
  <section>
    <h3 class="eyebrow">{title}</h3>
    <ol class="beats">
      for beat in beats {
        <li>
          <button
            class="plain"
            aria-pressed={replay.is_at(beat.step)}
            on.click={replay.seek_step(beat.step)}
          >
            <time>{replay.night.show_step(beat.step)}</time>
            " {beat.text}"
            <Icon name={icons.chevron_right}/>
          </button>
        </li>
      }
    </ol>
  </section>
}
