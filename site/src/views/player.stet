// The controls that play the months forward.
import icons { Icon }
import ../garden
import ../playback
import ./words

pub view Player() {
  live heard = playback.snapshots.count(it => it.status == :heard)
  live switched_on = playback.snapshots.count(it => it.status != :off)
  live arriving = garden.forecast.arriving(garden.tree, playback.day)
  live retries = playback.snapshots.sum(it => it.traffic.retries)

  <div class="player">
    <button class="primary" on.click={playback.toggle()}>
      <Icon name={if playback.is_playing { icons.pause } else { icons.play }}/>
      if playback.is_playing { "Pause" } else { "Play" }
    </button>
    <dl>
      <div class="when">
        <dt>
          if playback.day == 0 { "Today" } else { "In {words.days(playback.day)}" }
        </dt>
        <dd>{words.date(playback.day)}</dd>
      </div>
      <div><dt>"Sensors heard"</dt><dd>"{@heard} of {@switched_on}"</dd></div>
      <div><dt>"Readings a day"</dt><dd>{words.messages(@arriving)}</dd></div>
      <div><dt>"Retries a day"</dt><dd>{words.messages(@retries)}</dd></div>
    </dl>
    <input
      type="range"
      aria-label="Days from today"
      aria-valuetext={words.date(playback.day)}
      min="0"
      max={playback.last_day}
      value={playback.day}
      on.input={playback.go_to(value)}
    />
  </div>
}
