// The moves that would postpone the first silence.
import widgets/toasts
import ../garden
import ../rules/moves { Suggestion, suggest_moves }
import ../selection
import ./words

const shortlist_size = 3

pub view Suggestions() {
  var shows_all = false
  live suggestions = suggest_moves(garden.network)
  live shown = if @shows_all { @suggestions.size } else { min(@suggestions.size, shortlist_size) }
  live current = garden.first_silent_day else 0

  <section class="panel" aria-labelledby="moves-title" tabindex="-1">
    <h2 id="moves-title">"Moves that buy time"</h2>
    if @suggestions.is_empty() { <p class="no-moves muted">{why_none()}</p> }
    <ol>
      for it in @suggestions[..@shown] key "{it.sensor}-{it.relay}" {
        <Move suggestion={it} current={@current}/>
      }
    </ol>
    if @suggestions.size > shortlist_size {
      <button class="link" on.click={@shows_all = not @shows_all}>
        if @shows_all { "Show fewer" } else { "Show all {@suggestions.size}" }
      </button>
    }
  </section>
}

view Move(suggestion: Suggestion, current: Int) {
  (sensor, relay) = (garden.network.name(suggestion.sensor), garden.network.name(suggestion.relay))
  quality = garden.network.working_quality(suggestion.sensor, suggestion.relay) else return

  <li
    class="move"
    on.pointerenter={selection.set_preview(suggestion)}
    on.pointerleave={selection.set_preview(none)}
    on.focusin={selection.set_preview(suggestion)}
    on.focusout={selection.set_preview(none)}
  >
    <strong>"+{words.days(suggestion.day - current)}"</strong>
    <div>
      <p><b>{sensor}</b> " under " <b>{relay}</b></p>
      <p class="hint">
        "{quality}% link · " <span>"first silence {words.date(suggestion.day)}"</span>
      </p>
    </div>
    <button class="small" aria-label="Move {sensor} under {relay}" on.click={accept(suggestion)}>
      "Move"
    </button>
  </li>
}

// The day may have turned since the move was shown, so it's judged again.
fn accept(shown: Suggestion) {
  if not garden.catch_up() { return }
  suggestion = suggest_moves(garden.network)
      .first_where(it => it.sensor == shown.sensor and it.relay == shown.relay) else {
    toasts.show("That move no longer helps.", kind: :warning)
    return
  }

  if not garden.change(it => it = suggestion.applied_to(it)) { return }
  selection.select(suggestion.sensor)
  toasts.show("Moved. The first silence is now on {words.date(suggestion.day)}.", kind: :success)
}

fn why_none() -> Text {
  if garden.losses.is_empty() { return "No sensor is on, so there's no silence to postpone." }
  is_tie = garden.first_losses.size > 1
  reason = if is_tie {
    "Several sensors fail on the same day, and no single move saves them all."
  } else {
    "No single move over a working link postpones the first silence."
  }

  if not garden.tree.behind_relays_off().is_empty() {
    "{reason} Switch on the relay that's off, or give the sensors behind it another relay."
  } else if is_tie {
    reason
  } else {
    "{reason} Try another link, a fresh or larger battery, or fewer readings."
  }
}
