// The answer that she came for: who goes first, and which readings go with it.
import ../garden
import ../rules/losses { cut_off_by }
import ../rules/sensor { Sensor }
import ./words

pub view Verdict() {
  <section
    class="verdict"
    class.urgent={garden.first_silent_day == 0}
    aria-label="First silence"
    aria-live="polite"
  >
    if garden.first_silent_day is some(day) {
      <FirstSilence day={day}/>
    } else {
      <h2>"Every sensor is switched off"</h2>
    }
  </section>
}

view FirstSilence(day: Int) {
  culprits = garden.first_losses.map(it => it.culprit)
  cut_off = cut_off_by(garden.tree, garden.first_losses)
  total = garden.network.sensors.sum(it => it.rate())
  lost = total - garden.forecast.arriving(garden.tree, day)

  <p class="countdown">
    if day == 0 {
      <strong>"Now"</strong>
    } else {
      <strong>{day.with_commas()}</strong>
      if day == 1 { " day to go" } else { " days to go" }
    }
  </p>
  <div>
    <h2>{headline(culprits, day)}</h2>
    <p class="loss">
      if day == 0 {
        {garden.first_losses.map(it => words.fault_sentence(it) + " ").join("")}
      }
      if not cut_off.is_empty() {
        "Readings from " <b>{words.names(cut_off)}</b> " vanish too. "
      }
      "The house loses {words.messages(lost)} of its {words.messages(total)} readings a day."
    </p>
  </div>
}

fn headline(culprits: [Sensor], day: Int) -> Text {
  (names, is_one) = (words.names(culprits), culprits.size == 1)
  if day == 0 { return "{names} {if is_one { "is" } else { "are" }} silent" }
  "{names} {if is_one { "dies" } else { "die" }} first, on {words.date(day)}"
}
