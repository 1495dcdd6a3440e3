// The answer that she came for: who goes first, and which readings go with it.
import locale
import ../garden
import ../rules/forecast { Fault }
import ../rules/sensor { Sensor }
import ./words

data Silenced { sensor: Sensor, fault: Fault }

pub view Verdict() {
  <section
    class="verdict"
    class.urgent={garden.first_silent_day == 0}
    aria-label="First silence"
    aria-live="polite"
  >
    if garden.first_silent_day is some(day) {
      <FirstSilence day={day}/>
    } else {
      <h2>"Every sensor is switched off"</h2>
    }
  </section>
}

view FirstSilence(day: Int) {
  culprits = silenced_on(day, by_own_fault: true)
  cut_off = silenced_on(day, by_own_fault: false)
  total = garden.network.sensors.sum(it => it.rate())
  lost = total - garden.forecast.arriving(garden.tree, day)

  <p class="countdown">
    if day == 0 {
      <strong>"Now"</strong>
    } else {
      <strong>{day.with_commas()}</strong>
      if day == 1 { " day to go" } else { " days to go" }
    }
  </p>
  <div>
    <h2>{headline(culprits, day)}</h2>
    <p class="loss">
      if day == 0 { {culprits.map(fault_now).join("")} }
      if not cut_off.is_empty() { "Readings from " <b>{names(cut_off)}</b> " vanish too. " }
      "The house loses {words.messages(lost)} of its {words.messages(total)} readings a day."
    </p>
  </div>
}

fn silenced_on(day: Int, by_own_fault: Bool) -> List<Silenced> {
  var silenced = List<Silenced>()
  for i, found in garden.forecast.silences {
    if found is some(silence) and silence.day == day and (silence.culprit == i) == by_own_fault {
      silenced.push(Silenced { sensor: garden.tree.nodes[i].sensor, fault: silence.fault })
    }
  }

  silenced
}

fn names(silenced: [Silenced]) -> Text { locale.list(silenced.map(it => Text(it.sensor.name))) }

fn headline(culprits: [Silenced], day: Int) -> Text {
  is_one = culprits.size == 1
  if day == 0 {
    return "{names(culprits)} {if is_one { "is" } else { "are" }} silent"
  }

  "{names(culprits)} {if is_one { "dies" } else { "die" }} first, on {words.date(day)}"
}

fn fault_now(culprit: Silenced) -> Text {
  sensor = culprit.sensor
  match culprit.fault {
    :battery => "{sensor.name} has a flat battery. "
    :link => "{sensor.name} has no working link to {garden.network.name(sensor.relay)}. "
    :relay_off => "{sensor.name}'s relay is switched off. "
  }
}
