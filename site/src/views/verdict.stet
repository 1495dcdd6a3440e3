// The answer that she came for: who goes first, and which readings go with it.
import locale
import ../garden
import ../rules/tree { Node }
import ./words

pub view Verdict() {
  day = garden.first_silent_day else return
  culprits = silenced_on(day, by_own_fault: true)
  cut_off = silenced_on(day, by_own_fault: false)
  total = garden.network.sensors.sum(it => it.rate())
  lost = total - garden.forecast.arriving(garden.tree, day)

  <section class="verdict" class.urgent={day == 0} aria-label="First silence" aria-live="polite">
    <p class="countdown">
      if day == 0 {
        <strong>"Now"</strong>
      } else {
        <strong>{day.with_commas()}</strong>
        if day == 1 { " day to go" } else { " days to go" }
      }
    </p>
    <div>
      <h2>{headline(culprits, day)}</h2>
      <p class="loss">
        if day == 0 { {culprits.map(fault_now).join("")} }
        if not cut_off.is_empty() { "Readings from " <b>{names(cut_off)}</b> " vanish too. " }
        "The house loses {words.messages(lost)} of its {words.messages(total)} readings a day."
      </p>
    </div>
  </section>
}

fn silenced_on(day: Int, by_own_fault: Bool) -> List<Node> {
  var nodes = List<Node>()
  for i, silence in garden.forecast.silences {
    if silence.day == day and (silence.culprit == i) == by_own_fault {
      nodes.push(garden.tree.nodes[i])
    }
  }

  nodes
}

fn names(nodes: [Node]) -> Text { locale.list(nodes.map(it => Text(it.sensor.name))) }

fn headline(culprits: [Node], day: Int) -> Text {
  is_one = culprits.size == 1
  if day == 0 {
    return "{names(culprits)} {if is_one { "is" } else { "are" }} silent"
  }

  "{names(culprits)} {if is_one { "dies" } else { "die" }} first, on {words.date(day)}"
}

fn fault_now(node: Node) -> Text {
  if node.quality is not none { return "{node.sensor.name} has a flat battery. " }
  "{node.sensor.name} has no working link to {garden.network.name(node.sensor.relay)}. "
}
