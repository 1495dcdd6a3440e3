// Who goes silent, and why. The headline, the timeline and the moves' advice all go by this.
import ./forecast { Fault, Forecast }
import ./sensor { Sensor }
import ./tree { Tree }

// The sensors that go silent together, because of one fault.
pub data Loss { day: Int, culprit: Sensor, fault: Fault, cut_off: List<Sensor> }

// The readings a day that go with it, in thousandths.
pub fn Loss.rate(self) -> Int { @culprit.rate() + @cut_off.sum(it => it.rate()) }

// The earliest comes first. Ties, and each one's sensors, are in the tree's order.
pub fn losses_of(tree: Tree, forecast: Forecast) -> List<Loss> {
  var by_culprit = Map<Size, Loss>()
  for i, found in forecast.silences {
    silence = found else continue
    sensor = tree.nodes[i].sensor
    if silence.culprit == i {
      by_culprit[i] = Loss { day: silence.day, culprit: sensor, fault: silence.fault, cut_off: [] }
    } else {
      edit loss = by_culprit.get(silence.culprit) else panic("a relay comes before its sensors")
      loss.cut_off.push(sensor)
    }
  }

  by_culprit.values().sorted_by(it => it.day)
}

// The sensors that any of these losses cuts off, in the tree's order and not loss by loss.
pub fn cut_off_by(tree: Tree, losses: [Loss]) -> List<Sensor> {
  ids = Set.of(losses.flat_map(loss => loss.cut_off.map(it => it.id)))
  tree.nodes.filter(it => ids.has(it.sensor.id)).map(it => it.sensor)
}
