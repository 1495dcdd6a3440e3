// How every sensor is doing on one day of a forecast.
import ./forecast { Forecast }
import ./network { Quality }
import ./sensor { Id, Sensor }
import ./traffic { Traffic }
import ./tree { Tree }

pub table Status | label: Str {
  heard          | "Reporting"
  flat           | "Flat"
  cut_off        | "Cut off"
}

pub data Snapshot {
  key id: Id,
  sensor: Sensor,
  quality: Quality?,
  status: Status,
  percent: Int,
  traffic: Traffic,
  // These are the same on every day.
  flat_day: Int,
  silent_day: Int,
  culprit: Id,
}

pub fn snapshots_on(tree: Tree, forecast: Forecast, day: Int) -> List<Snapshot> {
  stage = forecast.stage_on(day)
  charges = stage.charges_on(day)
  List.filled_by(tree.nodes.size, i => {
    (node, silence) = (tree.nodes[i], forecast.silences[i])
    Snapshot {
      id: node.sensor.id,
      sensor: node.sensor,
      quality: node.quality,
      status: if day < silence.day { :heard } else if charges[i] == 0 { :flat } else { :cut_off },
      percent: node.sensor.percent_of(charges[i]),
      traffic: stage.traffic[i],
      flat_day: forecast.flat_days[i],
      silent_day: silence.day,
      culprit: tree.nodes[silence.culprit].sensor.id,
    }
  })
}

pub fn Snapshot.is_low(self) -> Bool { @status == :heard and @percent <= 20 }
