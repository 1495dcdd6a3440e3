// How every sensor is doing on one day of a forecast.
import ./forecast { Forecast, agrees_with_each_day }
import ./network { Quality }
import ./sensor { Id, Sensor }
import ./traffic { Traffic, is_traffic_of }
import ./tree { Tree, is_above }

pub table Status | label: Str {
  heard          | "Reporting"
  flat           | "Flat"
  cut_off        | "Cut off"
}

pub data Snapshot {
  key id: Id,
  sensor: Sensor,
  quality: Quality?,
  status: Status,
  percent: Int,
  traffic: Traffic,
  // These are the same on every day.
  flat_day: Int,
  silent_day: Int,
  culprit: Id,
}

pub fn snapshots_on(tree: Tree, forecast: Forecast, day: Size) -> List<Snapshot> {
  spec is_valid = forecast.is_of(tree)
  claim result.size == tree.nodes.size
  claim every i, it in result {
    node = tree.nodes[i]
    it.id == node.sensor.id and it.sensor == node.sensor and it.quality == node.quality
  }

  // A sensor shows as reporting just when it and every relay above it have charge and a working
  // link, which is until the day that's given for its silence.
  claim if is_valid {
    every i, it in result {
      (it.status == :heard) == (day < it.silent_day)
        and (it.status == :heard) == every upper, hop in result {
          if upper == i or is_above(tree, upper, i) { hop.percent > 0 and hop.quality is not none }
        }
    }
  }

  // It shows as flat, and at 0%, just from the day that's given for its battery.
  claim if is_valid {
    every it in result {
      (it.status == :flat) == (it.flat_day <= day) and (it.status == :flat) == (it.percent == 0)
    }
  }

  // The sensor that's blamed for a silence is on the route, and fails on that day.
  claim if is_valid {
    every i, it in result {
      any upper, hop in result {
        hop.id == it.culprit
          and (upper == i or is_above(tree, upper, i))
          and it.silent_day == if hop.quality is none { 0 } else { hop.flat_day }
      }
    }
  }

  // Whatever the day, each reading is counted at each hop that it reaches.
  claim if is_valid and forecast.stage_on(day).charges_on(day) returns left {
    is_traffic_of(tree, left, result.map(it => it.traffic))
  }

  proof if is_valid { agrees_with_each_day(tree, forecast, day) }
  stage = forecast.stage_on(day)
  charges = stage.charges_on(day)
  List.filled_by(tree.nodes.size, i => {
    (node, silence) = (tree.nodes[i], forecast.silences[i])
    Snapshot {
      id: node.sensor.id,
      sensor: node.sensor,
      quality: node.quality,
      status: if day < silence.day { :heard } else if charges[i] == 0 { :flat } else { :cut_off },
      percent: node.sensor.percent_of(charges[i]),
      traffic: stage.traffic[i],
      flat_day: forecast.flat_days[i],
      silent_day: silence.day,
      culprit: tree.nodes[silence.culprit].sensor.id,
    }
  })
}

pub fn Snapshot.is_low(self) -> Bool { @status == :heard and @percent <= 20 }
