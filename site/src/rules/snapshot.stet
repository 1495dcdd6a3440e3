// How every sensor is doing on one day of a forecast.
import ./forecast { Fault, Forecast, agrees_with_each_day, heard_over_a_clear_route }
import ./network { Quality }
import ./sensor { Id, Sensor }
import ./traffic { Traffic, is_traffic_of }
import ./tree { Tree, is_above }

pub table Status | label: Str {
  heard          | "Reporting"
  flat           | "Flat"
  cut_off        | "Cut off"
  off            | "No readings"
}

// When a sensor goes silent, and who is to blame.
pub data Fate { silent_day: Int, culprit: Id, fault: Fault }

pub data Snapshot {
  key id: Id,
  sensor: Sensor,
  quality: Quality?,
  status: Status,
  percent: Int,
  traffic: Traffic,
  // These are the same on every day. A sensor that's off has no fate.
  flat_day: Int,
  fate: Fate?,
}

pub fn snapshots_on(tree: Tree, forecast: Forecast, day: Size) -> List<Snapshot> {
  spec is_valid = forecast.is_of(tree)
  claim result.size == tree.nodes.size
  claim every i, it in result {
    node = tree.nodes[i]
    it.id == node.sensor.id and it.sensor == node.sensor and it.quality == node.quality
  }

  // A sensor that's off shows as off whatever its charge, and is given no silence.
  claim every it in result { (it.status == :off) == it.sensor.is_off }
  claim if is_valid {
    every it in result { (it.fate is none) == it.sensor.is_off }
  }

  // A sensor shows as reporting just when it and every relay above it are on, with charge and a
  // working link, which is until the day that's given for its silence.
  claim if is_valid {
    every i, it in result {
      (it.status == :heard) == (it.fate is some(fate) and day < fate.silent_day)
        and (it.status == :heard) == every upper, hop in result {
          if upper == i or is_above(tree, upper, i) {
            not hop.sensor.is_off and hop.percent > 0 and hop.quality is not none
          }
        }
    }
  }

  // It's at 0% just from the day that's given for its battery, and then shows as flat if it's on.
  claim if is_valid {
    every it in result {
      (it.percent == 0) == (it.flat_day <= day)
        and (it.status == :flat) == (it.percent == 0 and not it.sensor.is_off)
    }
  }

  // The sensor that's blamed for a silence is on the route, isn't off, and fails on that day.
  claim if is_valid {
    every i, it in result {
      if it.fate is some(fate) {
        any upper, hop in result {
          hop.id == fate.culprit
            and not hop.sensor.is_off
            and (upper == i or is_above(tree, upper, i))
            and match fate.fault {
              :battery => fate.silent_day == hop.flat_day
              :link => fate.silent_day == 0 and hop.quality is none
              :relay_off => fate.silent_day == 0 and tree.is_relay_off(upper)
            }
        }
      }
    }
  }

  // Whatever the day, each reading is counted at each hop that it reaches.
  claim if is_valid and forecast.stage_on(day).charges_on(day) returns left {
    is_traffic_of(tree, left, result.map(it => it.traffic))
  }

  proof if is_valid { agrees_with_each_day(tree, forecast, day) }
  proof if is_valid {
    prove every i, found in forecast.silences {
      (found is some(it) and day < it.day) == every upper, node in tree.nodes {
        if upper == i or is_above(tree, upper, i) {
          day < forecast.flat_days[upper] and node.quality is not none and not node.sensor.is_off
        }
      }
    } by {
      heard_over_a_clear_route(tree, forecast, day, i)
    }
  }

  stage = forecast.stage_on(day)
  charges = stage.charges_on(day)
  List.filled_by(tree.nodes.size, i => {
    node = tree.nodes[i]
    fate = forecast.silences[i].map(it => Fate {
      silent_day: it.day,
      culprit: tree.nodes[it.culprit].sensor.id,
      fault: it.fault,
    })

    status: Status = if node.sensor.is_off {
      :off
    } else if fate is some(it) and day < it.silent_day {
      :heard
    } else if charges[i] == 0 {
      :flat
    } else {
      :cut_off
    }

    Snapshot {
      id: node.sensor.id,
      sensor: node.sensor,
      quality: node.quality,
      status,
      percent: node.sensor.percent_of(charges[i]),
      traffic: stage.traffic[i],
      flat_day: forecast.flat_days[i],
      fate,
    }
  })
}

pub fn Snapshot.is_low(self) -> Bool { @status == :heard and @percent <= 20 }
