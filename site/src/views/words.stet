// How names, dates, amounts and faults are written, wherever they show.
import locale
import ../garden
import ../rules/forecast { Fault }
import ../rules/losses { Loss }
import ../rules/sensor { Sensor, parts_per_message }

pub fn names(sensors: [Sensor]) -> Text { locale.list(sensors.map(it => Text(it.name))) }

pub fn date(day: Int) -> Text { locale.date(garden.network.date_of(day)) }

// The forecast begins today, so it has no date for a silence or a flat battery that has begun.
pub fn failure_date(day: Int) -> Text {
  if day == 0 { "Already" } else { date(day) }
}

pub fn days(count: Int) -> Text { count.with_noun("day", "days") }

pub fn messages(thousandths: Int) -> Text {
  locale.number(F64(thousandths) / F64(parts_per_message), max_decimals: 1)
}

pub fn battery(sensor: Sensor) -> Text { sensor.battery.description(sensor.capacity_mah) }

// Under a sensor's date in the outline.
pub table fault_label(fault: Fault) -> Str {
  :battery   => "own battery"
  :link      => "no working link"
  :relay_off => "relay is off"
}

// Straight after the culprit's name in the timeline.
pub table fault_after_name(fault: Fault) -> Str {
  :battery   => " dies"
  :link      => " has no working link"
  :relay_off => "'s relay is switched off"
}

// Under the headline, for a silence that has begun.
pub fn fault_sentence(loss: Loss) -> Text {
  sensor = loss.culprit
  match loss.fault {
    :battery => "{sensor.name} has a flat battery."
    :link => "{sensor.name} has no working link to {garden.network.name(sensor.relay)}."
    :relay_off => "{sensor.name}'s relay is switched off."
  }
}
