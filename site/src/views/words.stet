// How names, dates and amounts are written, wherever they show.
import locale
import ../garden
import ../rules/sensor { Sensor, parts_per_message }

pub fn names(sensors: [Sensor]) -> Text { locale.list(sensors.map(it => Text(it.name))) }

pub fn date(day: Int) -> Text { locale.date(garden.network.date_of(day)) }

// The forecast begins today, so it has no date for a silence or a flat battery that has begun.
pub fn failure_date(day: Int) -> Text {
  if day == 0 { "Already" } else { date(day) }
}

pub fn days(count: Int) -> Text { count.with_noun("day", "days") }

pub fn messages(thousandths: Int) -> Text {
  locale.number(F64(thousandths) / F64(parts_per_message), max_decimals: 1)
}

pub fn battery(sensor: Sensor) -> Text { sensor.battery.description(sensor.capacity_mah) }
