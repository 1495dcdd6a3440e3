// One sensor, and the units that its battery and its readings are counted in.
import json { Json }
import ./batteries { Battery }

// Charge is counted in nanoamp-hours and messages in thousandths, so that all sums are exact.
pub const nah_per_mah = 1_000_000
pub const parts_per_message = 1000

const minutes_per_day = 1440

// An id stands for a place that has a radio, which is either the house or a sensor.
pub type Id = Size
pub const house: Id = 0

pub type Name = Text where not it.is_blank(), "Give the sensor a name."
pub type Capacity = Int where 1 <= it <= 1_000_000, "Enter a whole number from 1 to 1,000,000."
pub type Minutes = Int where 1 <= it <= 10_080, "Enter whole minutes, from 1 to 10,080 (a week)."
pub type Percent = Int where 0 <= it <= 100, "Enter a whole number from 0 to 100."

pub data Sensor {
  key id: Id,
  name: Name,
  relay: Id,
  interval_minutes: Minutes,
  battery: Battery,
  capacity_mah: Capacity,
  charge_nah: Size,
  is_off: Bool = false,
} where id != house and charge_nah <= capacity_mah * nah_per_mah

pub Sensor is Json {
  version = 2

  // It keeps the name that it showed then, which was guessed from its capacity.
  fn upgrade(take old: SensorV1) -> Sensor {
    Sensor {
      id: old.id,
      name: old.name,
      relay: old.relay,
      interval_minutes: old.interval_minutes,
      battery: Battery.all.first_where(it => it.mah == old.capacity_mah) else :other,
      capacity_mah: old.capacity_mah,
      charge_nah: old.charge_nah,
    }
  }
}

// A sensor as it was saved before kinds of battery were kept.
data SensorV1 {
  id: Id,
  name: Name,
  relay: Id,
  interval_minutes: Minutes,
  capacity_mah: Capacity,
  charge_nah: Size,
} where id != house and charge_nah <= capacity_mah * nah_per_mah

pub SensorV1 is Json

// The readings that it takes in a day, in thousandths.
pub fn Sensor.rate(self) -> Int {
  if @is_off { 0 } else { minutes_per_day * parts_per_message / @interval_minutes }
}

pub fn Sensor.full_charge(self) -> Size { charge_at(@capacity_mah, 100) }

pub fn charge_at(capacity: Capacity, percent: Percent) -> Size {
  capacity * (nah_per_mah / 100) * percent
}

// This rounds up, so that only a flat battery reads 0%.
pub fn Sensor.percent_of(self, charge: Int) -> Int {
  claim (result > 0) == (charge > 0) and (charge != 0 or result == 0)

  (charge * 100).ceil_div(@full_charge())
}

pub fn Sensor.percent(self) -> Percent { @percent_of(@charge_nah) }
