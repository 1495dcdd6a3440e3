// The choices that apply to every sensor.
import json { Json }

pub type Microamps = Int where 0 <= it <= 100_000, "Enter a whole number from 0 to 100,000."
pub type Hundredths = Decimal(2)

pub type MicroampHours = Hundredths
  where 0 <= it.units <= 100_000, "Enter a number from 0 to 1,000."

// What a radio draws: for each try at sending, for each message received, and while it sleeps.
pub data Radio {
  send_uah: MicroampHours = 20.00,
  receive_uah: MicroampHours = 8.00,
  sleep_ua: Microamps = 40,
}

pub Radio is Json
