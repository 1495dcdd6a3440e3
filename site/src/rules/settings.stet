// The choices that apply to every sensor.
import json { Json }

pub type Microamps = Int where 0 <= it <= 100_000, "Enter a whole number from 0 to 100,000."
pub type Hundredths = Decimal(2)

pub type MicroampHours = Hundredths
  where 0 <= it.units <= 100_000, "Enter a number from 0 to 1,000."

// What a radio draws: for each try at sending, for each message received, and while it sleeps.
pub data Radio {
  send_uah: MicroampHours = 20.00,
  receive_uah: MicroampHours = 8.00,
  sleep_ua: Microamps = 40,
}

pub Radio is Json

// The number is the day's in the week, as `Date.weekday` gives it.
pub table ChangeDay | label: Str   | number: Int? {
  whenever          | "Any day"    | none
  monday            | "Mondays"    | 1
  tuesday           | "Tuesdays"   | 2
  wednesday         | "Wednesdays" | 3
  thursday          | "Thursdays"  | 4
  friday            | "Fridays"    | 5
  saturday          | "Saturdays"  | 6
  sunday            | "Sundays"    | 7
}

pub ChangeDay is Json

// Whether she'd go out on a weekday, where 1 and 8 are Mondays. This goes by the names, so that a
// claim doesn't trust the numbers above.
pub spec fn ChangeDay.allows(self, weekday: Int) -> Bool {
  week = [ChangeDay.monday, :tuesday, :wednesday, :thursday, :friday, :saturday, :sunday]
  self == :whenever or self == week[(weekday - 1).floor_mod(7)]
}

pub type SpareDays = Int where 1 <= it <= 365, "Enter a whole number from 1 to 365."
pub type ShareDays = Int where 0 <= it <= 90, "Enter a whole number from 0 to 90."

// When she likes to change batteries, how long before they would go flat, and how much earlier
// still she'd change one to save a round.
pub data Routine {
  change_day: ChangeDay = :saturday,
  spare_days: SpareDays = 7,
  share_days: ShareDays = 0,
}

pub Routine is Json
