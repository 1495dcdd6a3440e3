// The figures that the claims go by. They're written apart from the code's constants on purpose:
// if both used one constant, a slip in it would change both, and the proofs would still pass. They
// are spec functions so that no code can call them, and this file imports nothing.

// A milliamp-hour is a million nanoamp-hours.
pub spec fn full_nah(mah: Int) -> Int { mah * 1_000_000 }

// Each percent of a milliamp-hour is 10,000 nanoamp-hours.
pub spec fn charge_nah(mah: Int, percent: Int) -> Int { mah * 10_000 * percent }

// A battery leaks 2% of its capacity a year. For each milliamp-hour, that's 20,000 nanoamp-hours in
// 365 days, which rounds to 55 a day.
pub spec fn daily_leak_nah(mah: Int) -> Int { mah * 55 }

// Whether the leak alone empties a battery of any size in this time, which is about fifty years.
pub spec fn leaks_away_in(days: Int) -> Bool { days * daily_leak_nah(1) >= full_nah(1) }

// A microamp for 24 hours is 24,000 nanoamp-hours.
pub spec fn daily_sleep_nah(microamps: Int) -> Int { microamps * 24_000 }

// A day has 1,440 minutes, and readings are counted in thousandths, rounded down.
pub spec fn daily_readings(interval_minutes: Int) -> Int { 1_440_000 / interval_minutes }

pub spec fn longest_trip_days() -> Int { 365 }
