import ./gardens { march_1, trip }

fn on(text: Str) -> Date { Date.parse(text) else panic("that's no date") }

test "a trip may last from a day to 365, and may have begun, but can't be over" {
  for (first, last) in [
    ("2027-03-01", "2027-03-01"),
    ("2027-02-25", "2027-03-01"),
    ("2027-04-01", "2028-03-30"),
    ("9999-12-31", "9999-12-31"),
  ] {
    expect new_trip(on(first), on(last), march_1) == Trip { first: on(first), last: on(last) }
  }

  expect new_trip(on("2027-05-09"), on("2027-05-08"), march_1) fails TripError.ends_before_it_begins
  expect new_trip(on("2027-02-20"), on("2027-02-28"), march_1) fails TripError.is_over
  expect new_trip(on("2027-04-01"), on("2028-03-31"), march_1) fails TripError.is_too_long
  expect new_trip(on("0000-01-01"), on("9999-12-31"), march_1) fails TripError.is_too_long
}

test "trips that overlap or touch are one absence, in whatever order she adds them" {
  days = [(20, 22), (5, 6), (-3, 1), (7, 15), (8, 9), (17, 20)]
  trips = Set.of(days.map(((first, last)) => trip(march_1, first, last)))
  expect absences_of(trips, march_1).map(it => (it.eve, it.back)) == [(-4, 2), (4, 16), (16, 23)]
}
