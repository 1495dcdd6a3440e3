// Her trips, and the form that adds one.
import icons { Icon }
import locale
import time { Date }
import ../garden
import ../rules/trips { Trip, TripError, longest_trip, new_trip }

// The trips that aren't over, earliest first.
pub live listed = garden.network.trips.keys()
  .filter(it => it.last >= garden.today)
  .sorted_by(it => (it.first, it.last))

pub view Trips() {
  <TripForm key={garden.network.id}/>
  if @listed.is_empty() { return }

  <ul class="trips" aria-label="Trips">
    for trip in @listed key dates(trip) {
      <li>
        <span>"Away {dates(trip)}"</span>
        <button
          class="icon ghost small"
          aria-label="Remove the trip {dates(trip)}"
          on.click={garden.change(it => it.trips.swap_remove(trip))}
        >
          <Icon name={icons.x}/>
        </button>
      </li>
    }
  </ul>
}

fn dates(trip: Trip) -> Text {
  if trip.first == trip.last { return "on {locale.date(trip.first)}" }
  "from {locale.date(trip.first)} to {locale.date(trip.last)}"
}

view TripForm() {
  var first: Date? = none
  var last: Date? = none
  var refusal: Text? = none

  fn add() {
    // The day may have turned since she began.
    if not garden.catch_up() { return }
    (some(from), some(to)) = (@first, @last) else {
      @refusal = "Give the trip's first and last day away."
      return
    }

    trip = new_trip(from, to, garden.today) catch error {
      @refusal = reason(error)
      return
    }

    if garden.change(it => it.trips.add(trip)) { (@first, @last, @refusal) = (none, none, none) }
  }

  <form class="fields trip-form" novalidate on.submit={add()} on.input={@refusal = none}>
    <label>"First day away" <input type="date" value={edit @first}/></label>
    <label>"Last day away" <input type="date" value={edit @last}/></label>
    <button><Icon name={icons.plus}/>"Add a trip"</button>
    if @refusal is some(refusal) { <p class="alert danger" role="alert">{refusal}</p> }
  </form>
}

fn reason(error: TripError) -> Text {
  match error {
    :ends_before_it_begins => "A trip can't end before it begins."
    :is_over => "A trip can't end before today."
    :is_too_long => "A trip can't last over {longest_trip} days."
  }
}
