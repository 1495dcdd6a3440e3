// Marks batteries as changed, on today or on a day that she gives.
import icons { Icon }
import locale
import time { Date }
import ../garden
import ../rules/sensor { Sensor }

// The button reads `label`, and then the day.
pub view BatteryChange(sensors: [Sensor], label: Str, on.mark) {
  var day: Date? = garden.today
  var is_given = false
  var was_refused = false

  task follow_today {
    restart on garden.today

    if not @is_given { @day = garden.today }
  }

  fn save() {
    // The day may have turned since the field was filled in.
    if not garden.catch_up() { return }
    if not @is_given { @day = garden.today }
    ids = sensors.map(it => it.id)
    @was_refused = not (@day is some(given) and garden.fit_batteries(ids, given))
    if not @was_refused { on.mark() }
  }

  is_today = @day == garden.today
  is_done = is_today and sensors.all(it => it.charge_nah == it.full_charge())
  when = if is_today { "today" } else { "on {@day.map(it => locale.date(it)) else "that day"}" }

  <form class="battery-change" novalidate on.submit={save()}>
    <label>
      "Day of the change"
      <input type="date" value={edit @day} on.input={(@is_given, @was_refused) = (true, false)}/>
    </label>
    <button class="small" disabled={sensors.is_empty() or is_done}>
      <Icon name={icons.battery_charging}/>"{label} {when}"
    </button>
    if @was_refused { <p class="alert danger" role="alert">{days_allowed()}</p> }
  </form>
}

fn days_allowed() -> Text {
  last_change = garden.as_last_changed.date
  (first, last) = (locale.date(last_change), locale.date(garden.today))
  if last_change > garden.today {
    "This garden is dated after today, so you can't give any day until you choose “Count from today”."
  } else if last_change == garden.today {
    "You can only give {last}, since the garden was last changed today."
  } else {
    "You can give any day from {first}, when the garden was last changed, to {last}."
  }
}
