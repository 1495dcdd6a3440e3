// The battery changing calendar, for this month and the eleven after it.
import browser
import icons { Icon }
import locale
import time { Date }
import ../garden
import ../rules/icalendar { DayEvent }
import ../rules/schedule { Round, battery_count, plan_rounds, plan_without_sharing, shopping_list }
import ../rules/sensor { Id }
import ../rules/settings { ChangeDay }
import ../rules/shortfalls { find_shortfalls }
import ./battery_change { BatteryChange }
import ./calendar_warnings { CalendarWarnings }
import ./trips { Trips }
import ./words

const month_count = 12

pub view BatteryCalendar() {
  live days = Int(month_start(month_count).day_number()) - garden.network.date.day_number()
  live rounds = plan_rounds(garden.network, @days)
  live shortfalls = find_shortfalls(garden.network, @days)
  var times_marked = 0

  <div class="fields routine">
    <RoutineFields key={garden.network.id}/>
    <button class="ghost" on.click={Window.print()}><Icon name={icons.printer}/>"Print"</button>
    <button class="primary" disabled={@rounds.is_empty()} on.click={download(@rounds)}>
      <Icon name={icons.download}/>"Download .ics"
    </button>
    <p class="hint">
      "Import the file into a calendar of its own, and empty that calendar first, or an old plan's events will stay."
    </p>
  </div>
  <Trips/>
  <CalendarWarnings shortfalls={@shortfalls}/>
  if @rounds.first() is some(next) {
    // Her day and ticks for one round aren't kept for the next, even if it reads the same, or for
    // another garden's.
    <NextRound
      key="{garden.network.id} {@times_marked} {next.date} {words.names(next.sensors)}"
      round={next}
      on.mark={@times_marked += 1}
    />
    <Shopping rounds={@rounds} days={@days}/>
  } else if @shortfalls.is_empty() {
    <p class="next-round">"No battery needs changing in these twelve months."</p>
  }
  <div class="year">
    for months in 0..month_count { <Month first={month_start(months)} rounds={@rounds}/> }
  </div>
  <p class="hint">
    "Keeping every sensor alive keeps the relays busy, so some are due sooner than the forecast says. "
    "Your day and margin give way if they'd waste over half a battery, a change is overdue, or you're away. "
    "Days away are struck through."
  </p>
}

fn month_start(months: Int) -> Date {
  garden.network.date.with_day(1).plus_months(months) else panic("a start date leaves room")
}

fn download(rounds: [Round]) {
  planned = "Planned on {locale.date(garden.today)}"
  events = rounds.map(round => DayEvent {
    date: round.date,
    summary: "Change batteries: {words.names(round.sensors)}",
    description: round.sensors.map(it => "{it.name}: {words.battery(it)}\n").join("") + planned,
  })

  Files.download(File([icalendar.write(events, garden.network.date)], "battery-changes.ics"))
}

view RoutineFields() {
  routine = garden.network.routine

  <label>
    "Change batteries on"
    <select
      value={routine.change_day}
      on.change={garden.change(it => it.routine.change_day = value)}
    >
      for day in ChangeDay.all { <option value={day.name}>{day.label}</option> }
    </select>
  </label>
  <label>
    "Days to spare"
    <input
      inputmode="numeric"
      value={routine.spare_days}
      on.change={garden.change(it => it.routine.spare_days = value)}
    />
  </label>
  <label class="sharing">
    "Days early to share a round"
    <input
      inputmode="numeric"
      value={routine.share_days}
      on.change={garden.change(it => it.routine.share_days = value)}
    />
  </label>
}

view Shopping(rounds: [Round], days: Size) {
  batteries = battery_count(rounds).with_noun("battery", "batteries")

  <div class="totals">
    <p class="shopping">
      <b>"To buy: "</b>
      {shopping_list(rounds).map(it => "{it.count} × {it.battery.description(it.mah)}").join(", ")}
    </p>
    <p class="cost">
      "{rounds.size.with_noun("round", "rounds")} and {batteries}"
      if garden.network.routine.share_days > 0 {
        alone = plan_without_sharing(garden.network, days)
        " ({alone.size.with_commas()} and {battery_count(alone).with_commas()} without sharing)"
      }
    </p>
  </div>
}

view NextRound(round: Round, on.mark) {
  var unticked = Set<Id>()

  when = if round.date == garden.network.date {
    "Due today"
  } else {
    locale.date(round.date, :full)
  }

  <div class="next-round">
    <p><b>"{when}: "</b> {words.names(round.sensors)}</p>
    <div class="ticks" role="group" aria-label="Batteries to mark">
      for sensor in round.sensors {
        <label>
          <input
            type="checkbox"
            checked={not @unticked.has(sensor.id)}
            on.change={
              if checked { @unticked.swap_remove(sensor.id) } else { @unticked.add(sensor.id) }
            }
          />
          {sensor.name}
        </label>
      }
    </div>
    <BatteryChange
      sensors={round.sensors.filter(it => not @unticked.has(it.id))}
      label="Mark as changed"
      on.mark={on.mark()}
    />
  </div>
}

view Month(first: Date, rounds: [Round]) {
  due = rounds.filter(it => it.date.with_day(1) == first)

  <section class="month">
    <h3>{locale.date(first, :month_and_year)}</h3>
    <div class="days" aria-hidden="true">
      for weekday in 1..=7 { <small>{locale.weekday_name(weekday, short: true)}</small> }
      for blank in 1..first.weekday() { <i></i> }
      for date in first.through(first.with_day(31)) key date.day {
        <span
          class.due={due.any(it => it.date == date)}
          class.today={date == garden.network.date}
          class.away={trips.listed.any(it => it.first <= date <= it.last)}
        >
          "{date.day}"
        </span>
      }
    </div>
    for round in due {
      <div class="round">
        <time datetime="{round.date}">
          "{locale.date(round.date, :short_weekday)} {round.date.day}"
        </time>
        <ul>
          for sensor in round.sensors {
            <li>"{sensor.name} " <small>{words.battery(sensor)}</small></li>
          }
        </ul>
      </div>
    }
  </section>
}
