// This month and the eleven after it, with their rounds and days away.
import locale
import time { Date }
import ../garden
import ../rules/schedule { Round }
import ./trips
import ./words

const month_count = 12

// The days from the garden's date to the end of the last month.
pub fn days_shown() -> Int {
  Int(month_start(month_count).day_number()) - garden.network.date.day_number()
}

fn month_start(months: Int) -> Date {
  garden.network.date.with_day(1).plus_months(months) else panic("a start date leaves room")
}

pub view Months(rounds: [Round]) {
  <div class="year">
    for months in 0..month_count { <Month first={month_start(months)} rounds={rounds}/> }
  </div>
}

view Month(first: Date, rounds: [Round]) {
  due = rounds.filter(it => it.date.with_day(1) == first)

  <section class="month">
    <h3>{locale.date(first, :month_and_year)}</h3>
    <div class="days" aria-hidden="true">
      for weekday in 1..=7 { <small>{locale.weekday_name(weekday, short: true)}</small> }
      for blank in 1..first.weekday() { <i></i> }
      for date in first.through(first.with_day(31)) key date.day {
        <span
          class.due={due.any(it => it.date == date)}
          class.today={date == garden.network.date}
          class.away={trips.listed.any(it => it.first <= date <= it.last)}
        >
          "{date.day}"
        </span>
      }
    </div>
    for round in due {
      <div class="round">
        <time datetime="{round.date}">
          "{locale.date(round.date, :short_weekday)} {round.date.day}"
        </time>
        <ul>
          for sensor in round.sensors {
            <li>"{sensor.name} " <small>{words.battery(sensor)}</small></li>
          }
        </ul>
      </div>
    }
  </section>
}
