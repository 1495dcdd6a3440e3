// The saved network, brought up to today, and what follows from it.
import locale
import storage
import ./rules/example { example }
import ./rules/forecast { Forecast, aged_to }
import ./rules/network { Network, StartDate }
import ./rules/tree { Tree }

var today = current_date()
live saved = storage.slot("greenhouse-network", example(@today))

pub live network = aged_to(@saved.value, @today)
pub live tree = Tree(@network)
pub live forecast = Forecast(@tree)

fn current_date() -> StartDate {
  locale.local_date(Clock.now()) else panic("the clock is outside the calendar")
}

task follow_the_date {
  loop {
    await sleep(1m)
    @today = current_date()
  }
}
