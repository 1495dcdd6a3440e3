// Which day of the forecast the page is showing.
import ./garden
import ./rules/snapshot { snapshots_on }

const step_time = 50ms
const most_steps = 400

// One long-lived sensor squeezes the early months together, so she can look less far ahead.
pub table Span | label: Str   | days: Int? {
  quarter      | "3 months"   | 92
  year         | "1 year"     | 366
  three_years  | "3 years"    | 1096
  whole        | "To the end" | none
}

pub var span = Span.whole
var wanted_day = 0
pub var is_playing = false

// The whole timeline runs a little past the last silence, so that its end can be seen.
pub live last_day = @span.days else max(garden.forecast.last_silence() * 21 / 20 + 1, 30)
pub live day = @wanted_day.clamp(0, @last_day)
pub live snapshots = snapshots_on(garden.tree, garden.forecast, @day)

pub fn set_span(chosen: Span) { @span = chosen }

pub fn go_to(chosen: Int) {
  if chosen > @last_day { @span = :whole }
  @wanted_day = chosen
  @is_playing = false
}

pub fn toggle() {
  if @day == @last_day { @wanted_day = 0 }
  @is_playing = not @is_playing
}

task play {
  run while @is_playing

  while @day < @last_day {
    await sleep(step_time)
    @wanted_day = @day + @last_day.ceil_div(most_steps)
  }

  go_to(@last_day)
}
