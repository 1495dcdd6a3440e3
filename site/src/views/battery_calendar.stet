// The battery changing calendar. It plans the rounds once, and hands them to its parts.
import icons { Icon }
import ../garden
import ../rules/schedule { plan_rounds }
import ../rules/shortfalls { find_shortfalls }
import ./calendar_download { download_rounds }
import ./calendar_months { Months, days_shown }
import ./calendar_warnings { CalendarWarnings }
import ./next_round { NextRound, NoRound }
import ./routine_fields { RoutineFields }
import ./shopping { Shopping }
import ./trips { Trips }

pub view BatteryCalendar() {
  live days = days_shown()
  live rounds = plan_rounds(garden.network, @days)
  live shortfalls = find_shortfalls(garden.network, @days)

  <div class="fields routine">
    <RoutineFields key={garden.network.id}/>
    <button class="ghost" on.click={Window.print()}><Icon name={icons.printer}/>"Print"</button>
    <button class="primary" disabled={@rounds.is_empty()} on.click={download_rounds(@rounds)}>
      <Icon name={icons.download}/>"Download .ics"
    </button>
    <p class="hint">
      "Import the file into a calendar of its own, and empty that calendar first, or an old plan's events will stay."
    </p>
  </div>
  <Trips/>
  <CalendarWarnings shortfalls={@shortfalls}/>
  if @rounds.first() is some(next) {
    <NextRound round={next}/>
    <Shopping rounds={@rounds} days={@days}/>
  } else if @shortfalls.is_empty() {
    <NoRound/>
  }
  <Months rounds={@rounds}/>
  <p class="hint">
    "Keeping every sensor alive keeps the relays busy, so some are due sooner than the forecast says. "
    "Your day and margin give way if they'd waste over half a battery, a change is overdue, or you're away. "
    "Days away are struck through."
  </p>
}
