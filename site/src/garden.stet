// The saved network, brought up to today, and what follows from it.
import locale
import storage
import extra/undo
import ./rules/example { example }
import ./rules/forecast { Forecast, aged_to, first_silence }
import ./rules/network { Network, StartDate }
import ./rules/tree { Tree }

pub var today = current_date()
var history = undo.History<Network>.new()

// Undo mustn't erase what another tab has done.
live saved =
  storage.slot("greenhouse-network", example(@today), on.outside_change: @history.clear())

pub live network = aged_to(@saved.value, @today)
pub live tree = Tree(@network)
pub live forecast = Forecast(@tree)
pub live first_silent_day = first_silence(@tree)

pub live is_untouched = @saved.found is none
pub live is_unreadable = @saved.is_unreadable
pub live can_undo = @history.can_undo()
pub live can_redo = @history.can_redo()

// Saves a change as one step. If `make_change` returns false, none of what it did is kept.
pub fn try_change(make_change: fn(edit Network) -> Bool) -> Bool {
  before = @network
  var changed = copy @network
  if not make_change(edit changed) { return false }
  if changed != before {
    @history.record(before)
    @saved.set(changed)
  }

  true
}

pub fn change(make_change: fn(edit Network)) {
  _ = try_change(it => {
    make_change(edit it)
    true
  })
}

pub fn undo_change() {
  var restored = copy @network
  if @history.undo(edit restored) { @saved.set(restored) }
}

pub fn redo_change() {
  var restored = copy @network
  if @history.redo(edit restored) { @saved.set(restored) }
}

fn current_date() -> StartDate {
  locale.local_date(Clock.now()) else panic("the clock is outside the calendar")
}

task follow_the_date {
  loop {
    await sleep(15m)
    @today = current_date()
  }
}

// Timers stop while a laptop sleeps, so the date is also read when she comes back to the window.
task catch_up_on_return {
  loop {
    await Window.wait_for(["focus"])
    @today = current_date()
  }
}
