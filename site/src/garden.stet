// The saved network, brought up to today, and what follows from it.
import locale
import storage
import extra/undo
import widgets/toasts
import ./rules/example { example }
import ./rules/forecast { Forecast, aged_to, first_silence }
import ./rules/network { Network, StartDate }
import ./rules/tree { Tree }

pub var today = current_date()
var history = undo.History<Network>.new()

live saved =
  storage.slot("greenhouse-network", example(@today), on.outside_change: follow_other_tab())

pub live network = aged_to(@saved.value, @today)
pub live tree = Tree(@network)
pub live forecast = Forecast(@tree)
pub live first_silent_day = first_silence(@tree)

pub live is_untouched = @saved.found is none
pub live is_unreadable = @saved.is_unreadable
pub live can_undo = @history.can_undo()
pub live can_redo = @history.can_redo()

// Saves a change as one step. It keeps nothing, and returns false, if `make_change` returns false
// or the page was showing an old garden.
pub fn try_change(make_change: fn(edit Network) -> Bool) -> Bool {
  if not catch_up() { return false }
  before = @network
  var changed = copy @network
  if not make_change(edit changed) { return false }
  if changed != before {
    @history.record(before)
    @saved.set(changed)
  }

  true
}

pub fn change(make_change: fn(edit Network)) -> ignorable Bool {
  try_change(it => {
    make_change(edit it)
    true
  })
}

pub fn undo_change() {
  if not catch_up() { return }
  var restored = copy @network
  if @history.undo(edit restored) { @saved.set(restored) }
}

pub fn redo_change() {
  if not catch_up() { return }
  var restored = copy @network
  if @history.redo(edit restored) { @saved.set(restored) }
}

// A tab that has slept misses both the passing days and what other tabs save, so every command
// begins here. Returns false, and tells her, if she gave it for a garden that has since changed.
pub fn catch_up() -> Bool {
  @today = current_date()
  shown = copy @saved.found
  @saved.read_again()
  if @saved.found == shown { return true }
  toasts.show("Another tab has changed the garden. Check it, and try again.", kind: :warning)
  false
}

// Undo mustn't erase what another tab has done, and that tab may have seen the day turn first.
fn follow_other_tab() {
  @history.clear()
  @today = current_date()
}

fn current_date() -> StartDate {
  locale.local_date(Clock.now()) else panic("the clock is outside the calendar")
}

task follow_the_date {
  loop {
    await sleep(15m)
    @today = current_date()
  }
}

// Timers stop while a laptop sleeps, so the date is also read when she comes back to the window.
task catch_up_on_return {
  loop {
    await Window.wait_for(["focus"])
    @saved.read_again()
    @today = current_date()
  }
}
