// The saved network, brought up to today, and what follows from it.
import locale
import page
import storage
import time { Date }
import extra/undo
import widgets/toasts
import ./rules/example { example }
import ./rules/forecast { Forecast, aged_to, first_silence, fitted_on }
import ./rules/losses { losses_of }
import ./rules/network { Network, StartDate }
import ./rules/sensor { Id }
import ./rules/tree { Tree }

pub var today = current_date()
var history = undo.History<Network>.new()

live saved =
  storage.slot("greenhouse-network", example(@today), on.outside_change: follow_other_tab())

// The garden as its last change left it. Undo and copies keep this one, so that she can still date
// a battery change on any day since.
pub live as_last_changed = @saved.value
pub live network = aged_to(@as_last_changed, @today)
pub live tree = Tree(@network)
pub live forecast = Forecast(@tree)
pub live first_silent_day = first_silence(@tree)
pub live losses = losses_of(@tree, @forecast)
pub live first_losses = @losses.filter(it => it.day == @first_silent_day)

pub live is_untouched = @saved.found is none
pub live is_unreadable = @saved.is_unreadable
pub live can_undo = @history.can_undo()
pub live can_redo = @history.can_redo()

// Saves a change as one step. It keeps nothing, and returns false, if `make_change` returns false
// or the page was showing an old garden.
pub fn try_change(make_change: fn(edit Network) -> Bool) -> Bool {
  if not catch_up() { return false }
  var changed = copy @network
  if not make_change(edit changed) { return false }
  if changed != @network { save_step(changed) }
  true
}

pub fn change(make_change: fn(edit Network)) -> ignorable Bool {
  try_change(it => {
    make_change(edit it)
    true
  })
}

// The new garden gets an id of its own, so that no form that was opened on the old one saves into
// it.
pub fn replace_with(take other: Network) {
  other.id = page.uuid()
  change(it => it = copy other)
}

// Saves what she would have by telling the page on `day`. It keeps nothing, and returns false, if
// she can't give that day or the page was showing an old garden.
pub fn fit_batteries(ids: [Id], day: Date) -> Bool {
  if not catch_up() { return false }
  changed = fitted_on(@as_last_changed, ids, day, @today) else return false
  if changed != @as_last_changed { save_step(changed) }
  true
}

fn save_step(changed: Network) {
  @history.record(@as_last_changed)
  @saved.set(changed)
}

pub fn undo_change() {
  if not catch_up() { return }
  var restored = copy @as_last_changed
  if @history.undo(edit restored) { @saved.set(restored) }
}

pub fn redo_change() {
  if not catch_up() { return }
  var restored = copy @as_last_changed
  if @history.redo(edit restored) { @saved.set(restored) }
}

// A tab that has slept misses both the passing days and what other tabs save, so every command
// begins here. Returns false, and tells her, if she gave it for a garden that has since changed.
pub fn catch_up() -> Bool {
  @today = current_date()
  shown = copy @saved.found
  @saved.read_again()
  if @saved.found == shown { return true }
  toasts.show("Another tab has changed the garden. Check it, and try again.", kind: :warning)
  false
}

// Undo mustn't erase what another tab has done, and that tab may have seen the day turn first.
fn follow_other_tab() {
  @history.clear()
  @today = current_date()
}

fn current_date() -> StartDate {
  locale.local_date(Clock.now()) else panic("the clock is outside the calendar")
}

task follow_the_date {
  loop {
    await sleep(15m)
    @today = current_date()
  }
}

// Timers stop while a laptop sleeps, so the date is also read when she comes back to the window.
task catch_up_on_return {
  loop {
    await Window.wait_for(["focus"])
    @saved.read_again()
    @today = current_date()
  }
}
