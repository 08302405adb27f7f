// The plan that's open, which is saved in the browser at each change.
import locale
import storage
import time { Date }
import extra/undo
import widgets/toasts
import ./rules/agenda { Agenda }
import ./rules/example
import ./rules/plan { Plan }
import ./rules/proposal { Proposal }
import ./rules/terms { Money }

// This is a port so that a test can change the date with no time passing, as sleep does.
pub port Calendar {
  today() -> Date
}

pub data BrowserCalendar {}

pub BrowserCalendar is Calendar {
  fn today(self) -> Date { locale.local_date(Clock.now()) else time.date(Clock.now()) }
}

pub var today = Calendar.today()

// The example keeps the dates that it had when the page was opened.
var first_plan = example.example_plan(@today)
var history = undo.History<Plan>.new(max_steps: 200)

// Undo would erase what another tab has done, so its history ends there.
live store = storage.slot("plan", @first_plan, on.outside_change: @history.clear())

pub live current: Plan = @store.value
pub live sessions = @current.sessions_by_date()
pub live agendas = @sessions.map(session => Agenda(@current, session))
pub live is_untouched = @store.found is none
pub live is_unreadable = @store.is_unreadable
pub live can_undo = @history.can_undo()
pub live can_redo = @history.can_redo()

// This looks as each minute begins, since a timer for midnight would be late if the computer slept.
task keep_date {
  loop {
    await sleep(1m - Duration.from_ms(Clock.now().ms().floor_mod(1m.ms())))
    check_date()
  }
}

// `today` can be wrong for a minute after the computer wakes, unless this is called.
pub fn check_date() { @today = Calendar.today() }

// A tab that was asleep may not have heard of another's changes. Whatever reads the plan in order
// to change or download it has to call this first, or they could be lost.
pub fn catch_up() { @store.read_again() }

// An id for something that's about to be added.
pub fn new_id() -> Int {
  catch_up()
  @current.unused_id()
}

// Makes a change, as one step for Undo.
pub fn change<E>(make_change: pure fn(edit Plan) fails E) fails E {
  catch_up()
  before = copy @current
  @store.change(plan => make_change(edit plan))
  if @current != before { @history.record(before) }
}

pub fn accept(proposal: Proposal) {
  check_date()
  date = copy @today
  if proposal.changes_the_past(date) {
    toasts.show("That would change a session whose day has passed, so it wasn't done.")
  }

  change(plan => proposal.apply(edit plan, date))
}

pub fn undo_change() {
  catch_up()
  var plan = copy @current
  if @history.undo(edit plan) { @store.set(plan) }
}

pub fn redo_change() {
  catch_up()
  var plan = copy @current
  if @history.redo(edit plan) { @store.set(plan) }
}

pub fn money(amount: Money) -> Text { locale.money(amount, @current.terms.currency.code) }

// The year is left out only if it's this one, so that a slip in it can be seen.
pub fn day(date: Date) -> Text {
  written = locale.date(date, if date.year == @today.year { :month_and_day } else { :medium })
  "{locale.weekday_name(date.weekday(), short: true)}, {written}"
}
