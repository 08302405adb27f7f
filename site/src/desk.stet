// The plan that's open, which is saved in the browser at each change.
import locale
import storage
import time { Date }
import ./rules/example
import ./rules/plan { Plan }
import ./rules/terms { Money }

pub var today: Date = locale.local_date(Clock.now()) else time.date(Clock.now())

live store = storage.slot("plan", example.example_plan(@today))

pub live current: Plan = @store.value
pub live sessions = @current.sessions_by_date()

pub fn money(amount: Money) -> Text { locale.money(amount, @current.terms.currency.code) }

pub fn day(date: Date) -> Text {
  "{locale.weekday_name(date.weekday(), short: true)}, {locale.date(date, :month_and_day)}"
}
