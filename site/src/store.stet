// The page's state: the daybook, which is kept in the browser, and today's date.
import locale
import storage
import time { Date }
import ./rules/daybook { Daybook }
import ./sample

pub var today = local_today()

live saved = storage.slot("daybook", sample.daybook(@today), area: :unsent)

pub live book: Daybook = @saved.value

fn local_today() -> Date { locale.local_date(Clock.now()) else time.date(Clock.now()) }

// The page may be left open overnight.
task follow_the_date {
  loop {
    await sleep(1m)
    @today = local_today()
  }
}
