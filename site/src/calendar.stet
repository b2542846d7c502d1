// Today's date, which is the device's.
import locale
import time { Date }

// It's behind a port so that a test can move it on without running any timer, as a night's sleep
// does.
pub port Calendar {
  today() -> Date
}

pub data DeviceCalendar {}

pub DeviceCalendar is Calendar {
  fn today(self) -> Date { locale.local_date(Clock.now()) else time.date(Clock.now()) }
}

// This is for drawing, and may be behind just after the device wakes. A handler calls `read_today`.
pub var today = Calendar.today()

// The device's date at this moment. The screens move to it too.
pub fn read_today() -> Date {
  day = Calendar.today()
  @today = day
  day
}

// Moves the screens to the device's date.
pub fn refresh() { @today = Calendar.today() }

// The page may be left open overnight. In every time zone, a day begins on the minute.
task follow_the_date {
  loop {
    await sleep(1m - Duration.from_ms(Clock.now().ms().floor_mod(1m.ms())))
    refresh()
  }
}

// No timer runs while the device sleeps, and some devices sleep without hiding the page.
task notice_waking {
  loop {
    await Window.wait_for(["visibilitychange", "pageshow", "focus", "click"])
    if not Window.is_visible() { continue }
    refresh()
  }
}
