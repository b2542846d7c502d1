// The device's date. It's behind a port so that a test can move it on without running any timer,
// as a night's sleep does.
import locale
import time { Date }

pub port Calendar {
  today() -> Date
}

pub data DeviceCalendar {}

pub DeviceCalendar is Calendar {
  fn today(self) -> Date { locale.local_date(Clock.now()) else time.date(Clock.now()) }
}
