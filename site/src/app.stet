// A traveling teacher's log of lessons. The rules are in rules/, and the state is in store.stet.
import calls { CallError }
import site
import ./calendar { Calendar, DeviceCalendar }
import ./frame { Frame }
import ./screens/lessons
import ./screens/catch_up
import ./screens/child_page
import ./screens/children
import ./screens/reports
import ./screens/settings
import ./screens/tomorrow
import ./screens/topics

with Calendar = DeviceCalendar {}

// A circus is often parked where there's no signal.
const config = site.Config { offline: site.Offline { files: ["tent.svg"] } }

view NotFound(error: CallError) at else in Frame {
  <title>"Not found · Circus School Daybook"</title>
  <div class="empty">
    <p>{error.message}</p>
    <a class="button" href="/">"Back to the plan"</a>
  </div>
}
