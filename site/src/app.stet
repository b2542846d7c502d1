// A traveling teacher's log of lessons. The rules are in rules/, and the daybook is in store.stet.
import calls { CallError }
import site
import ./calendar { Calendar, DeviceCalendar }
import ./forms/lesson_draft { LessonDraft }
import ./forms/open_form
import ./frame { Frame }
import ./rules/daybook { Daybook }
import ./screens/lessons
import ./screens/catch_up
import ./screens/child_page
import ./screens/children
import ./screens/reports
import ./screens/settings
import ./screens/tomorrow
import ./screens/topics
import ./store

with Calendar = DeviceCalendar {}

// Whatever is refused for being too early is judged by the date that the device has just given.
claim before LessonDraft.save_in(today: day) { DeviceCalendar.today returned day }
claim before Daybook.start_term(today: day) { DeviceCalendar.today returned day }

// Nothing edits the daybook but a form that was opened on it. Settings only replaces it whole.
claim never uses store.change except [open_form.change_if_same, settings.replace_with]

// A circus is often parked where there's no signal.
const config = site.Config { offline: site.Offline { files: ["tent.svg"] } }

view NotFound(error: CallError) at else in Frame {
  <title>"Not found · Circus School Daybook"</title>
  <div class="empty">
    <p>{error.message}</p>
    <a class="button" href="/">"Back to the plan"</a>
  </div>
}
