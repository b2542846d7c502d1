// The device sleeps with the page open, so its date moves on while none of the page's timers run.
import json
import test_tabs { BrowserTab, css }
import time { Date }
import ./calendar { Calendar }
import ./readings { refusal }
import ./rules/daybook { Daybook }
import ./rules/fixtures { ada, bo, counting, cy, end_on, leave, maps, march, teach, teach_on }
import ./steps { open_next_term, perform, perform_and_save, restore }
import ./visits { midterm_troupe, open_with, saved_book }

shared type FakeCalendar { day: Date }

FakeCalendar is Calendar {
  fn today(self) -> Date { @day }
}

with test_tabs, Calendar = FakeCalendar { day: march(1) }

fn sleep_until_morning() { Calendar.day = march(2) }

fn lesson_dates(tab: BrowserTab) -> List<Text> {
  saved_book(tab).lessons.values().map(it => "{it.date}")
}

test "a lesson that's logged just after waking is on the new day, and the next day is refused" {
  tab = open_with(midterm_troupe())
  sleep_until_morning()
  tab.click("Log this lesson")
  expect tab.value("Date") == "2027-03-02"
  tab.click("Save")
  tab.click("Log this lesson")
  perform_and_save(tab, [:fill("Date", "2027-03-03")])
  expect refusal(tab).starts_with("That day hasn't come yet.")
  expect lesson_dates(tab) == ["2027-03-02"]
}

test "a form that was open before the sleep keeps its date, and accepts the new day" {
  tab = open_with(midterm_troupe())
  tab.click("Log this lesson")
  is_heard = each(false, true)
  if is_heard { tab.hide() }
  sleep_until_morning()
  if is_heard { tab.show() }
  expect tab.value("Date") == "2027-03-01"
  perform_and_save(tab, [:fill("Date", "2027-03-02")])
  expect lesson_dates(tab) == ["2027-03-02"]
}

fn ending_on_march_2() -> Daybook {
  var book = midterm_troupe()
  end_on(edit book, march(2))
  book
}

test "the bill moves on as soon as the page is shown again" {
  tab = open_with(ending_on_march_2())
  expect tab.is_visible("Tuesday, Mar 2")
  tab.hide()
  sleep_until_morning()
  tab.show()
  expect tab.is_visible("Tomorrow's bill") and tab.is_visible("Wednesday, Mar 3")
}

test "the next term can be started on waking, if that's this one's last day" {
  tab = open_with(ending_on_march_2())
  sleep_until_morning()
  open_next_term(tab)
  perform_and_save(tab, [:fill("Term", "Spring term"), :fill("Last day", "2027-05-23")])
  expect refusal(tab) == "" and saved_book(tab).term.first == march(3)
}

// Overnight its term ends, Cy leaves, and its last lesson stops being in the future.
fn changing_overnight() -> Daybook {
  var book = midterm_troupe()
  end_on(edit book, march(1))
  teach(edit book, 4, counting, came: [ada, cy])
  teach_on(edit book, march(2), maps, came: [bo])
  leave(edit book, cy, march(1))
  book
}

fn open_on_another_device(address: Str) -> BrowserTab {
  open_with(changing_overnight(), address, browser: "other")
}

// All that the tab shows and has downloaded, and the dates in its form.
fn outcome(tab: BrowserTab) -> List<Text> {
  [tab.screen()]
    + ["Date", "First day", "Last day"].filter(it => tab.is_visible(it)).map(it => tab.value(it))
    + tab.downloads().flat_map(file => [file.name, file.text()])
}

test "whatever is pressed first on waking does what it does on a page that's just been opened" {
  set_time_limit(2m)

  (address, button) = each(
    ("/", "Log a lesson"),
    ("/", "Log this lesson"),
    ("/gaps", "Log a catch-up on Counting"),
    ("/reports", "Download as text"),
    ("/reports", "Print or save as PDF"),
    ("/settings", "Download a backup"),
    ("/settings", "Restore one"),
    ("/settings", "Start a new daybook"),
    ("/settings", "Load the sample"),
  )

  slept = open_with(changing_overnight(), address)
  sleep_until_morning()
  fresh = open_on_another_device(address)
  for tab in [slept, fresh] {
    match button {
      "Restore one" => restore(tab, json.encode(changing_overnight()))
      "Load the sample" => perform(tab, [:click(button), :click("Replace")])
      else => tab.click(button)
    }
  }

  expect outcome(slept) == outcome(fresh)
}

test "every screen moves to the new day when it's shown, or is used without having been hidden" {
  set_time_limit(2m)

  address = each("/", "/gaps", "/children", "/children/1", "/reports", "/settings")
  was_hidden = each(true, false)
  slept = open_with(changing_overnight(), address)
  evening = slept.screen()
  if was_hidden { slept.hide() }
  sleep_until_morning()
  if was_hidden { slept.show() } else { slept.click(css("h1")) }
  morning = slept.screen()
  expect morning != evening and morning == open_on_another_device(address).screen()
}
