// The device sleeps with the page open, so its date moves on while none of the page's timers run.
import test_tabs { BrowserTab }
import time { Date }
import ./calendar { Calendar }
import ./rules/daybook { Daybook }
import ./rules/fixtures { end_on, march }
import ./visits { fill_and_save, midterm_troupe, open_next_term, open_with, refusal, saved_book }

shared type FakeCalendar { day: Date }

FakeCalendar is Calendar {
  fn today(self) -> Date { @day }
}

with test_tabs, Calendar = FakeCalendar { day: march(1) }

fn sleep_until_morning() { Calendar.day = march(2) }

fn lesson_dates(tab: BrowserTab) -> List<Text> {
  saved_book(tab).lessons.values().map(it => "{it.date}")
}

test "a lesson that's logged just after waking is on the new day, and the next day is refused" {
  tab = open_with(midterm_troupe())
  sleep_until_morning()
  tab.click("Log this lesson")
  expect tab.value("Date") == "2027-03-02"
  tab.click("Save")
  tab.click("Log this lesson")
  fill_and_save(tab, [("Date", "2027-03-03")])
  expect refusal(tab).starts_with("That day hasn't come yet.")
  expect lesson_dates(tab) == ["2027-03-02"]
}

test "a form that was open before the sleep keeps its date, and accepts the new day" {
  tab = open_with(midterm_troupe())
  tab.click("Log this lesson")
  is_heard = each(false, true)
  if is_heard { tab.hide() }
  sleep_until_morning()
  if is_heard { tab.show() }
  expect tab.value("Date") == "2027-03-01"
  fill_and_save(tab, [("Date", "2027-03-02")])
  expect lesson_dates(tab) == ["2027-03-02"]
}

fn ending_on_march_2() -> Daybook {
  var book = midterm_troupe()
  end_on(edit book, march(2))
  book
}

test "the bill moves on as soon as the page is shown again" {
  tab = open_with(ending_on_march_2())
  expect tab.is_visible("Tuesday, Mar 2")
  tab.hide()
  sleep_until_morning()
  tab.show()
  expect tab.is_visible("Tomorrow's bill") and tab.is_visible("Wednesday, Mar 3")
}

test "the next term can be started on waking, if that's this one's last day" {
  tab = open_with(ending_on_march_2())
  sleep_until_morning()
  open_next_term(tab)
  fill_and_save(tab, [("Term", "Spring term"), ("Last day", "2027-05-23")])
  expect refusal(tab) == "" and saved_book(tab).term.first == march(3)
}
