// A child who leaves the troupe, on each screen that it changes. Today is March 1.
import test_tabs { css, open_tab }
import ./rules/fixtures { ada, after_winter, cy, february, leave }
import ./rules/ids { LessonId }
import ./visits { edit_child, fill_and_save, open_with, refusal, saved_book }

with test_tabs

test "a child can't leave before a lesson that they came to, and it can't be moved past that day" {
  tab = open_with(after_winter())
  edit_child(tab, ada, [("Left (optional)", "2027-02-15")])
  expect refusal(tab)
    == "Ada came to a lesson on February 16, 2027, so can't have left before that."
  expect saved_book(tab) == after_winter()
  fill_and_save(tab, [("Left (optional)", "2027-02-16")])
  expect saved_book(tab).children[ada].left == february(16)

  for button in ["Lessons", "Correct Maps on Feb 16", "Cy: Came"] { tab.click(button) }
  fill_and_save(tab, [("Date", "2027-02-17")])
  expect refusal(tab) == "Ada had left the troupe by that day, so can't be marked."
  expect tab.is_disabled("Ada: Came") and saved_book(tab).lessons == after_winter().lessons
  for button in ["Ada: Away", "Save"] { tab.click(button) }
  moved = saved_book(tab).lessons[LessonId(3)]
  expect moved.date == february(17) and moved.marks.keys() == [cy]
}

test "a child can leave on the day that they join, or in the future, but not before joining" {
  tab = open_with(after_winter())
  edit_child(tab, cy, [("Joined (optional)", "2027-04-02"), ("Left (optional)", "2027-04-01")])
  expect refusal(tab) == "A child can't leave before they've joined."
  fill_and_save(tab, [("Left (optional)", "2027-04-02")])
  edit_child(tab, cy, [("Joined (optional)", "2027-04-03")])
  expect refusal(tab) == "A child can't leave before they've joined."
  expect saved_book(tab).children[cy].left == saved_book(tab).children[cy].joined
}

test "a lesson's roll has a child up to their last day" {
  var book = after_winter()
  leave(edit book, cy, february(10))
  tab = open_with(book)
  tab.click("Log a lesson")
  for (date, is_on_roll) in [("2027-03-01", false), ("2027-02-11", false), ("2027-02-10", true)] {
    tab.type("Date", date)
    expect tab.texts(css(".pupil b")).has("Cy") == is_on_roll
  }

  tab.click("Cy: Came")
  fill_and_save(tab, [("Topic", "Maps")])
  expect saved_book(tab).last_came(cy) == february(10)
}

test "if one tab marks a child and another has them leave earlier, the later save is refused" {
  lesson = open_with(after_winter())
  for button in ["Log a lesson", "Cy: Came"] { lesson.click(button) }
  lesson.type("Topic", "Knots")
  child = open_tab("/children/3")
  child.click("Edit details and list")
  child.type("Left (optional)", "2027-02-10")

  tabs = [lesson, child]
  first = each(0, 1)
  tabs[first].click("Save")
  saved = saved_book(tabs[first])
  tabs[1 - first].click("Save")
  expect refusal(tabs[1 - first]).starts_with("Cy ")
  expect saved != after_winter() and saved_book(lesson) == saved
}
