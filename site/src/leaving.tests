// A child who leaves the troupe, on each screen that it changes. Today is March 1.
import test_tabs { css, open_tab, wait }
import ./readings { gap_count, refusal, roll }
import ./rules/child { Child }
import ./rules/fixtures { ada, after_winter, bo, cy, february, january, leave, march }
import ./rules/ids { LessonId }
import ./steps { edit_child, edit_lesson, perform_and_save }
import ./visits { midterm_troupe, open_with, saved_book }

with test_tabs

test "a child can't leave before a lesson that they came to, and it can't be moved past that day" {
  tab = open_with(after_winter())
  edit_child(tab, ada, [:fill("Left (optional)", "2027-02-15")])
  expect refusal(tab)
    == "Ada came to a lesson on February 16, 2027, so can't have left before that."
  expect saved_book(tab) == after_winter()
  perform_and_save(tab, [:fill("Left (optional)", "2027-02-16")])
  expect saved_book(tab).children[ada].left == february(16)

  edit_lesson(tab, "Maps on Feb 16", [:click("Cy: Came"), :fill("Date", "2027-02-17")])
  expect refusal(tab) == "Ada had left the troupe by that day, so can't be marked."
  expect tab.is_disabled("Ada: Came") and saved_book(tab).lessons == after_winter().lessons
  for button in ["Ada: Away", "Save"] { tab.click(button) }
  moved = saved_book(tab).lessons[LessonId(3)]
  expect moved.date == february(17) and moved.marks.keys() == [cy]
}

test "a child can leave on the day that they join, or in the future, but not before joining" {
  tab = open_with(after_winter())
  edit_child(tab, cy, [
    :fill("Joined (optional)", "2027-04-02"), :fill("Left (optional)", "2027-04-01"),
  ])
  expect refusal(tab) == "A child can't leave before they've joined."
  perform_and_save(tab, [:fill("Left (optional)", "2027-04-02")])
  edit_child(tab, cy, [:fill("Joined (optional)", "2027-04-03")])
  expect refusal(tab) == "A child can't leave before they've joined."
  expect saved_book(tab).children[cy].left == saved_book(tab).children[cy].joined
}

test "a lesson's roll has a child up to their last day" {
  var book = after_winter()
  leave(edit book, cy, february(10))
  tab = open_with(book)
  tab.click("Log a lesson")
  for (date, is_on_roll) in [("2027-03-01", false), ("2027-02-11", false), ("2027-02-10", true)] {
    tab.type("Date", date)
    expect tab.texts(css(".pupil b")).has("Cy") == is_on_roll
  }

  tab.click("Cy: Came")
  perform_and_save(tab, [:fill("Topic", "Maps")])
  expect saved_book(tab).last_came(cy) == february(10)
}

test "if one tab marks a child and another has them leave earlier, the later save is refused" {
  lesson = open_with(after_winter())
  for button in ["Log a lesson", "Cy: Came"] { lesson.click(button) }
  lesson.type("Topic", "Knots")
  child = open_tab("/children/3")
  child.click("Edit details and list")
  child.type("Left (optional)", "2027-02-10")

  tabs = [lesson, child]
  first = each(0, 1)
  tabs[first].click("Save")
  saved = saved_book(tabs[first])
  tabs[1 - first].click("Save")
  expect refusal(tabs[1 - first]).starts_with("Cy ")
  expect saved != after_winter() and saved_book(lesson) == saved
}

test "a child who has left is out of the plan, the gaps and the map's counts, until it's cleared" {
  tab = open_with(after_winter())
  expect gap_count(tab) == "3 gaps"
  edit_child(tab, cy, [:fill("Left (optional)", "2027-02-10")])
  expect tab.texts(css(".gaps b")) == ["Counting"]
  expect gap_count(tab) == "1 gap" and tab.texts(css(".group :is(h3, b)")) == ["Adding", "Ada"]
  tab.click("Who has covered what")
  expect tab.has_text(css("thead"), "Bo") and not tab.has_text(css("thead"), "Cy")

  tab.click("Plan")
  for day in ["Today", "Tomorrow"] {
    tab.click(day)
    expect tab.texts(css(".poster :is(h2, b), .ticket :is(h3, p)"))
      == ["Adding", "Ada", "Fractions", "Bo"]
    expect not tab.has_text(css("main"), "Cy")
  }

  tab.click("Topics")
  expect tab.texts(css(".box small")) == ["2/2", "1/2", "0/2", "1/2"]
  tab.click(css(".box", showing: "Counting"))
  expect tab.texts(css("aside b")) == ["Ada", "Bo"]

  edit_child(tab, cy, [:fill("Left (optional)", "")])
  expect gap_count(tab) == "3 gaps" and saved_book(tab) == after_winter()
}

test "a child whose last day is today is on today's bill, and not on tomorrow's" {
  tab = open_with(after_winter())
  edit_child(tab, bo, [:fill("Left (optional)", "2027-03-01")])
  tab.click("Plan")
  expect not tab.has_text(css("main"), "Bo")
  tab.click("Today")
  expect tab.texts(css(".rest :is(h3, p)")) == ["Adding", "Ada", "Fractions", "Bo"]
  tab.click("Log Fractions")
  expect roll(tab) == ["Away", "Came", "Away"]
}

test "a child's gaps are shown until their last day has passed" {
  var book = after_winter()
  leave(edit book, cy, march(1))
  tab = open_with(book)
  expect gap_count(tab) == "3 gaps"
  wait(24h)
  expect gap_count(tab) == "1 gap"
}

test "an empty bill doesn't say that those who have left are rehearsing" {
  var book = after_winter()
  for child in [ada, bo, cy] { leave(edit book, child, february(20)) }
  expect open_with(book).has_text(css(".empty"), "The ring is empty.")
  book.set_child(cy, Child { ..book.children[cy], joined: march(9), left: none })
  expect open_with(book).is_visible("None of the children has joined yet.")
}

test "Children lists those who have left apart, and their page still opens" {
  var book = after_winter()
  leave(edit book, bo, march(1))
  leave(edit book, cy, february(10))
  tab = open_with(book, "/children")
  expect tab.texts(css("main > .panel tbody b")) == ["Ada", "Bo"]
  expect tab.texts(css(".gone tbody b")) == ["Cy"]
  expect tab.texts(css(".gone tbody tr > :nth-child(n + 4)"))
    == ["0 min of 1 h", "1 h behind", "0 of 2", "Feb 10, 2027"]
  tab.click(css(".gone a"))
  expect tab.texts(css("hgroup > *")) == ["Cy", "Lake School · Last day February 10, 2027"]
}

test "a child's pace runs to their last day, and there's none if that was before the term" {
  // Bo's 4 h are spread over 80 days, of which 56 are over.
  var book = midterm_troupe()
  leave(edit book, bo, march(24))
  leave(edit book, cy, january(3))
  tab = open_with(book, "/children/2")
  expect tab.is_visible("0 min of 4 h") and tab.is_visible("2 h 48 min behind")
  expect tab.attribute(css(".pace"), "x2") == "80" and tab.attribute(css(".pace"), "y2") == "240"
  tab.visit("/children/3")
  expect tab.is_visible("0 min of 1 h") and tab.is_visible("Left before this term")
  expect tab.count(css(".pace")) == 0
}
