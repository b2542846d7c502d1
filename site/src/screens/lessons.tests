import test_tabs { css }
import ../rules/fixtures { ada, bo, counting, cy, maps, teach }
import ../rules/lesson { Share }
import ../visits { midterm_troupe, open_with, saved_book }

with test_tabs

fn three_lessons() -> Daybook {
  var book = midterm_troupe()
  teach(edit book, 5, counting, came: [cy], understood: [ada], minutes: 25)
  share = Share { subject: :maths, minutes: 15 }
  teach(edit book, 8, maps, came: [bo, ada], minutes: 50, share: share)
  teach(edit book, 2, counting, understood: [cy])
  book
}

test "the lessons are listed latest first, and only this term's are added up" {
  tab = open_with(three_lessons(), "/lessons")
  expect tab.is_visible("2 lessons this term, 1 h 15 min in all")
  expect tab.texts(css(".day h2 small")) == ["Friday", "Tuesday", "Saturday, outside the term"]
  expect tab.texts(css(".lesson :is(h3, .subject-tag, footer p)")) == [
    "Maps", "Geography 35 min", "Maths 15 min", "Came: Ada and Bo",
    "Counting", "Maths 25 min", "Understood: Ada", "Came: Cy",
    "Counting", "Maths 30 min", "Understood: Cy",
  ]
}

test "the search finds a topic or a child" {
  tab = open_with(three_lessons(), "/lessons")
  tab.type("Search", "ada")
  expect tab.texts(css("h3")) == ["Maps", "Counting"]
  tab.type("Search", "count")
  expect tab.texts(css("h3")) == ["Counting", "Counting"]
  tab.type("Search", "lions")
  expect tab.is_visible("No lesson mentions “lions”.")
}

test "a correction changes what was corrected, and adds no lesson" {
  tab = open_with(three_lessons(), "/lessons")
  tab.click("Correct Maps on Jan 8")
  tab.click("Save")
  expect saved_book(tab) == three_lessons()
  tab.click("Correct Counting on Jan 5")
  tab.click("Ada: Came")
  tab.type("Town", "Ripon")
  tab.click("Save")
  expect not saved_book(tab).has_grasped(ada, counting) and saved_book(tab).lessons.size == 3
  expect tab.texts(css(".town")) == ["Ripon"]
}

test "the search finds a town or a note" {
  tab = open_with(three_lessons(), "/lessons")
  tab.click("Correct Maps on Jan 8")
  tab.type("Town", "Ripon")
  tab.type("Note", "In the lorry")
  tab.click("Save")
  tab.type("Search", each("ripon", "lorry"))
  expect tab.texts(css("h3")) == ["Maps"]
}

test "a deleted lesson can be brought back" {
  tab = open_with(three_lessons(), "/lessons")
  tab.click("Correct Maps on Jan 8")
  tab.click("Delete")
  expect tab.is_visible("1 lesson this term, 25 min in all")
  tab.click("Undo")
  expect saved_book(tab) == three_lessons()
}

test "a long daybook is shown a month of teaching at a time" {
  var book = midterm_troupe()
  for day in 1..=31 { teach(edit book, day, maps, came: [ada]) }
  tab = open_with(book, "/lessons")
  expect tab.count(css(".day")) == 30
  tab.click("Show earlier lessons")
  expect tab.count(css(".day")) == 31 and not tab.is_visible("Show earlier lessons")
}

test "an empty daybook says so" {
  tab = open_with(midterm_troupe(), "/lessons")
  expect tab.is_visible("No lessons yet. Log the first one when you've taught it.")
}
