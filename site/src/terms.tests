// Each term's letters, as later terms are started and worked on. Today is March 1.
import json
import test_tabs { BrowserTab, css, open_tab }
import time { Date }
import ./rules/child { Child }
import ./rules/daybook { Daybook }
import ./rules/fixtures {
  ada, adding, after_winter, bo, cy, february, fractions, in_spring, leave, maps, march, teach_on,
}
import ./rules/term { Term }
import ./visits {
  edit_child, fill_and_save, gap_count, open_with, refusal, restore, saved_book, start_spring,
}

with test_tabs

// Shows a term's letters, and returns the schools that have one.
fn schools_in(tab: BrowserTab, term: Str) -> List<Text> {
  tab.click("Reports")
  tab.type("Term to report on", "{term} term")
  tab.texts(css("[role=tab]"))
}

fn show(tab: BrowserTab, term: Str, school: Str) {
  _ = schools_in(tab, term)
  tab.click("{school} School")
}

// Each line about the children in a letter.
fn lines(tab: BrowserTab, term: Str, school: Str) -> List<Text> {
  show(tab, term, school)
  tab.texts(css(".letter :is(h3, .summary, dt, dd, .remark)"))
}

// Every letter of a term, on the screen and as text.
fn letters(tab: BrowserTab, term: Str) -> List<Text> {
  schools_in(tab, term).flat_map(school => {
    tab.click(school)
    tab.click("Download as text")
    tab.texts(css(".letter")) + [tab.downloads().last()?.text() else ""]
  })
}

fn log(tab: BrowserTab, date: Str, topic: Str, mark: Str) {
  for button in ["Log a lesson", mark] { tab.click(button) }
  fill_and_save(tab, [("Topic", topic), ("Date", date)])
}

test "starting a term leaves the old letters word for word, and Reports opens on the new one" {
  tab = open_with(after_winter())
  before = letters(tab, "Winter")
  start_spring(tab)
  tab.click("Reports")
  expect tab.is_visible("Spring term, March 1, 2027 to May 23, 2027")
  expect lines(tab, "Spring", "Hill") == [
    "Ada, age 7",
    "Ada came to 0 lessons, for 0 min in all. That is 2 h short of your target of 2 h. Of the 1 topic on your list, Ada has grasped 0.",
    "Attended, not yet grasped",
    "Adding",
    "Bo",
    "Bo came to 0 lessons, for 0 min in all. That is 4 h short of your target of 4 h. Of the 1 topic on your list, Bo has grasped 0.",
    "Not yet taught",
    "Fractions",
  ]
  expect letters(tab, "Winter") == before and before.size == 4
}

test "a lesson earns minutes in the term that has its date, and between terms only its marks count" {
  tab = open_with(in_spring())
  log(tab, "2027-02-26", "Maps", "Cy: Understood")
  expect lines(tab, "Winter", "Lake")[1..] == [
    "Cy came to 1 lesson, for 30 min in all. That is 30 min short of your target of 1 h. Of the 2 topics on your list, Cy has grasped 1.",
    "Time by subject",
    "Geography 30 min",
    "Grasped",
    "Maps",
    "Not yet taught",
    "Fractions",
  ]
  spring_lines = lines(tab, "Spring", "Lake")
  expect spring_lines[1..] == [
    "Cy came to 0 lessons, for 0 min in all. That is 1 h short of your target of 1 h. Of the 2 topics on your list, Cy has grasped 1.",
    "Grasped",
    "Maps",
    "Not yet taught",
    "Fractions",
  ]

  for button in ["Lessons", "Correct Maps on Feb 26"] { tab.click(button) }
  fill_and_save(tab, [("Date", "2027-02-27")])
  expect lines(tab, "Winter", "Lake")[1..] == [
    "Cy came to 0 lessons, for 0 min in all. That is 1 h short of your target of 1 h. Of the 2 topics on your list, Cy has grasped 0.",
    "Missed, to be made up",
    "Maps",
    "Not yet taught",
    "Fractions",
  ]
  expect lines(tab, "Spring", "Lake") == spring_lines
}

test "a lesson from before a term was started counts in it, until its first day is put off" {
  var book = after_winter()
  teach_on(edit book, march(1), adding, understood: [ada])
  tab = open_with(book)
  start_spring(tab)
  expect lines(tab, "Spring", "Hill")[1..6] == [
    "Ada came to 1 lesson, for 30 min in all. That is 1 h 30 min short of your target of 2 h. Of the 1 topic on your list, Ada has grasped 1.",
    "Time by subject",
    "Maths 30 min",
    "Grasped",
    "Adding",
  ]
  expect tab.has_text(css(".opening"), "so far this term, up to March 1, 2027.")
  expect lines(tab, "Winter", "Hill")[1..9] == [
    "Ada came to 3 lessons, for 1 h 30 min in all. That is 30 min short of your target of 2 h. Of the 3 topics on your list, Ada has grasped 2.",
    "Time by subject",
    "Maths 1 h; Geography 30 min",
    "Grasped",
    "Counting; Maps",
    "Attended, not yet grasped",
    "Adding",
    "A fine winter.",
  ]

  for button in ["Term and backups", "Change the term"] { tab.click(button) }
  fill_and_save(tab, [("First day", "2027-03-08")])
  expect lines(tab, "Spring", "Hill")[1].starts_with("Ada came to 0 lessons")
  for letter in letters(tab, "Spring") {
    expect letter.contains("up to March 1, 2027. The term hasn't begun.")
      and not letter.contains("so far")
  }
}

test "a child who left has a letter for that term, and for later ones once the date is cleared" {
  var book = after_winter()
  leave(edit book, cy, february(10))
  tab = open_with(book)
  start_spring(tab)
  expect lines(tab, "Winter", "Lake")[2..]
    == ["Last day with the troupe", "February 10, 2027", "Not yet taught", "Fractions; Maps"]
  expect schools_in(tab, "Spring") == ["Hill School"]

  edit_child(tab, cy, [("Left (optional)", "")])
  expect lines(tab, "Spring", "Lake")[1..] == [
    "Cy came to 0 lessons, for 0 min in all. That is 1 h short of your target of 1 h. Of the 2 topics on your list, Cy has grasped 0.",
    "Missed, to be made up",
    "Maps",
    "Not yet taught",
    "Fractions",
  ]
  expect gap_count(tab) == "3 gaps"
}

test "a school has a letter just if its child was with the troupe on some day of the term" {
  cases: List<(Date?, Date?, Text)> = [
    (march(1), none, "Spring"),
    (february(26), march(1), "Winter Spring"),
    (none, february(28), "Winter"),
  ]

  for (joined, left, expected) in cases {
    var book = in_spring()
    book.set_child(cy, Child { ..book.children[cy], joined, left })
    tab = open_with(book)
    expect ["Winter", "Spring"].filter(term => schools_in(tab, term).has("Lake School")).join(" ")
      == expected
  }
}

test "a term that nobody was there for says so" {
  var book = in_spring()
  for child in [ada, bo, cy] { leave(edit book, child, february(27)) }
  tab = open_with(book, "/reports")
  expect tab.is_visible("No child was with the troupe in this term, so it has no letters.")
  expect letters(tab, "Winter") == letters(open_with(after_winter()), "Winter")
}

test "two terms of one name are told apart by their first days" {
  var book = in_spring()
  book.set_term(book.term_id, Term { ..book.term, name: "Winter term" })
  expect open_with(book, "/reports").texts(css("option"))
    == ["Winter term, from Mar 1, 2027", "Winter term, from Jan 4, 2027"]
}
