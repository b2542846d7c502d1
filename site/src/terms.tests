// Each term's letters, as later terms are started and worked on. Today is March 1.
import json
import test_tabs { BrowserTab, css, open_tab, role }
import time { Date }
import ./readings {
  facts_of, gap_count, letter_lines, refusal, schools_in, show_letter, whole_letters,
}
import ./rules/child { Child }
import ./rules/curriculum { Topic }
import ./rules/fixtures {
  ada, adding, after_winter, bo, cy, february, fractions, in_spring, leave, maps, march, teach_on,
  winter,
}
import ./rules/ids { ChildId, TopicId }
import ./rules/term { Term }
import ./steps {
  download_backup, edit_child, edit_lesson, edit_topic, open_child, open_topic, perform,
  perform_and_save, pick, remark, restore, start_spring,
}
import ./visits { open_with, saved_book }

with test_tabs

fn log(tab: BrowserTab, date: Str, topic: Str, mark: Str) {
  for button in ["Log a lesson", mark] { tab.click(button) }
  perform_and_save(tab, [:fill("Topic", topic), :fill("Date", date)])
}

test "starting a term leaves the old letters word for word, and Reports opens on the new one" {
  tab = open_with(after_winter())
  before = whole_letters(tab, "Winter")
  start_spring(tab)
  tab.click("Reports")
  expect tab.is_visible("Spring term, March 1, 2027 to May 23, 2027")
  expect letter_lines(tab, "Spring", "Hill") == [
    "Ada, age 7",
    "Ada came to 0 lessons, for 0 min in all. That is 2 h short of your target of 2 h. Of the 1 topic on your list, Ada has grasped 0.",
    "Attended, not yet grasped",
    "Adding",
    "Bo",
    "Bo came to 0 lessons, for 0 min in all. That is 4 h short of your target of 4 h. Of the 1 topic on your list, Bo has grasped 0.",
    "Not yet taught",
    "Fractions",
  ]
  expect whole_letters(tab, "Winter") == before and before.size == 4
}

test "a lesson earns minutes in the term that has its date, and between terms only its marks count" {
  tab = open_with(in_spring())
  log(tab, "2027-02-26", "Maps", "Cy: Understood")
  expect letter_lines(tab, "Winter", "Lake")[1..] == [
    "Cy came to 1 lesson, for 30 min in all. That is 30 min short of your target of 1 h. Of the 2 topics on your list, Cy has grasped 1.",
    "Time by subject",
    "Geography 30 min",
    "Grasped",
    "Maps",
    "Not yet taught",
    "Fractions",
  ]
  spring_lines = letter_lines(tab, "Spring", "Lake")
  expect spring_lines[1..] == [
    "Cy came to 0 lessons, for 0 min in all. That is 1 h short of your target of 1 h. Of the 2 topics on your list, Cy has grasped 1.",
    "Grasped",
    "Maps",
    "Not yet taught",
    "Fractions",
  ]

  edit_lesson(tab, "Maps on Feb 26", [:fill("Date", "2027-02-27")])
  expect letter_lines(tab, "Winter", "Lake")[1..] == [
    "Cy came to 0 lessons, for 0 min in all. That is 1 h short of your target of 1 h. Of the 2 topics on your list, Cy has grasped 0.",
    "Missed, to be made up",
    "Maps",
    "Not yet taught",
    "Fractions",
  ]
  expect letter_lines(tab, "Spring", "Lake") == spring_lines
}

test "a lesson from before a term was started counts in it, until its first day is put off" {
  var book = after_winter()
  teach_on(edit book, march(1), adding, understood: [ada])
  tab = open_with(book)
  start_spring(tab)
  expect letter_lines(tab, "Spring", "Hill")[1..6] == [
    "Ada came to 1 lesson, for 30 min in all. That is 1 h 30 min short of your target of 2 h. Of the 1 topic on your list, Ada has grasped 1.",
    "Time by subject",
    "Maths 30 min",
    "Grasped",
    "Adding",
  ]
  expect tab.has_text(css(".opening"), "so far this term, up to March 1, 2027.")
  expect letter_lines(tab, "Winter", "Hill")[1..9] == [
    "Ada came to 3 lessons, for 1 h 30 min in all. That is 30 min short of your target of 2 h. Of the 3 topics on your list, Ada has grasped 2.",
    "Time by subject",
    "Maths 1 h; Geography 30 min",
    "Grasped",
    "Counting; Maps",
    "Attended, not yet grasped",
    "Adding",
    "A fine winter.",
  ]

  for button in ["Term and backups", "Change the term"] { tab.click(button) }
  perform_and_save(tab, [:fill("First day", "2027-03-08")])
  expect letter_lines(tab, "Spring", "Hill")[1].starts_with("Ada came to 0 lessons")
  for letter in whole_letters(tab, "Spring") {
    expect letter.contains("up to March 1, 2027. The term hasn't begun.")
      and not letter.contains("so far")
  }
}

test "a child who left has a letter for that term, and for later ones once the date is cleared" {
  var book = after_winter()
  leave(edit book, cy, february(10))
  tab = open_with(book)
  start_spring(tab)
  expect letter_lines(tab, "Winter", "Lake")[2..]
    == ["Last day with the troupe", "February 10, 2027", "Not yet taught", "Fractions; Maps"]
  expect schools_in(tab, "Spring") == ["Hill School"]

  edit_child(tab, cy, [:fill("Left (optional)", "")])
  expect letter_lines(tab, "Spring", "Lake")[1..] == [
    "Cy came to 0 lessons, for 0 min in all. That is 1 h short of your target of 1 h. Of the 2 topics on your list, Cy has grasped 0.",
    "Missed, to be made up",
    "Maps",
    "Not yet taught",
    "Fractions",
  ]
  expect gap_count(tab) == "3 gaps"
}

test "a school has a letter just if its child was with the troupe on some day of the term" {
  cases: List<(Date?, Date?, Text)> = [
    (march(1), none, "Spring"),
    (february(26), march(1), "Winter Spring"),
    (none, february(28), "Winter"),
  ]

  for (joined, left, expected) in cases {
    var book = in_spring()
    book.set_child(cy, Child { ..book.children[cy], joined, left })
    tab = open_with(book)
    expect ["Winter", "Spring"].filter(term => schools_in(tab, term).has("Lake School")).join(" ")
      == expected
  }
}

test "a term that nobody was there for says so" {
  var book = in_spring()
  for child in [ada, bo, cy] { leave(edit book, child, february(27)) }
  tab = open_with(book, "/reports")
  expect tab.is_visible("No child was with the troupe in this term, so it has no letters.")
  expect whole_letters(tab, "Winter") == whole_letters(open_with(after_winter()), "Winter")
}

test "two terms of one name are told apart by their first days" {
  var book = in_spring()
  book.set_term(book.term_id, Term { ..book.term, name: "Winter term" })
  expect open_with(book, "/reports").texts(css("option"))
    == ["Winter term, from Mar 1, 2027", "Winter term, from Jan 4, 2027"]
}

test "an earlier letter corrects a child's school, age, target, list and remark for that term alone" {
  tab = open_with(in_spring())
  spring_letters = whole_letters(tab, "Spring")
  show_letter(tab, "Winter", "Lake")
  tab.click("Write a remark on Cy")
  expect tab.has_text(css("form"), "are for Winter term alone.")
  expect not tab.is_visible("Name") and not tab.is_visible("Remove")
  tab.click("Remove: Fractions")
  perform_and_save(tab, [
    :fill("Home school", "Dale School"),
    :fill("Age (optional)", "9"),
    :fill("Hours this term", "3"),
    :fill(remark, "Often away."),
  ])
  expect letter_lines(tab, "Winter", "Dale") == [
    "Cy, age 9",
    "Cy came to 0 lessons, for 0 min in all. That is 3 h short of your target of 3 h. Of the 1 topic on your list, Cy has grasped 0.",
    "Missed, to be made up",
    "Maps",
    "Often away.",
  ]
  expect whole_letters(tab, "Spring") == spring_letters
    and saved_book(tab).children == in_spring().children
}

test "an earlier letter follows a child's name, what they already knew, and a topic's name" {
  tab = open_with(in_spring())
  edit_child(tab, cy, [:fill("Already knew", "Maps"), :fill("Name", "Cyrus")])
  edit_topic(tab, "Fractions", [:fill("Name", "Halves")])
  found = letter_lines(tab, "Winter", "Lake")
  expect found[0] == "Cyrus" and found[2..] == ["Grasped", "Maps", "Not yet taught", "Halves"]
}

test "a child's form saves to the term that it was opened for, though another has been started" {
  tab = open_with(after_winter(), "/children/1")
  tab.click("Edit details and list")
  tab.type(remark, "Well done.")
  tab.type("Joined (optional)", "2027-01-02")
  other = open_tab("/")
  start_spring(other)
  edit_child(other, ada, [:fill("Hours this term", "5")])
  tab.click("Save")
  expect letter_lines(tab, "Winter", "Hill").has("Well done.")
  book = saved_book(tab)
  expect book.enrollment(winter, ada)
    == Child { ..after_winter().children[ada], remark: "Well done." }.enrollment()
  expect book.children[ada]
    == Child { ..in_spring().children[ada], target_hours: 5, joined: Date.of(2027, 1, 2) }
}

test "so does a topic's form, but a new child only goes in the newest term" {
  (topic, child) = (open_with(after_winter()), open_tab("/children"))
  open_topic(topic, "Maps")
  for name in ["Bo", "Cy"] { topic.click(role(:checkbox, name)) }
  child.click("Add a child")
  start_spring(open_tab("/"))
  perform_and_save(child, [
    :fill("Name", "Di"), :fill("Home school", "Dale School"), :fill("Hours this term", "1"),
  ])
  expect not topic.is_visible(role(:checkbox, "Di"))
  topic.click("Save")

  book = saved_book(topic)
  expect book.earlier[winter].enrolled.map((_, it) => it.list.has(maps)) == [true, true, false]
  expect book.children.map((_, it) => it.list) == [[adding], [fractions], [fractions, maps], []]
}

test "once another term has started, open forms save names to both terms, and the rest to their own" {
  (child, topic) = (open_with(after_winter()), open_tab("/"))
  open_child(child, cy)
  perform(child, [:fill("Name", "Cyrus"), :fill("Home school", "Dale School")])
  open_topic(topic, "Maps")
  perform(topic, [:fill("Name", "Charts"), :click(role(:checkbox, "Cy"))])
  start_spring(open_tab("/"))
  for tab in [child, topic] { tab.click("Save") }

  expect schools_in(topic, "Winter") == ["Hill School", "Dale School"]
  expect facts_of(topic, "Dale", "Cyrus") == "Not yet taught: Fractions"
  spring_lines = letter_lines(topic, "Spring", "Lake")
  expect spring_lines[0] == "Cyrus"
  expect spring_lines[2..] == ["Missed, to be made up", "Charts", "Not yet taught", "Fractions"]
}

test "a topic's form that saves to an earlier term leaves each topic once on that term's lists" {
  tab = open_with(after_winter())
  open_topic(tab, "Maps")
  tab.store(:unsent, "daybook", json.encode(in_spring()).replace(`"list":[2,3]`, `"list":[2,3,2]`))
  expect saved_book(tab) != in_spring()
  tab.click("Save")
  expect saved_book(tab) == in_spring()
}

test "a form for a term that has been undone saves nothing" {
  other = open_with(after_winter())
  start_spring(other)
  (child, topic, term) = (open_tab("/children/1"), open_tab("/"), open_tab("/settings"))
  child.click("Edit details and list")
  open_topic(topic, "Maps")
  topic.click(role(:checkbox, "Bo"))
  term.click("Change the term")
  other.click("Undo")
  if each(false, true) { start_spring(other) }

  before = saved_book(other)
  perform_and_save(child, [:fill(remark, "Flying.")])
  perform_and_save(term, [:fill("Term", "Early summer")])
  topic.click("Save")
  for tab in [child, topic, term] { expect refusal(tab).contains("no longer in the daybook") }
  expect saved_book(other) == before
}

test "removing a child asks first just if they're in an earlier term" {
  var book = in_spring()
  book.set_child(ChildId(4), Child { name: "Di", school: "Dale School", target_hours: 1 })
  tab = open_with(book, "/children/1")
  for button in ["Edit details and list", "Remove"] { tab.click(button) }
  expect tab.is_visible("Remove Ada from every term?")
  tab.click(css("[role=alertdialog] button", text: "Cancel"))
  expect saved_book(tab) == book
  for button in ["Remove", "Remove from every term"] { tab.click(button) }
  expect tab.address() == "/children" and tab.count(css("dialog")) == 0
  for term in ["Winter", "Spring"] { expect letter_lines(tab, term, "Hill")[0] == "Bo" }

  tab.visit("/children/4")
  for button in ["Edit details and list", "Remove"] { tab.click(button) }
  expect saved_book(tab).children.keys() == [bo, cy]
}

test "removing a child asks even if this tab hasn't heard that a term was started" {
  tab = open_with(after_winter(), "/children/1")
  tab.store(:unsent, "daybook", json.encode(in_spring()), is_heard: false)
  for button in ["Edit details and list", "Remove"] { tab.click(button) }
  expect tab.is_visible("Remove Ada from every term?") and saved_book(tab) == in_spring()
}

fn work_on_spring(tab: BrowserTab) {
  start_spring(tab)
  edit_child(tab, ada, [
    :fill("Age (optional)", "8"),
    :fill("Home school", "Lake School"),
    :fill("Hours this term", "5"),
    :fill("The school's list", "Fractions"),
    :fill(remark, "Flying."),
  ])
  log(tab, "2027-03-01", "Adding", "Ada: Understood")
  for button in ["Children", "Add a child"] { tab.click(button) }
  perform_and_save(tab, [
    :fill("Name", "Di"), :fill("Home school", "Dale School"), :fill("Hours this term", "1"),
  ])
}

test "work on a later term changes its own letters, and no earlier one" {
  set_time_limit(2m)

  tab = open_with(after_winter())
  before = whole_letters(tab, "Winter")
  work_on_spring(tab)
  expect whole_letters(tab, "Winter") == before and before[0].contains("Ada, age 7")
  expect schools_in(tab, "Spring") == ["Lake School", "Hill School", "Dale School"]
  show_letter(tab, "Spring", "Hill")
  expect tab.texts(css(".letter h3")) == ["Bo"]
  expect letter_lines(tab, "Spring", "Lake")[..10] == [
    "Ada, age 8",
    "Ada came to 1 lesson, for 30 min in all. That is 4 h 30 min short of your target of 5 h. Of the 2 topics on your list, Ada has grasped 1.",
    "Time by subject",
    "Maths 30 min",
    "Grasped",
    "Adding",
    "Not yet taught",
    "Fractions",
    "Flying.",
    "Cy",
  ]

  open_topic(tab, "Fractions")
  for name in ["Ada", "Bo", "Cy"] { tab.click(role(:checkbox, name)) }
  tab.click("Save")
  expect saved_book(tab).children.all((_, child) => not child.list.has(fractions))
  for button in ["Edit", "Delete"] { tab.click(button) }
  expect refusal(tab) == "This topic is on a list from an earlier term, so it has to stay."
  tab.click("Cancel")
  expect whole_letters(tab, "Winter") == before
}

test "a backup carries every letter of every term to another device" {
  set_time_limit(2m)

  laptop = open_with(after_winter())
  work_on_spring(laptop)
  edit_child(laptop, bo, [:fill("Left (optional)", "2027-03-01")])
  laptop.click("Term and backups")
  phone = open_tab("/settings", browser: "phone")
  restore(phone, download_backup(laptop))
  expect phone.has_text(css("dialog"), "It has 4 children and 4 lessons, in 2 terms.")
  phone.click("Replace")
  for term in ["Winter", "Spring"] {
    expect whole_letters(phone, term) == whole_letters(laptop, term)
  }

  expect letter_lines(phone, "Spring", "Hill")[2..4]
    == ["Last day with the troupe", "March 1, 2027"]
  expect not letter_lines(phone, "Winter", "Hill").has("Last day with the troupe")
}

test "a form that's refused saves none of its fields, in either term" {
  var book = after_winter()
  book.set_topic(TopicId(5), Topic { name: "Knots", subject: :arts })
  tab = open_with(book, "/children/1")
  tab.click("Edit details and list")
  pick(tab, "Already knew", "kno", "Knots")
  other = open_tab("/")
  start_spring(other)
  open_topic(other, "Knots")
  other.click("Delete")
  before = saved_book(other)
  perform_and_save(tab, [:fill(remark, "Well done.")])
  expect refusal(tab).contains("no longer in the daybook") and saved_book(tab) == before
}
