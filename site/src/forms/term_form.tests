import json
import test_tabs { css, open_tab, role }
import ../readings { gap_count, refusal }
import ../rules/fixtures {
  ada, adding, after_winter, counting, end_on, february, fractions, in_spring, january, maps, march,
  spring, spring_term, teach, troupe, winter,
}
import ../rules/ids { TermId }
import ../steps { open_next_term, perform_and_save, start_spring }
import ../visits { midterm_troupe, open_with, saved_book }

with test_tabs

test "a teacher goes from the sample to her own first suggestion" {
  tab = open_tab("/")
  tab.click("Start my own daybook")
  tab.type("Your name, to sign the reports", "Ines")
  tab.click(role(:checkbox, "Keep the topics, as a start"))
  tab.click("Save")
  expect not tab.is_visible("Start my own daybook")

  tab.click("Add a child")
  tab.type("Name", "Ada")
  tab.type("Hours this term", "10")
  tab.type("Home school", "Hill School")
  tab.click("Save")
  tab.click("Add a topic")
  tab.type("Name", "Knots")
  tab.click(role(:checkbox, "Ada"))
  tab.click("Save")
  tab.reload()
  expect tab.texts(css(".poster h2")) == ["Knots"]
  expect saved_book(tab).curriculum.topics.size == 1
  tab.click("Reports")
  expect tab.is_visible("First term, March 1, 2027 to May 23, 2027")
  expect tab.is_visible("Ines, traveling teacher")
}

test "a new daybook can keep the sample's topics, and nothing else" {
  tab = open_tab("/")
  tab.click("Start my own daybook")
  tab.click("Save")
  book = saved_book(tab)
  expect book.curriculum.named("Fractions") is not none
  expect book.children.is_empty() and book.lessons.is_empty()
  expect book.teacher == "" and not book.is_sample
}

test "the next term starts the hours again, and keeps what was grasped" {
  var book = troupe()
  teach(edit book, 4, counting, understood: [ada])
  tab = open_with(book, "/children/1")
  expect tab.is_visible("30 min of 2 h")
  tab.click("Start the next term")
  tab.type("Term", "Spring term")
  tab.type("First day", "2027-02-01")
  tab.type("Last day", "2027-01-23")
  tab.click("Save")
  expect tab.is_visible("The term can't end before it begins.")
  tab.type("Last day", "2027-03-01")
  tab.click("Save")
  expect tab.is_visible("0 min of 2 h") and tab.texts(css(".grasped b")) == ["Counting"]
  expect not tab.is_visible("Start the next term")
}

test "renaming the term changes nothing else" {
  var book = troupe()
  book.teacher = "Ines"
  teach(edit book, 4, counting, understood: [ada])
  tab = open_with(book, "/settings")
  tab.click("Change the term")
  tab.type("Term", "Spring term")
  tab.click("Save")
  book.set_term(book.term_id, Term { ..book.term, name: "Spring term" })
  expect saved_book(tab) == book
}

test "the next term offers the day after this one, says what it will do, and can be undone" {
  tab = open_with(after_winter())
  open_next_term(tab)
  expect tab.value("First day") == "2027-02-27"
  expect tab.has_text(
    css("form"),
    "keeps their school, age and target, and their remark starts blank",
  )
  expect tab.has_text(css("form"), "topics that they hadn't grasped by the old term's last day")
  perform_and_save(tab, [
    :fill("Term", "Spring term"), :fill("First day", "2027-02-26"), :fill("Last day", "2027-05-23"),
  ])
  expect refusal(tab)
    == "Terms can't overlap or change order. This one has to begin after February 26, 2027."
  expect saved_book(tab) == after_winter()

  perform_and_save(tab, [:fill("First day", "2027-03-01")])
  expect saved_book(tab).term == spring_term()
  expect saved_book(tab).children.map((_, child) => child.list)
    == [[adding], [fractions], [fractions, maps]]
  tab.click("Children")
  expect tab.texts(css("tbody .hours")) == ["0 min of 2 h", "0 min of 4 h", "0 min of 1 h"]
  expect gap_count(tab) == "3 gaps"
  tab.click("Undo")
  expect saved_book(tab) == after_winter()
}

test "the next term is refused until this one's last day has come" {
  last = each(1, 2)
  var book = after_winter()
  book.teacher = "Ines"
  end_on(edit book, march(last))
  tab = open_with(book)
  open_next_term(tab)
  expect tab.value("First day") == "{march(last + 1)}"
  perform_and_save(tab, [:fill("Term", "Spring term"), :fill("Last day", "2027-05-23")])
  if last == 1 {
    expect saved_book(tab).term.first == march(2) and saved_book(tab).teacher == "Ines"
  } else {
    expect refusal(tab)
      == "The next term can't be started until the last day of Winter term, March 2, 2027."
    expect saved_book(tab) == book
  }
}

test "an earlier term can be corrected, up to the day before the next" {
  tab = open_with(in_spring(), "/settings")
  tab.click("Change Winter term")
  perform_and_save(tab, [:fill("Term", "Deep winter"), :fill("Last day", "2027-03-01")])
  expect refusal(tab) == "Terms can't overlap or change order. It has to end before March 1, 2027."
  perform_and_save(tab, [:fill("Last day", "2027-02-28")])
  expect tab.texts(css(".list div")).map(it => it.ends_with("January 4, 2027 to February 28, 2027"))
    == [true]
  var book = in_spring()
  book.set_term(winter, Term { ..after_winter().term, name: "Deep winter", last: february(28) })
  expect saved_book(tab) == book

  tab.click("Change the term")
  perform_and_save(tab, [:fill("First day", "2026-09-01"), :fill("Last day", "2026-12-18")])
  expect refusal(tab)
    == "Terms can't overlap or change order. This one has to begin after February 28, 2027."
}

test "a term between two others can fill the time between them, and is told of both" {
  var book = midterm_troupe()
  end_on(edit book, january(29))
  book.start_term(
    TermId(2),
    Term { name: "February tour", first: february(1), last: february(26) },
    march(1),
  )
  book.start_term(spring, spring_term(), march(1))
  tab = open_with(book, "/settings")
  tab.click("Change February tour")
  perform_and_save(tab, [:fill("First day", "2027-01-29")])
  expect refusal(tab)
    == "Terms can't overlap or change order. This one has to begin after January 29, 2027. It has to end before March 1, 2027."
  perform_and_save(tab, [:fill("First day", "2027-01-30"), :fill("Last day", "2027-02-28")])
  expect tab.is_visible("Term saved.")
  expect saved_book(tab).find_term(TermId(2))
    == Term { name: "February tour", first: january(30), last: february(28) }
}

test "a refusal gives the dates that are saved, even if this tab hasn't heard of them" {
  tab = open_with(after_winter(), "/settings")
  tab.click("Change the term")
  tab.store(:unsent, "daybook", json.encode(in_spring()), is_heard: false)
  perform_and_save(tab, [:fill("Last day", "2027-03-05")])
  expect refusal(tab) == "Terms can't overlap or change order. It has to end before March 1, 2027."
}

test "a term's form saves to its own term, and two tabs can't both start the next" {
  correcting = open_with(after_winter(), "/settings")
  correcting.click("Change the term")
  starting = open_tab("/")
  open_next_term(starting)
  start_spring(open_tab("/"))

  perform_and_save(correcting, [:fill("Term", "Deep winter")])
  perform_and_save(starting, [
    :fill("Term", "Summer term"), :fill("First day", "2027-06-01"), :fill("Last day", "2027-07-01"),
  ])
  expect refusal(starting).starts_with("The terms have changed since this form was opened.")
  expect saved_book(starting).terms_from_newest().map(it => it.1.name)
    == ["Spring term", "Deep winter"]
}

test "a new daybook has none of the old one's terms" {
  tab = open_with(in_spring(), "/settings")
  tab.click("Start a new daybook")
  perform_and_save(tab, [:fill("First day", "2027-01-01")])
  expect saved_book(tab).terms_from_newest().map(it => it.1.name) == ["First term"]
}
