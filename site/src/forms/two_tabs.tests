import test_tabs { BrowserTab, css, open_blank_tab, open_tab }
import time { Date }
import ../readings { facts_of, refusal, show_letter, summary_of }
import ../rules/child { Child }
import ../rules/curriculum { Topic }
import ../rules/daybook { Daybook }
import ../rules/fixtures {
  ada, adding, bo, counting, cy, february, fractions, in_spring, january, maps, teach, teach_on,
}
import ../rules/ids { LessonId }
import ../rules/lesson { Lesson, Mark, Share }
import ../rules/term { Term }
import ../steps { Step, open_child, open_lesson, open_topic, perform, remark }
import ../visits { midterm_troupe, open_with, saved_book }

with test_tabs

// The forms for Maps, for Bo, for the only lesson and for the term.
type Form = topic | child | lesson | term

const edits: List<(Form, Step)> = [
  (:child, :fill("Name", "Bob")),
  (:child, :fill("Age (optional)", "9")),
  (:child, :fill("Joined (optional)", "2027-01-02")),
  (:child, :fill("Left (optional)", "2027-01-30")),
  (:child, :fill("Home school", "Dale School")),
  (:child, :fill("Hours this term", "7")),
  (:child, :click("Remove: Adding")),
  (:child, :click("Remove: Counting")),
  (:child, :fill(remark, "Bo juggles.")),
  (:topic, :fill("Name", "Maps and charts")),
  (:topic, :fill("Subject", "history")),
  (:topic, :click("Remove: Counting")),
  (:topic, :click("Bo")),
  (:topic, :click("Cy")),
  (:lesson, :fill("Topic", "Fractions")),
  (:lesson, :fill("Date", "2027-01-09")),
  (:lesson, :fill("Minutes", "50")),
  (:lesson, :fill("Second subject", "arts")),
  (:lesson, :fill("Town", "Ripon")),
  (:lesson, :fill("Note", "In the lorry")),
  (:lesson, :click("Ada: Understood")),
  (:lesson, :click("Cy: Away")),
  (:term, :fill("Your name, to sign the reports", "Ines")),
  (:term, :fill("Term", "Spring term")),
  (:term, :fill("First day", "2027-01-01")),
  (:term, :fill("Last day", "2027-05-01")),
]

fn before_the_edits() -> Daybook {
  var book = midterm_troupe()
  book.set_topic(maps, Topic { name: "Maps", subject: :geography, builds_on: [counting, adding] })
  teach(edit book, 4, maps, came: [ada, cy], share: Share { subject: :health, minutes: 10 })
  book
}

fn after_the_edits() -> Daybook {
  var book = midterm_troupe()
  book.teacher = "Ines"
  book.set_term(book.term_id, Term {
    name: "Spring term",
    first: january(1),
    last: Date { year: 2027, month: 5, day: 1 },
  })

  book.set_topic(maps, Topic { name: "Maps and charts", subject: :history, builds_on: [adding] })
  book.set_child(cy, Child { ..book.children[cy], list: [fractions] })
  book.set_child(bo, Child {
    name: "Bob",
    age: 9,
    joined: january(2),
    left: january(30),
    school: "Dale School",
    target_hours: 7,
    list: [fractions, maps],
    remark: "Bo juggles.",
  })

  book.set_lesson(LessonId(1), Lesson {
    date: january(9),
    topic: fractions,
    minutes: 50,
    marks: Map.of([ada], child => (child, Mark.understood)),
    share: Share { subject: :arts, minutes: 16 },
    town: "Ripon",
    note: "In the lorry",
  })

  book
}

fn fill_in(tab: BrowserTab, form: Form, chosen: [(Form, Step)]) {
  tab.visit("/settings")
  match form {
    :child => open_child(tab, bo)
    :topic => open_topic(tab, "Maps")
    :lesson => for target in ["Lessons", css(".lesson button")] { tab.click(target) }
    :term => tab.click("Change the term")
  }

  for (_, step) in chosen.filter(it => it.0 == form) {
    perform(tab, [step])
    tab.focus("Save")
  }
}

test "half of the edits wait in open forms while the rest are saved, and none is lost" {
  set_time_limit(4m)

  half = each(0, 1)
  waiting = edits.chunks(2).filter_map(pair => pair.get(half))
  busy_tab = open_with(before_the_edits())
  waiting_tabs = Form.all.map(form => {
    tab = open_blank_tab()
    fill_in(tab, form, waiting)
    tab
  })

  for form in Form.all {
    fill_in(busy_tab, form, edits.filter(it => not waiting.has(it)))
    busy_tab.click("Save")
  }

  for tab in waiting_tabs { tab.click("Save") }
  expect saved_book(busy_tab) == after_the_edits()
}

test "a lesson and a topic that another tab has deleted are added again by their open forms" {
  var book = midterm_troupe()
  teach_on(edit book, february(16), counting, came: [cy], understood: [ada], minutes: 40)
  (lesson, topic, other) = (open_with(book), open_tab("/"), open_tab("/"))
  open_lesson(lesson, "Counting on Feb 16")
  lesson.type("Note", "In the lorry")
  open_topic(topic, "Maps")
  topic.type("Name", "Charts")

  open_lesson(other, "Counting on Feb 16")
  other.click("Delete")
  open_topic(other, "Maps")
  other.click("Delete")
  expect lesson.texts(css("form h2")) == ["Log a lesson"]
  expect topic.texts(css("form h2")) == ["Add a topic"]

  for tab in [lesson, topic] { tab.click("Save") }
  expect saved_book(topic).lessons.values()
    == [Lesson { ..book.lessons[LessonId(1)], note: "In the lorry" }]
  expect facts_of(topic, "Hill", "Ada").ends_with("Not yet taught: Adding; Charts")
  expect facts_of(topic, "Lake", "Cy").ends_with("Not yet taught: Fractions; Charts")
}

test "a child whom another tab has removed is added again by their open form, without their marks" {
  var book = midterm_troupe()
  teach_on(edit book, february(16), maps, came: [ada], understood: [cy], minutes: 40)
  (tab, other) = (open_with(book), open_tab("/"))
  open_child(tab, cy)
  tab.type("Hours this term", "3")
  open_child(other, cy)
  other.click("Remove")
  tab.click("Save")
  expect summary_of(tab, "Lake", "Cy")
    .starts_with("Cy came to 0 lessons, for 0 min in all. That is 3 h short of your target of 3 h.")
  expect facts_of(tab, "Lake", "Cy") == "Missed, to be made up: Maps / Not yet taught: Fractions"
}

test "a child whom another tab has removed isn't added again by an earlier term's form" {
  (tab, other) = (open_with(in_spring()), open_tab("/"))
  show_letter(tab, "Winter", "Hill")
  tab.click("Write a remark on Bo")
  tab.type(remark, "Bo juggles.")
  open_child(other, bo)
  for button in ["Remove", "Remove from every term"] { other.click(button) }
  before = saved_book(other)
  tab.click("Save")
  expect refusal(tab)
    == "Something in this form is no longer in the daybook. Cancel, and try again."
  expect saved_book(tab) == before and not before.children.has(bo)
}
