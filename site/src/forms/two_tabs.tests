import test_tabs { BrowserTab, css, open_blank_tab }
import time { Date }
import ../rules/child { Child }
import ../rules/curriculum { Topic }
import ../rules/daybook { Daybook }
import ../rules/fixtures { ada, adding, bo, counting, cy, fractions, january, maps, teach }
import ../rules/ids { LessonId }
import ../rules/lesson { Lesson, Mark, Share }
import ../rules/term { Term }
import ../visits { midterm_troupe, open_with, saved_book }

with test_tabs

// The forms for Maps, for Bo, for the only lesson and for the term.
type Form = topic | child | lesson | term

// An edit types its text in the target, or clicks the target if it has none.
const edits: List<(Form, Text, Text?)> = [
  (:child, "Name", "Bob"),
  (:child, "Age (optional)", "9"),
  (:child, "Joined (optional)", "2027-01-02"),
  (:child, "Left (optional)", "2027-01-30"),
  (:child, "Home school", "Dale School"),
  (:child, "Hours this term", "7"),
  (:child, "Remove: Adding", none),
  (:child, "Remove: Counting", none),
  (:child, "Your remark, for the term report", "Bo juggles."),
  (:topic, "Name", "Maps and charts"),
  (:topic, "Subject", "history"),
  (:topic, "Remove: Counting", none),
  (:topic, "Bo", none),
  (:topic, "Cy", none),
  (:lesson, "Topic", "Fractions"),
  (:lesson, "Date", "2027-01-09"),
  (:lesson, "Minutes", "50"),
  (:lesson, "Second subject", "arts"),
  (:lesson, "Town", "Ripon"),
  (:lesson, "Note", "In the lorry"),
  (:lesson, "Ada: Understood", none),
  (:lesson, "Cy: Away", none),
  (:term, "Your name, to sign the reports", "Ines"),
  (:term, "Term", "Spring term"),
  (:term, "First day", "2027-01-01"),
  (:term, "Last day", "2027-05-01"),
]

fn before_the_edits() -> Daybook {
  var book = midterm_troupe()
  book.set_topic(maps, Topic { name: "Maps", subject: :geography, builds_on: [counting, adding] })
  teach(edit book, 4, maps, came: [ada, cy], share: Share { subject: :health, minutes: 10 })
  book
}

fn after_the_edits() -> Daybook {
  var book = midterm_troupe()
  book.teacher = "Ines"
  book.set_term(book.term_id, Term {
    name: "Spring term",
    first: january(1),
    last: Date { year: 2027, month: 5, day: 1 },
  })

  book.set_topic(maps, Topic { name: "Maps and charts", subject: :history, builds_on: [adding] })
  book.set_child(cy, Child { ..book.children[cy], list: [fractions] })
  book.set_child(bo, Child {
    name: "Bob",
    age: 9,
    joined: january(2),
    left: january(30),
    school: "Dale School",
    target_hours: 7,
    list: [fractions, maps],
    remark: "Bo juggles.",
  })

  book.set_lesson(LessonId(1), Lesson {
    date: january(9),
    topic: fractions,
    minutes: 50,
    marks: Map.of([ada], child => (child, Mark.understood)),
    share: Share { subject: :arts, minutes: 16 },
    town: "Ripon",
    note: "In the lorry",
  })

  book
}

fn fill_in(tab: BrowserTab, form: Form, chosen: [(Form, Text, Text?)]) {
  (address, button) = match form {
    :child => ("/children/2", "Edit details and list")
    :topic => ("/topics", "Edit")
    :lesson => ("/lessons", css(".lesson button"))
    :term => ("/settings", "Change the term")
  }

  tab.visit(address)
  if form == :topic { tab.click(css(".box", showing: "Maps")) }
  tab.click(button)
  for (_, target, text) in chosen.filter(it => it.0 == form) {
    if text is some(typed) { tab.type(target, typed) } else { tab.click(target) }
    tab.focus("Save")
  }
}

test "half of the edits wait in open forms while the rest are saved, and none is lost" {
  set_time_limit(4m)

  half = each(0, 1)
  waiting = edits.chunks(2).filter_map(pair => pair.get(half))
  busy_tab = open_with(before_the_edits())
  waiting_tabs = Form.all.map(form => {
    tab = open_blank_tab()
    fill_in(tab, form, waiting)
    tab
  })

  for form in Form.all {
    fill_in(busy_tab, form, edits.filter(it => not waiting.has(it)))
    busy_tab.click("Save")
  }

  for tab in waiting_tabs { tab.click("Save") }
  expect saved_book(busy_tab) == after_the_edits()
}
