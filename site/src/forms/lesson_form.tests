import test_tabs { BrowserTab, css, open_tab }
import ../readings { refusal, roll }
import ../rules/curriculum { Topic }
import ../rules/fixtures { ada, bo, counting, cy, january, maps }
import ../rules/lesson { Lesson, Share }
import ../steps { edit_topic, perform_and_save, pick }
import ../visits { midterm_troupe, open_with, saved_book }

with test_tabs

fn only_lesson(tab: BrowserTab) -> Lesson {
  [logged] = saved_book(tab).lessons.values() else panic("there isn't just one lesson")
  logged
}

test "logging the suggested lesson as it stands marks nobody as having understood" {
  tab = open_with(midterm_troupe())
  tab.click("Log this lesson")
  expect tab.texts(css(".pupil small"))
    == ["needs it, and is ready", "has grasped it", "needs it, and is ready"]
  tab.click("Save")
  expect only_lesson(tab).marks == Map.of([ada, cy], child => (child, Mark.came))
  expect tab.texts(css(".poster h2")) == ["Counting"]
}

test "those who understood move on, and Undo takes the lesson back" {
  tab = open_with(midterm_troupe())
  tab.click("Log this lesson")
  tab.click("Ada: Understood")
  tab.click("Cy: Away")
  tab.click("Save")
  expect tab.texts(css(".poster h2")) == ["Adding"] and tab.texts(css(".cast b")) == ["Ada", "Bo"]
  tab.click("Undo")
  expect saved_book(tab) == midterm_troupe() and tab.texts(css(".poster h2")) == ["Counting"]
}

test "marking one child leaves the others' marks alone" {
  tab = open_with(midterm_troupe())
  tab.click("Log this lesson")
  tab.click("Bo: Understood")
  tab.click("Cy: Away")
  expect roll(tab) == ["Came", "Understood", "Away"]
  tab.click("Save")
  expect only_lesson(tab).marks.map((child, mark) => (child, mark))
    == [(ada, Mark.came), (bo, Mark.understood)]
}

test "a second subject takes half, until the slider moves, and never all" {
  tab = open_with(midterm_troupe())
  tab.click("Log Maps")
  tab.type("Minutes", "45")
  tab.type("Second subject", "maths")
  expect tab.texts(css(".division .subject-tag")) == ["Maths 22 min", "Geography 23 min"]
  tab.type("Minutes for Maths", "40")
  expect tab.texts(css(".division .subject-tag")) == ["Maths 40 min", "Geography 5 min"]
  tab.type("Minutes", "20")
  expect tab.texts(css(".division .subject-tag")) == ["Maths 17 min", "Geography 3 min"]
  tab.click("Save")
  expect only_lesson(tab).share == Share { subject: :maths, minutes: 17 }
}

test "a second subject that's the topic's own divides nothing" {
  tab = open_with(midterm_troupe())
  tab.click("Log Maps")
  tab.type("Second subject", "geography")
  expect tab.is_visible("That's the topic's own subject, so it gets all the minutes.")
  tab.click("Save")
  expect only_lesson(tab).share is none
}

test "a new name makes a topic, and an old one in other capitals doesn't" {
  tab = open_with(midterm_troupe())
  for name in ["Knots", " knots "] {
    tab.click("Log a lesson")
    tab.type("Topic", name)
    if name == "Knots" { tab.type("Subject of this new topic", "arts") }
    tab.click("Bo: Came")
    tab.click("Save")
  }

  book = saved_book(tab)
  expect book.curriculum.topics.values()[4..] == [Topic { name: "Knots", subject: :arts }]
  expect book.lessons.size == 2
}

test "each thing that's missing or wrong is explained, and nothing is saved meanwhile" {
  tab = open_with(midterm_troupe())
  tab.click("Log a lesson")
  tab.click("Save")
  expect refusal(tab) == "Say what the topic was."
  tab.type("Topic", "Knots")
  perform_and_save(tab, [:fill("Date", "2027-03-02")])
  expect refusal(tab) == "That day hasn't come yet. Log a lesson once it's been taught."
  tab.type("Date", "2027-01-03")
  expect tab.is_visible("That day is outside the term, so it won't count toward this term's hours.")
  perform_and_save(tab, [:fill("Minutes", "0")])
  expect refusal(tab) == "A lesson lasts from 1 to 1440 minutes."
  tab.type("Minutes", "1")
  perform_and_save(tab, [:fill("Second subject", "arts")])
  expect refusal(tab) == "One minute can't be divided between two subjects."
  perform_and_save(tab, [:fill("Minutes", "2")])
  expect refusal(tab) == "Mark at least one child who came."
  expect saved_book(tab) == midterm_troupe()
}

test "a form that's half filled asks before it closes, and the next one starts afresh" {
  tab = open_with(midterm_troupe())
  tab.click("Log a lesson")
  tab.type("Note", "In the rain")
  tab.press("escape")
  tab.click("Keep editing")
  expect tab.value("Note") == "In the rain"
  tab.click("Cancel")
  tab.click("Discard")
  tab.click("Log a lesson")
  expect tab.value("Note") == ""
  tab.click("Cancel")
  expect tab.count(css("dialog")) == 0
}

test "two tabs that log at once keep both lessons, and neither can undo the other's" {
  first = open_with(midterm_troupe())
  second = open_tab("/")
  first.click("Log this lesson")
  second.click("Log Maps")
  first.click("Save")
  expect first.is_visible("Undo")
  second.click("Save")
  expect not first.is_visible("Undo")
  expect saved_book(first).lessons.values().map(it => it.topic) == [counting, maps]
}

test "the roll warns of a child who isn't ready, or doesn't need the topic" {
  tab = open_with(midterm_troupe())
  tab.click("Log Adding")
  expect tab.texts(css(".pupil small"))
    == ["hasn't grasped Counting", "needs it, and is ready", "hasn't grasped Counting"]
  tab.type("Topic", "Maps")
  expect tab.texts(css(".pupil small"))[1] == "not on their list"
}

test "the town carries over from the latest lesson, and not from one that was logged late" {
  tab = open_with(midterm_troupe())
  for (date, town) in [("2027-02-20", "Whitby"), ("2027-02-10", "Ripon")] {
    tab.click("Log this lesson")
    tab.type("Date", date)
    tab.type("Town", town)
    tab.click("Save")
  }

  tab.click("Log a lesson")
  expect tab.value("Town") == "Whitby"
}

test "a lesson can still be saved if one of its children is removed in another tab" {
  first = open_with(midterm_troupe())
  first.click("Log this lesson")
  second = open_tab("/children/1")
  second.click("Edit details and list")
  second.click("Remove")
  first.click("Save")
  expect only_lesson(first).marks.keys() == [cy]
}

test "a lesson stays with its topic if that's renamed in another tab" {
  first = open_with(midterm_troupe())
  way = each("from the bill", "typed", "picked")
  first.click(if way == "from the bill" { "Log this lesson" } else { "Log a lesson" })
  if way == "typed" { first.type("Topic", "counting") }
  if way == "picked" { pick(first, "Topic", "cou", "Counting") }

  first.press_in("Ada: Understood", "enter")
  edit_topic(open_tab("/"), "Counting", [:fill("Name", "Numbers")])
  first.click("Save")
  expect saved_book(first).has_grasped(ada, counting)
  expect saved_book(first).curriculum.topics.size == 4
}
