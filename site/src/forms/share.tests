// What a correction does to a lesson that's divided between two subjects.
import test_tabs { BrowserTab, css, open_tab }
import ../readings { refusal }
import ../rules/daybook { Daybook }
import ../rules/fixtures { ada, february, maps, teach, teach_on }
import ../rules/lesson { Share }
import ../steps { Step, edit_lesson, edit_topic, open_lesson, perform, perform_and_save }
import ../visits { midterm_troupe, open_with, saved_book }

with test_tabs

const the_lesson = "Maps on Jan 5"

// Ada came to 40 minutes of Maps, which is Geography, and 10 of them were Maths.
fn with_lesson() -> Daybook {
  var book = midterm_troupe()
  teach(edit book, 5, maps, came: [ada], minutes: 40, share: Share { subject: :maths, minutes: 10 })
  book
}

fn time_by_subject(tab: BrowserTab) -> Text {
  tab.click("Reports")
  tab.texts(css(".letter dd"))[0]
}

fn beside_the_slider(tab: BrowserTab) -> List<Text> { tab.texts(css(".division .subject-tag")) }

test "a halved lesson stays halved when it's shortened, and when it's lengthened" {
  tab = open_with(midterm_troupe())
  tab.click("Log Maps")
  perform_and_save(tab, [:fill("Minutes", "60"), :fill("Second subject", "maths")])
  edit_lesson(tab, "Maps on Mar 1", [:fill("Minutes", "30")])
  expect time_by_subject(tab) == "Maths 15 min; Geography 15 min"
  edit_lesson(tab, "Maps on Mar 1", [:fill("Minutes", "60")])
  expect time_by_subject(tab) == "Maths 30 min; Geography 30 min"
}

test "the second subject's part of a new length is rounded down, but is at least a minute" {
  (length, maths, geography) = each(("60", 15, 45), ("15", 3, 12), ("2", 1, 1))
  tab = open_with(with_lesson())
  edit_lesson(tab, the_lesson, [:fill("Minutes", length)])
  expect time_by_subject(tab) == "Maths {maths} min; Geography {geography} min"
}

test "once a new length is saved, its rounded proportions are the ones that are kept" {
  var book = midterm_troupe()
  share = Share { subject: :maths, minutes: 10 }
  teach_on(edit book, february(16), maps, came: [ada], minutes: 40, share: share)
  tab = open_with(book)
  edit_lesson(tab, "Maps on Feb 16", [:fill("Minutes", "15")])
  expect time_by_subject(tab) == "Maths 3 min; Geography 12 min"
  edit_lesson(tab, "Maps on Feb 16", [:fill("Minutes", "40")])
  expect time_by_subject(tab) == "Maths 8 min; Geography 32 min"
}

test "one minute is refused, and the lengths that are typed on the way change nothing" {
  tab = open_with(with_lesson())
  edit_lesson(tab, the_lesson, [:fill("Minutes", "1")])
  expect refusal(tab) == "One minute can't be divided between two subjects."
  perform_and_save(tab, [:fill("Minutes", "3"), :fill("Minutes", "40")])
  expect tab.is_visible("Lesson saved.") and saved_book(tab) == with_lesson()
}

test "a new lesson keeps the proportions that its slider was set to, and the slider follows" {
  tab = open_with(midterm_troupe())
  tab.click("Log Maps")
  perform(tab, [
    :fill("Minutes", "40"), :fill("Second subject", "maths"), :fill("Minutes for Maths", "10"),
    :fill("Minutes", "20"),
  ])

  expect beside_the_slider(tab) == ["Maths 5 min", "Geography 15 min"]
  tab.type("Minutes", "200")
  expect tab.value("Minutes for Maths") == "50"
}

test "one tab's length and another's slider are both kept, whichever is saved first" {
  (shortening, sliding) = (open_with(with_lesson()), open_tab("/"))
  for tab in [shortening, sliding] { open_lesson(tab, the_lesson) }
  shortening.type("Minutes", "20")
  sliding.type("Minutes for Maths", "20")
  for tab in each([shortening, sliding], [sliding, shortening]) { tab.click("Save") }
  expect time_by_subject(sliding) == "Maths 10 min; Geography 10 min"
}

test "a correction that brings back a division which another tab took off has its form's proportions" {
  tab = open_with(with_lesson())
  open_lesson(tab, the_lesson)
  edit_lesson(open_tab("/"), the_lesson, [:fill("Second subject", "")])
  perform_and_save(tab, [:fill("Second subject", "english")])
  expect time_by_subject(tab) == "English 10 min; Geography 30 min"
}

test "a correction keeps the division while both subjects are the same, unless it takes it off" {
  set_time_limit(2m)

  (field, entry, meanwhile, afterward) = each(
    ("Note", "In the cab", "Maths 40 min", "Maths 10 min; Geography 30 min"),
    ("Minutes", "20", "Maths 20 min", "Maths 5 min; Geography 15 min"),
    ("Second subject", "", "Maths 40 min", "Geography 40 min"),
  )

  tab = open_with(with_lesson())
  edit_topic(tab, "Maps", [:fill("Subject", "maths")])
  expect time_by_subject(tab) == "Maths 40 min"
  open_lesson(tab, the_lesson)
  expect tab.is_visible("That's the topic's own subject, so it gets all the minutes.")
  perform_and_save(tab, [:fill(field, entry)])
  expect time_by_subject(tab) == meanwhile
  edit_topic(tab, "Maps", [:fill("Subject", "geography")])
  expect time_by_subject(tab) == afterward
}

test "the division is kept if another tab moves the topic while the correction is open" {
  tab = open_with(with_lesson())
  open_lesson(tab, the_lesson)
  edit_topic(open_tab("/"), "Maps", [:fill("Subject", "maths")])
  perform_and_save(tab, [:fill("Minutes", "1")])
  expect refusal(tab) == "One minute can't be divided between two subjects."
  perform_and_save(tab, [:fill("Minutes", "40")])
  expect tab.is_visible("Lesson saved.") and saved_book(tab).lessons == with_lesson().lessons
}

test "a correction that makes the two subjects the same divides nothing" {
  tab = open_with(with_lesson())
  edit_lesson(tab, the_lesson, [
    each(Step.fill("Topic", "Counting"), :fill("Second subject", "geography")),
  ])
  expect saved_book(tab).lessons.values().map(it => it.share) == [none]
}
