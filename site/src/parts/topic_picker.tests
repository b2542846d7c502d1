import json
import test_tabs { BrowserTab, css, open_tab }
import unicode
import ../readings { refusal }
import ../rules/curriculum { Topic }
import ../rules/daybook { Daybook }
import ../rules/fixtures { ada, counting, cy, maps }
import ../rules/subject { Subject }
import ../steps { open_child, open_topic }
import ../visits { midterm_troupe, open_with, saved_book }

with test_tabs

table Picker | label: Str {
  bases      | "Builds on"
  list       | "The school's list"
  knew       | "Already knew"
}

// Opens the form for Maps or for Cy.
fn Picker.open(self, book: Daybook) -> BrowserTab {
  tab = open_with(book, if self == :bases { "/topics" } else { "/children/3" })
  if self == :bases { open_topic(tab, "Maps") } else { tab.click("Edit details and list") }
  tab
}

// Types in the picker without choosing anything.
fn Picker.after_typing(self, text: Str) -> BrowserTab {
  tab = @open(midterm_troupe())
  tab.type(@label, text)
  tab.focus("Name")
  tab
}

fn Picker.topics_in(self, book: Daybook) -> List<TopicId> {
  match self {
    :bases => book.curriculum.bases_of(maps)
    :list => book.list_of(cy)
    :knew => book.children[cy].knew
  }
}

test "a topic's name that's left in any picker is saved with those that were there" {
  picker = Picker.all[each(0..Picker.all.size)]
  tab = picker.after_typing(each("Counting", " counting "))
  tab.click("Save")
  expect picker.topics_in(saved_book(tab)) == picker.topics_in(midterm_troupe()) + [counting]
}

test "other words that are left in any picker stop the form, until they're settled" {
  picker = Picker.all[each(0..Picker.all.size)]
  text = each("Count", "Knots", "Counting, Adding")
  tab = picker.after_typing(text)
  tab.click("Save")
  expect refusal(tab)
    == "No topic is called “{text}”. Pick one from the list, or clear it. New ones are added under Topics."
  expect saved_book(tab) == midterm_troupe()

  tab.type(picker.label, "Cou")
  tab.press("enter")
  tab.click("Save")
  expect picker.topics_in(saved_book(tab)) == picker.topics_in(midterm_troupe()) + [counting]
}

test "words that are left in any picker aren't discarded without a question" {
  tab = Picker.all[each(0..Picker.all.size)].after_typing("Counting")
  tab.click("Cancel")
  expect tab.is_visible("Discard")
}

const reading = TopicId(5)
const reading_a_clock = TopicId(6)

fn with_reading() -> Daybook {
  var book = midterm_troupe()
  book.set_topic(reading, Topic { name: "Reading", subject: :english })
  book.set_topic(reading_a_clock, Topic { name: "Reading a clock", subject: :maths })
  book.set_topic(TopicId(7), Topic { name: "Adding fractions", subject: :maths })
  book
}

test "a whole name and Enter picks that topic, and not a longer one" {
  set_time_limit(2m)

  picker = Picker.all[each(0..Picker.all.size)]
  tab = picker.open(with_reading())
  tab.type(picker.label, each("Reading", " reading "))
  tab.press("enter")
  tab.click("Save")
  expect picker.topics_in(saved_book(tab)) == picker.topics_in(with_reading()) + [reading]
}

test "the longer one is picked by the arrow keys, by a tap or by part of its name" {
  way = each("arrows", "tap", "part")
  tab = Picker.knew.open(with_reading())
  tab.type("Already knew", if way == "part" { "Reading a" } else { "Reading" })
  if way == "arrows" { tab.press("down") }
  if way == "tap" { tab.click(css("[role=option]", showing: "clock")) } else { tab.press("enter") }
  tab.click("Save")
  expect saved_book(tab).children[cy].knew == [reading_a_clock]
}

test "the whole name of a topic that's picked already leaves the list as it was" {
  tab = open_with(with_reading(), "/children/1")
  tab.click("Edit details and list")
  tab.type("The school's list", "Adding")
  tab.press("enter")
  tab.click("Save")
  expect tab.is_visible("Ada has been saved.") and saved_book(tab) == with_reading()
}

test "a topic's own name gives it no base" {
  tab = open_with(with_reading(), "/topics")

  // Only its subject tells its box from that of Reading a clock.
  tab.click(css(".box[data-subject=english]"))
  tab.click("Edit")
  tab.type("Builds on", "Reading")
  tab.press("enter")
  tab.click("Save")
  expect tab.is_visible("Topic saved.") and saved_book(tab) == with_reading()
}

test "a whole name that can't be added is offered as one row, which says why" {
  (child, topic) = (open_with(midterm_troupe()), open_tab("/"))
  open_child(child, ada)
  child.type("The school's list", "adding")
  expect child.texts(css("[role=option]")) == ["Adding is picked already"]
  open_topic(topic, "Maps")
  topic.type("Builds on", "maps")
  expect topic.texts(css("[role=option]")) == ["Maps can't build on itself"]
}

// Each of these could be taken for a later one, which is listed above it in a picker.
const like_names: List<(Text, Subject)> = [
  ("Reading", :health), ("Reading a clock", :arts), ("Map reading", :maths), ("Resume", :arts),
  ("Résumé", :english), ("Knots", :arts), ("Twin", :english), ("Tying knots", :maths),
]

// Their ids count up from 5. Twin is renamed, as a backup might have it, so two are called Knots.
fn with_like_names() -> Daybook {
  var book = midterm_troupe()
  for at, (name, subject) in like_names { book.set_topic(TopicId(5 + at), Topic { name, subject }) }
  json.decode<Daybook>(json.encode(book).replace("Twin", "Knots"))
}

// Each topic's name in turn, with the oldest topic that has it.
fn names_and_topics(book: Daybook) -> List<(Text, TopicId)> {
  topics = book.curriculum.topics
  topics.map((_, it) => (it.name, topics.keys().filter(id => topics[id].name == it.name)[0]))
}

fn respelled(name: Str) -> Text { " {unicode.upper(name).replace(" ", "  ")} " }

test "in any picker, any whole name and Enter adds its oldest topic or nothing, and no other" {
  set_time_limit(2m)

  picker = Picker.all[each(0..Picker.all.size)]
  is_respelled = each(false, true)
  book = with_like_names()
  tab = picker.open(book)
  chips = css(".picker:has([aria-label=\"{picker.label}\"]) .chip")
  var expected = picker.topics_in(book)
  for (name, topic) in names_and_topics(book) + names_and_topics(book) {
    tab.type(picker.label, if is_respelled { respelled(name) } else { name })
    tab.press("enter")
    if picker != :bases or topic != maps { _ = expected.push_unique(topic) }
    expect tab.count(chips) == expected.size and tab.value(picker.label) == ""
  }

  tab.click("Save")
  expect picker.topics_in(saved_book(tab)) == expected
}

test "in a lesson's form, any whole name and Enter logs its oldest topic" {
  set_time_limit(2m)

  is_respelled = each(false, true)
  book = with_like_names()
  tab = open_with(book)
  for (name, topic) in names_and_topics(book) {
    for button in ["Log a lesson", "Cy: Came"] { tab.click(button) }
    tab.type("Topic", if is_respelled { respelled(name) } else { name })
    tab.press("enter")
    expect saved_book(tab).lessons.values().last()?.topic == topic
  }
}
