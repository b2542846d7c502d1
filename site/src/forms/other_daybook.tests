// A form is open while another tab replaces the daybook.
import json
import test_tabs { BrowserTab, css, open_tab, role }
import ../readings { refusal }
import ../rules/fixtures { ada, in_spring, maps, march, winter }
import ../sample
import ../steps { Step, download_backup, open_lesson, opening_topic, perform, remark, restore }
import ../visits { midterm_troupe, open_with, saved_book }

with test_tabs

const replaced = "The daybook has been replaced since this form was opened, so nothing has been changed. Copy anything that you need, and cancel."

fn open_form(address: Str, steps: [Step]) -> BrowserTab {
  tab = open_tab(address)
  perform(tab, steps)
  tab
}

fn open_term_form(name: Str) -> BrowserTab {
  open_form("/settings", [:click("Change the term"), :fill("Term", name)])
}

fn open_three_forms() -> List<BrowserTab> {
  [
    open_form("/settings", [:click("Change the term"), :fill("Last day", "2027-03-05")]),
    open_form("/reports", [:click("Write a remark on Ada"), :fill(remark, "Flying.")]),
    open_form("/topics", opening_topic("Maps") + [Step.fill("Name", "Charts")]),
  ]
}

test "forms from the old daybook don't save into a new one" {
  other = open_with(midterm_troupe(), "/settings")
  tabs = open_three_forms()
  for button in ["Start a new daybook", "Save"] { other.click(button) }
  for tab in tabs { tab.click("Save") }
  book = saved_book(other)
  expect (book.term.name, book.term.first, "{book.term.last}")
    == ("First term", march(1), "2027-05-23")
  expect book.children.is_empty() and book.curriculum.topics[maps].name == "Maps"
  expect tabs.all(tab => refusal(tab) == replaced)
}

test "they still save after a backup of the same daybook is restored" {
  other = open_with(midterm_troupe(), "/settings")
  tabs = open_three_forms()
  restore(other, download_backup(other))
  other.click("Replace")
  for tab in tabs { tab.click("Save") }
  book = saved_book(other)
  expect book.term.last == march(5) and book.children[ada].remark == "Flying."
  expect book.curriculum.topics[maps].name == "Charts"
}

test "a form on a first visit's sample is refused once she has started her own daybook" {
  tab = open_term_form("The southern tour")
  other = open_tab("/")
  for button in ["Start my own daybook", "Save"] { other.click(button) }
  tab.click("Save")
  expect refusal(tab) == replaced and saved_book(tab).term.name == "First term"
}

// A form, the steps that open it on the sample, a field to type in, and those of its buttons that
// change the daybook.
type Form { address: Text, opening: List<Step>, field: Text, buttons: List<Text> }

fn form_at(address: Str, opening: [Step], field: Str, buttons: [Text] = ["Save"]) -> Form {
  Form { address, opening, field, buttons }
}

fn every_form() -> List<Form> {
  [
    form_at("/settings", [:click("Change the term")], "Term"),
    form_at("/settings", [:click("Start the next term")], "Term"),
    form_at("/settings", [:click("Start a new daybook")], "Term"),
    form_at("/children", [:click("Add a child")], "Name"),
    form_at("/children/1", [:click("Edit details and list")], "Name", ["Save", "Remove"]),
    form_at("/topics", [:click("Add a topic")], "Name"),
    form_at("/topics", opening_topic("Fractions"), "Name", ["Save", "Delete"]),
    form_at("/", [:click("Log this lesson")], "Note"),
    form_at("/lessons", [:click("Correct French shopping on Feb 28")], "Note", ["Save", "Delete"]),
  ]
}

// A form that has been typed in, and the button that's to be pressed in it.
type Waiting { tab: BrowserTab, field: Text, button: Text }

fn open_a_form_for_every_button(entry: Str) -> List<Waiting> {
  every_form().flat_map(form => {
    form.buttons.map(button => {
      tab = open_form(form.address, form.opening + [Step.fill(form.field, entry)])
      Waiting { tab, field: form.field, button }
    })
  })
}

type Source = first_visit | loaded_sample | older_sample | new_daybook | older_backup | other_device

fn bring_in(tab: BrowserTab, source: Source) {
  match source {
    :first_visit => return
    :new_daybook => {
      for button in ["Start a new daybook", "Save"] { tab.click(button) }
      return
    }
    :loaded_sample => tab.click("Load the sample")
    :older_sample => restore(tab, json.encode(sample.daybook(winter, march(1))))
    :older_backup => restore(tab, json.encode(midterm_troupe()))
    :other_device => restore(tab, download_backup(open_tab("/settings", browser: "phone")))
  }

  tab.click("Replace")
}

test "no button in any form changes a daybook that has replaced its own" {
  set_time_limit(3m)

  (before, after) = each(
    (Source.first_visit, Source.new_daybook),
    (:first_visit, :loaded_sample),
    (:first_visit, :other_device),
    (:loaded_sample, :loaded_sample),
    (:older_sample, :older_backup),
  )

  other = open_tab("/settings")
  bring_in(other, before)
  forms = open_a_form_for_every_button("Knots")
  bring_in(other, after)
  book = saved_book(other)
  for Waiting { tab, field, button } in forms {
    tab.click(button)
    expect refusal(tab) == replaced and tab.value(field) == "Knots"
    expect saved_book(other) == book
  }
}

test "a form is refused just if the daybook is another, wherever either one came from" {
  set_time_limit(3m)

  other = open_tab("/settings")
  bring_in(other, Source.all[each(0..Source.all.size)])
  other.visit("/settings")
  backup = download_backup(other)
  tab = open_term_form("Knots")
  for source in [Source.loaded_sample, :new_daybook] {
    bring_in(other, source)
    tab.click("Save")
    expect refusal(tab) == replaced
  }

  other.visit("/settings")
  restore(other, backup)
  other.click("Replace")
  tab.click("Save")
  expect saved_book(other).term.name == "Knots"
}

test "a form on a first visit's sample still saves after another tab has changed that sample" {
  tab = open_term_form("Knots")
  other = open_tab("/")
  for button in ["Log this lesson", "Save"] { other.click(button) }
  tab.click("Save")
  expect saved_book(tab).term.name == "Knots"
}

test "a form is refused even if its tab hasn't heard that the daybook was replaced" {
  phone = open_tab("/settings", browser: "phone")
  bring_in(phone, :new_daybook)
  tab = open_with(midterm_troupe(), "/settings")
  tab.click("Change the term")
  tab.type("Term", "Knots")
  tab.store(:unsent, "daybook", json.encode(saved_book(phone)), is_heard: false)
  tab.click("Save")
  expect refusal(tab) == replaced and saved_book(tab) == saved_book(phone)

  for button in ["Cancel", "Discard", "Change the term"] { tab.click(button) }
  expect tab.value("Term") == "First term"
}

test "Remove is refused if the daybook is replaced while it's asking" {
  tab = open_with(in_spring(), "/children/1")
  for button in ["Edit details and list", "Remove"] { tab.click(button) }
  other = open_tab("/settings")
  bring_in(other, :loaded_sample)
  book = saved_book(other)
  tab.click("Remove from every term")
  expect refusal(tab) == replaced and saved_book(tab) == book
}

test "a refused form still shows the topics that were picked in it, and the children who were ticked" {
  set_time_limit(2m)

  other = open_with(midterm_troupe(), "/settings")
  child =
    open_form("/children/3", [:click("Edit details and list"), :fill("Already knew", "Counting")])
  topic = open_form("/topics", opening_topic("Maps") + [Step.fill("Builds on", "Adding")])
  for tab in [child, topic] { tab.press("enter") }
  topic.click(role(:checkbox, "Bo"))
  bring_in(other, :loaded_sample)
  for tab in [child, topic] { tab.click("Save") }
  expect child.texts(css("form :is(h2, .chip)"))
    == ["Edit Cy", "Fractions ×", "Maps ×", "Counting ×"]
  expect topic.texts(css("form :is(h2, .chip, fieldset label)"))
    == ["Edit Maps", "Adding ×", "Ada", "Bo", "Cy"]
  expect topic.is_checked(role(:checkbox, "Bo"))
}

test "a refused lesson keeps its title and its topic, but its roll is the other daybook's" {
  other = open_with(in_spring(), "/settings")
  tab = open_tab("/")
  open_lesson(tab, "Maps on Feb 16")
  bring_in(other, :loaded_sample)
  tab.click("Save")
  expect tab.texts(css("form h2")) == ["Correct a lesson"] and tab.value("Topic") == "Maps"
  expect refusal(tab) == replaced and tab.texts(css(".pupil b"))[..3] == ["Pip", "Yara", "Mateo"]
}
