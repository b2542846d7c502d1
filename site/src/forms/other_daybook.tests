// A form is open while another tab replaces the daybook.
import json
import test_tabs { BrowserTab, css, open_tab, role }
import ../rules/fixtures { ada, in_spring, maps, march, winter }
import ../sample
import ../visits { midterm_troupe, open_with, refusal, restore, saved_book }

with test_tabs

const replaced = "The daybook has been replaced since this form was opened, so nothing has been changed. Copy anything that you need, and cancel."
const remark = "Your remark, for the term report"

fn open_form(address: Str, buttons: [Text], field: Str, entry: Str) -> BrowserTab {
  tab = open_tab(address)
  for button in buttons { tab.click(button) }
  tab.type(field, entry)
  tab
}

fn open_three_forms() -> List<BrowserTab> {
  [
    open_form("/settings", ["Change the term"], "Last day", "2027-03-05"),
    open_form("/reports", ["Write a remark on Ada"], remark, "Flying."),
    open_form("/topics", [css(".box", showing: "Maps"), "Edit"], "Name", "Charts"),
  ]
}

fn download_backup(tab: BrowserTab) -> List<u8> {
  tab.click("Download a backup")
  tab.downloads().last()?.body else panic("nothing was downloaded")
}

test "forms from the old daybook don't save into a new one" {
  other = open_with(midterm_troupe(), "/settings")
  tabs = open_three_forms()
  for button in ["Start a new daybook", "Save"] { other.click(button) }
  for tab in tabs { tab.click("Save") }
  book = saved_book(other)
  expect (book.term.name, book.term.first, "{book.term.last}")
    == ("First term", march(1), "2027-05-23")
  expect book.children.is_empty() and book.curriculum.topics[maps].name == "Maps"
  expect tabs.all(tab => refusal(tab) == replaced)
}

test "they still save after a backup of the same daybook is restored" {
  other = open_with(midterm_troupe(), "/settings")
  tabs = open_three_forms()
  restore(other, download_backup(other))
  other.click("Replace")
  for tab in tabs { tab.click("Save") }
  book = saved_book(other)
  expect book.term.last == march(5) and book.children[ada].remark == "Flying."
  expect book.curriculum.topics[maps].name == "Charts"
}

test "a form on a first visit's sample is refused once she has started her own daybook" {
  tab = open_form("/settings", ["Change the term"], "Term", "The southern tour")
  other = open_tab("/")
  for button in ["Start my own daybook", "Save"] { other.click(button) }
  tab.click("Save")
  expect refusal(tab) == replaced and saved_book(tab).term.name == "First term"
}

// Each button that changes the daybook, after the steps that open its form on the sample.
fn every_edit() -> List<(Text, List<Text>, Text, Text)> {
  (topic, lesson) = (css(".box", showing: "Fractions"), "Correct French shopping on Feb 28")
  [
    ("/settings", ["Change the term"], "Term", "Save"),
    ("/settings", ["Start the next term"], "Term", "Save"),
    ("/settings", ["Start a new daybook"], "Term", "Save"),
    ("/children", ["Add a child"], "Name", "Save"),
    ("/children/1", ["Edit details and list"], "Name", "Save"),
    ("/children/1", ["Edit details and list"], "Name", "Remove"),
    ("/topics", ["Add a topic"], "Name", "Save"),
    ("/topics", [topic, "Edit"], "Name", "Save"),
    ("/topics", [topic, "Edit"], "Name", "Delete"),
    ("/", ["Log this lesson"], "Note", "Save"),
    ("/lessons", [lesson], "Note", "Save"),
    ("/lessons", [lesson], "Note", "Delete"),
  ]
}

type Source = first_visit | loaded_sample | older_sample | new_daybook | older_backup | other_device

fn bring_in(tab: BrowserTab, source: Source) {
  match source {
    :first_visit => return
    :new_daybook => {
      for button in ["Start a new daybook", "Save"] { tab.click(button) }
      return
    }
    :loaded_sample => tab.click("Load the sample")
    :older_sample => restore(tab, json.encode(sample.daybook(winter, march(1))))
    :older_backup => restore(tab, json.encode(midterm_troupe()))
    :other_device => restore(tab, download_backup(open_tab("/settings", browser: "phone")))
  }

  tab.click("Replace")
}

test "no button in any form changes a daybook that has replaced its own" {
  set_time_limit(3m)

  (before, after) = each(
    (Source.first_visit, Source.new_daybook),
    (:first_visit, :loaded_sample),
    (:first_visit, :other_device),
    (:loaded_sample, :loaded_sample),
    (:older_sample, :older_backup),
  )

  other = open_tab("/settings")
  bring_in(other, before)
  tabs = every_edit().map(((address, steps, field, _)) => open_form(address, steps, field, "Knots"))
  bring_in(other, after)
  book = saved_book(other)
  for at, (_, _, field, button) in every_edit() {
    tabs[at].click(button)
    expect refusal(tabs[at]) == replaced and tabs[at].value(field) == "Knots"
    expect saved_book(other) == book
  }
}

test "a form is refused just if the daybook is another, wherever either one came from" {
  set_time_limit(3m)

  other = open_tab("/settings")
  bring_in(other, Source.all[each(0..Source.all.size)])
  other.visit("/settings")
  backup = download_backup(other)
  tab = open_form("/settings", ["Change the term"], "Term", "Knots")
  for source in [Source.loaded_sample, :new_daybook] {
    bring_in(other, source)
    tab.click("Save")
    expect refusal(tab) == replaced
  }

  other.visit("/settings")
  restore(other, backup)
  other.click("Replace")
  tab.click("Save")
  expect saved_book(other).term.name == "Knots"
}

test "a form on a first visit's sample still saves after another tab has changed that sample" {
  tab = open_form("/settings", ["Change the term"], "Term", "Knots")
  other = open_tab("/")
  for button in ["Log this lesson", "Save"] { other.click(button) }
  tab.click("Save")
  expect saved_book(tab).term.name == "Knots"
}

test "a form is refused even if its tab hasn't heard that the daybook was replaced" {
  phone = open_tab("/settings", browser: "phone")
  bring_in(phone, :new_daybook)
  tab = open_with(midterm_troupe(), "/settings")
  tab.click("Change the term")
  tab.type("Term", "Knots")
  tab.store(:unsent, "daybook", json.encode(saved_book(phone)), is_heard: false)
  tab.click("Save")
  expect refusal(tab) == replaced and saved_book(tab) == saved_book(phone)

  for button in ["Cancel", "Discard", "Change the term"] { tab.click(button) }
  expect tab.value("Term") == "First term"
}

test "Remove is refused if the daybook is replaced while it's asking" {
  tab = open_with(in_spring(), "/children/1")
  for button in ["Edit details and list", "Remove"] { tab.click(button) }
  other = open_tab("/settings")
  bring_in(other, :loaded_sample)
  book = saved_book(other)
  tab.click("Remove from every term")
  expect refusal(tab) == replaced and saved_book(tab) == book
}

test "a refused form still shows the topics that were picked in it, and the children who were ticked" {
  set_time_limit(2m)

  other = open_with(midterm_troupe(), "/settings")
  child = open_form("/children/3", ["Edit details and list"], "Already knew", "Counting")
  topic = open_form("/topics", [css(".box", showing: "Maps"), "Edit"], "Builds on", "Adding")
  for tab in [child, topic] { tab.press("enter") }
  topic.click(role(:checkbox, "Bo"))
  bring_in(other, :loaded_sample)
  for tab in [child, topic] { tab.click("Save") }
  expect child.texts(css("form :is(h2, .chip)"))
    == ["Edit Cy", "Fractions ×", "Maps ×", "Counting ×"]
  expect topic.texts(css("form :is(h2, .chip, fieldset label)"))
    == ["Edit Maps", "Adding ×", "Ada", "Bo", "Cy"]
  expect topic.is_checked(role(:checkbox, "Bo"))
}
