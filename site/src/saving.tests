import json
import test_tabs { BrowserTab, css }
import ./rules/daybook { Daybook }
import ./rules/fixtures { ada, maps, teach }
import ./steps { remark }
import ./visits { midterm_troupe, open_with, saved_book }

with test_tabs

test "Undo keeps a lesson that another tab logged while this one was asleep" {
  var book = midterm_troupe()
  tab = open_with(book)
  teach(edit book, 4, maps, understood: [ada])
  tab.store(:unsent, "daybook", json.encode(book), is_heard: false)
  for button in ["Log this lesson", "Save", "Undo"] { tab.click(button) }
  expect saved_book(tab) == book
}

test "a child who is removed by mistake can be brought back, even while saving fails" {
  tab = open_with(midterm_troupe(), "/children/1")
  tab.set_storage_full(true)
  for button in ["Edit details and list", "Remove", "Undo"] { tab.click(button) }
  expect tab.texts(css("tbody b")) == ["Ada", "Bo", "Cy"]
}

type OtherSave = no_other | earlier | later

test "Undo takes back this tab's change or nothing, whenever another tab saves" {
  set_time_limit(2m)

  (other, is_heard) = (OtherSave.all[each(0..OtherSave.all.size)], each(true, false))
  (address, open, finish) = each(
    ("/", "Log this lesson", "Save"),
    ("/children/2", "Edit details and list", "Remove"),
    ("/settings", "Start a new daybook", "Save"),
    ("/settings", "Load the sample", "Replace"),
  )

  tab = open_with(midterm_troupe(), address)
  var expected = midterm_troupe()
  if other == :earlier { expected = save_in_another_tab(tab, is_heard) }
  tab.click(open)
  tab.click(finish)
  if other == :later { expected = save_in_another_tab(tab, is_heard) }

  expect tab.is_visible("Undo") != (other == :later and is_heard)
  if tab.is_visible("Undo") { tab.click("Undo") }
  expect saved_book(tab) == expected
  expect tab.is_visible("That can't be undone, since the daybook has changed in another tab.")
    == (other == :later and not is_heard)
}

fn save_in_another_tab(tab: BrowserTab, is_heard: Bool) -> Daybook {
  var book = saved_book(tab)
  book.teacher = "Ines"
  tab.store(:unsent, "daybook", json.encode(book), is_heard: is_heard)
  book
}

test "the browser asks before a lesson that couldn't be saved is lost" {
  tab = open_with(midterm_troupe())
  tab.set_storage_full(true)
  for button in ["Log this lesson", "Save", "Lessons", "Go to backups"] { tab.click(button) }
  expect tab.address() == "/settings" and tab.browser_messages().is_empty()
  tab.reload()
  expect tab.browser_messages() == ["Leave site?"]
}

test "the browser asks before a reload just if a form has something unsaved" {
  set_time_limit(2m)

  (address, open, field) = each(
    ("/", "Log this lesson", "Note"),
    ("/reports", "Write a remark on Ada", remark),
    ("/topics", "Add a topic", "Name"),
    ("/settings", "Change the term", "Term"),
  )

  stage = each("opened", "typed in", "saved")
  tab = open_with(midterm_troupe(), address)
  tab.click(open)
  if stage != "opened" { tab.type(field, "Knots") }
  if stage == "saved" { tab.click("Save") }
  tab.reload()
  expect tab.browser_messages().has("Leave site?") == (stage == "typed in")
}

test "Back leaves a form open, with what's in it" {
  tab = open_with(midterm_troupe())
  for button in ["Lessons", "Log a lesson"] { tab.click(button) }
  tab.type("Note", "In the rain")
  tab.back()
  expect tab.address() == "/" and tab.value("Note") == "In the rain"
}
