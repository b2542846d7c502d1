import json
import test_tabs { css }
import ./rules/fixtures { ada, maps, teach }
import ./visits { midterm_troupe, open_with, saved_book }

with test_tabs

test "Undo keeps a lesson that another tab logged while this one was asleep" {
  var book = midterm_troupe()
  tab = open_with(book)
  teach(edit book, 4, maps, understood: [ada])
  tab.store(:unsent, "daybook", json.encode(book), is_heard: false)
  for button in ["Log this lesson", "Save", "Undo"] { tab.click(button) }
  expect saved_book(tab) == book
}

test "a child who is removed by mistake can be brought back, even while saving fails" {
  tab = open_with(midterm_troupe(), "/children/1")
  tab.set_storage_full(true)
  for button in ["Edit details and list", "Remove", "Undo"] { tab.click(button) }
  expect tab.texts(css("tbody b")) == ["Ada", "Bo", "Cy"]
}
