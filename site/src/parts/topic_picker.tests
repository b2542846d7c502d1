import test_tabs { BrowserTab, css }
import ../rules/daybook { Daybook }
import ../rules/fixtures { counting, cy, maps }
import ../visits { midterm_troupe, open_with, saved_book }

with test_tabs

table Picker | label: Str {
  bases      | "Builds on"
  list       | "The school's list"
  knew       | "Already knew"
}

// Opens the form for Maps or for Cy, and types in the picker without choosing anything.
fn Picker.after_typing(self, text: Str) -> BrowserTab {
  tab = open_with(midterm_troupe(), if self == :bases { "/topics" } else { "/children/3" })
  if self == :bases { tab.click(css(".box", showing: "Maps")) }
  tab.click(if self == :bases { "Edit" } else { "Edit details and list" })
  tab.type(@label, text)
  tab.focus("Name")
  tab
}

fn Picker.topics_in(self, book: Daybook) -> List<TopicId> {
  match self {
    :bases => book.curriculum.bases_of(maps)
    :list => book.list_of(cy)
    :knew => book.children[cy].knew
  }
}

test "a topic's name that's left in any picker is saved with those that were there" {
  picker = Picker.all[each(0..Picker.all.size)]
  tab = picker.after_typing(each("Counting", " counting "))
  tab.click("Save")
  expect picker.topics_in(saved_book(tab)) == picker.topics_in(midterm_troupe()) + [counting]
}

test "other words that are left in any picker stop the form, until they're settled" {
  picker = Picker.all[each(0..Picker.all.size)]
  text = each("Count", "Knots", "Counting, Adding")
  tab = picker.after_typing(text)
  tab.click("Save")
  expect tab.texts(css("form .alert")) == [
    "No topic is called “{text}”. Pick one from the list, or clear it. New ones are added under Topics.",
  ]
  expect saved_book(tab) == midterm_troupe()

  tab.type(picker.label, "Cou")
  tab.press("enter")
  tab.click("Save")
  expect picker.topics_in(saved_book(tab)) == picker.topics_in(midterm_troupe()) + [counting]
}

test "words that are left in any picker aren't discarded without a question" {
  tab = Picker.all[each(0..Picker.all.size)].after_typing("Counting")
  tab.click("Cancel")
  expect tab.is_visible("Discard")
}
