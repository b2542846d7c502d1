// A form is open while another tab replaces the daybook.
import test_tabs { BrowserTab, css, open_tab }
import ../rules/fixtures { ada, maps, march }
import ../visits { midterm_troupe, open_with, refusal, restore, saved_book }

with test_tabs

const replaced = "The daybook has been replaced since this form was opened, so nothing has been changed. Copy anything that you need, and cancel."
const remark = "Your remark, for the term report"

fn open_form(address: Str, buttons: [Str], field: Str, entry: Str) -> BrowserTab {
  tab = open_tab(address)
  for button in buttons { tab.click(button) }
  tab.type(field, entry)
  tab
}

fn open_three_forms() -> List<BrowserTab> {
  [
    open_form("/settings", ["Change the term"], "Last day", "2027-03-05"),
    open_form("/reports", ["Write a remark on Ada"], remark, "Flying."),
    open_form("/topics", [css(".box", showing: "Maps"), "Edit"], "Name", "Charts"),
  ]
}

fn download_backup(tab: BrowserTab) -> List<u8> {
  tab.click("Download a backup")
  tab.downloads().last()?.body else panic("nothing was downloaded")
}

test "forms from the old daybook don't save into a new one" {
  other = open_with(midterm_troupe(), "/settings")
  tabs = open_three_forms()
  for button in ["Start a new daybook", "Save"] { other.click(button) }
  for tab in tabs { tab.click("Save") }
  book = saved_book(other)
  expect (book.term.name, book.term.first, "{book.term.last}")
    == ("First term", march(1), "2027-05-23")
  expect book.children.is_empty() and book.curriculum.topics[maps].name == "Maps"
  expect tabs.all(tab => refusal(tab) == replaced)
}

test "they still save after a backup of the same daybook is restored" {
  other = open_with(midterm_troupe(), "/settings")
  tabs = open_three_forms()
  restore(other, download_backup(other))
  other.click("Replace")
  for tab in tabs { tab.click("Save") }
  book = saved_book(other)
  expect book.term.last == march(5) and book.children[ada].remark == "Flying."
  expect book.curriculum.topics[maps].name == "Charts"
}

test "a form on a first visit's sample is refused once she has started her own daybook" {
  tab = open_form("/settings", ["Change the term"], "Term", "The southern tour")
  other = open_tab("/")
  for button in ["Start my own daybook", "Save"] { other.click(button) }
  tab.click("Save")
  expect refusal(tab) == replaced and saved_book(tab).term.name == "First term"
}
