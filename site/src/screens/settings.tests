import test_tabs { css, open_tab }
import ../rules/fixtures { ada, counting, teach }
import ../rules/lesson { Share }
import ../steps { Step, perform, restore }
import ../visits { midterm_troupe, open_with, saved_book }

with test_tabs

test "a backup carries the daybook to another device" {
  var book = midterm_troupe()
  teach(edit book, 4, counting, understood: [ada])
  laptop = open_with(book, "/settings")
  laptop.click("Download a backup")
  [file] = laptop.downloads() else panic("there isn't just one download")
  expect file.name == "daybook-2027-03-01.json"

  phone = open_tab("/settings", browser: "phone")
  restore(phone, file.body)
  expect phone.has_text(css("dialog"), "It has 3 children and 1 lesson.")
  phone.click("Replace")
  expect saved_book(phone) == book
}

test "a file that isn't a backup changes nothing" {
  tab = open_with(midterm_troupe(), "/settings")
  restore(tab, each("", "hello", `{"term":1}`))
  expect tab.is_visible("That file isn't a daybook's backup, so nothing has changed.")
  expect saved_book(tab) == midterm_troupe()
}

test "a backup that's well formed but breaks a rule is refused, and changes nothing" {
  var book = midterm_troupe()
  teach(edit book, 4, counting, came: [ada], share: Share { subject: :arts, minutes: 10 })
  text = json.encode(book)
  tab = open_with(midterm_troupe(), "/settings")
  for (from, to) in [
    (`"builds_on":[1]`, `"builds_on":[3]`),
    (`[1,"came"]`, `[9,"came"]`),
    (`"minutes":10`, `"minutes":30`),
  ] {
    restore(tab, text.replace(from, to))
    expect tab.texts(css(".settings .alert"))
      == ["That file isn't a daybook's backup, so nothing has changed."]
    expect not tab.is_visible("Replace") and saved_book(tab) == midterm_troupe()
  }

  restore(tab, text)
  tab.click("Replace")
  expect tab.count(css(".settings .alert")) == 0 and saved_book(tab) == book
}

test "the sample only replaces a daybook after a yes, and that can be undone" {
  tab = open_with(midterm_troupe(), "/settings")
  tab.click("Load the sample")
  tab.click("Cancel")
  expect saved_book(tab) == midterm_troupe()
  tab.click("Load the sample")
  tab.click("Replace")
  expect saved_book(tab).is_sample
  tab.click("Undo")
  expect saved_book(tab) == midterm_troupe()
}

test "a saved daybook that can't be read is reported, and can be rescued" {
  tab = open_tab("/")
  tab.store(:unsent, "daybook", "half a daybook")
  tab.reload()
  tab.click("Download what was saved")
  expect tab.downloads().map(file => file.text()) == ["half a daybook"]
}

test "a daybook that can't be read can still be rescued after a lesson is logged" {
  tab = open_tab("/")
  tab.store(:unsent, "daybook", "half a daybook")
  tab.reload()
  for button in ["Log this lesson", "Save", "Term and backups", "Download the unreadable one"] {
    tab.click(button)
  }

  expect tab.downloads().map(file => file.text()) == ["half a daybook"]
}

test "whatever takes the place of an unreadable daybook, it can be rescued then or later" {
  tab = open_tab("/settings")
  expect not tab.is_visible("Download the unreadable one")
  text = each("half a daybook", json.encode(midterm_troupe()).replace("[2,3]", "[2,9]"))
  tab.store(:unsent, "daybook", text)
  tab.reload()
  rename = Step.fill("Term", "Spring term")
  ways: List<List<Step>> = [
    [:click("Change the term"), rename, :click("Save")],
    [:click("Start a new daybook"), rename, :click("Save")],
    [:click("Load the sample"), :click("Replace"), :click("Undo")],
  ]

  perform(tab, ways[each(0..ways.size)])
  for _ in 0..2 {
    tab.click("Term and backups")
    is_replaced = tab.stored(:unsent, "daybook") != text
    tab.click(if is_replaced { "Download the unreadable one" } else { "Download what was saved" })
    tab.reload()
  }

  expect tab.downloads().map(file => file.text()) == [text, text]
}

test "a lesson that the browser has no room for isn't called saved" {
  tab = open_with(midterm_troupe())
  tab.set_storage_full(true)
  tab.click("Log this lesson")
  tab.click("Save")
  expect not tab.is_visible("Lesson saved.")
  tab.click("Go to backups")
  tab.click("Download a backup")
  expect json.decode<Daybook>(tab.downloads()[0].text()).lessons.size == 1

  tab.set_storage_full(false)
  tab.click("Plan")
  tab.click("Log this lesson")
  tab.click("Save")
  expect tab.is_visible("Lesson saved.") and saved_book(tab).lessons.size == 2
}

test "the teacher is told if the backup that she's about to download has something to correct" {
  var book = midterm_troupe()
  teach(edit book, 4, counting, came: [ada])
  tab = open_tab("/settings")
  tab.store(:unsent, "daybook", json.encode(book).replace(`"date":"2027`, `"date":"2037`))
  expect tab.texts(css(".settings .alert")) == [
    "This daybook has a lesson on January 4, 2037, which by this device's date hasn't come yet. Correct that when you can.",
  ]
}
