// Restoring a backup that has something to correct, and working with the daybook afterward.
import json
import test_tabs { BrowserTab, css }
import ./rules/child { Child }
import ./rules/fixtures { ada, adding, bo, counting, cy, fractions, maps, teach }
import ./visits { midterm_troupe, open_with, restore, saved_book }

with test_tabs

fn question(tab: BrowserTab) -> Text { tab.texts(css("dialog p")).join(" ") }

fn warnings(tab: BrowserTab) -> List<Text> {
  tab.click("Term and backups")
  tab.texts(css(".settings .alert"))
}

fn summary_of_bo(tab: BrowserTab) -> Text {
  tab.click("Reports")
  tab.texts(css(".summary"))[1]
}

test "a backup with a lesson tomorrow is restored after a warning, which lasts until it's corrected" {
  var book = midterm_troupe()
  teach(edit book, 5, adding, understood: [bo])
  text = json.encode(book).replace("2027-01-05", "2027-03-02")
  tab = open_with(midterm_troupe(), "/settings")
  restore(tab, text)
  expect question(tab)
    == "It has 3 children and 1 lesson. The daybook that's here now has 3 children and 0 lessons. The backup has a lesson on March 2, 2027, which by this device's date hasn't come yet. You can correct that once it's restored."
  tab.click("Cancel")
  expect saved_book(tab) == midterm_troupe() and warnings(tab) == []

  restore(tab, text)
  tab.click("Replace")
  expect json.encode(saved_book(tab)) == text
  expect summary_of_bo(tab).starts_with("Bo came to 0 lessons, for 0 min in all.")
  expect warnings(tab) == [
    "This daybook has a lesson on March 2, 2027, which by this device's date hasn't come yet. Correct that when you can.",
  ]

  tab.click("Lessons")
  tab.click("Correct Adding on Mar 2")
  tab.click("Save")
  expect tab.has_text(css("form .alert"), "That day hasn't come yet.")
  tab.type("Date", "2027-03-01")
  tab.click("Save")
  expect warnings(tab) == []
  expect summary_of_bo(tab).starts_with("Bo came to 1 lesson, for 30 min in all.")
}

test "a backup with two children of one name is restored after a warning, and one can be renamed" {
  text =
    json.encode(midterm_troupe()).replace(`"Cy"`, `"ada"`).replace(`"knew":[1]`, `"knew":[1,1]`)
  tab = open_with(midterm_troupe(), "/settings")
  restore(tab, text)
  expect question(tab).ends_with(
    "lessons. The backup has two children called Ada. You can correct that once it's restored."
  )
  tab.click("Replace")
  expect saved_book(tab).children.map((_, child) => (child.name, child.list, child.knew)) == [
    ("Ada", [counting, adding, maps], []),
    ("Bo", [adding, fractions], [counting]),
    ("ada", [fractions, maps], []),
  ]
  expect warnings(tab) == ["This daybook has two children called Ada. Correct that when you can."]

  tab.visit("/children/3")
  tab.click("Edit details and list")
  tab.click("Save")
  expect tab.has_text(css("form .alert"), "Another child has that name.")
  tab.type("Name", "Cy")
  tab.click("Save")
  expect warnings(tab) == [] and saved_book(tab) == midterm_troupe()

  restore(tab, text.replace(`"maths","builds_on":[]`, `"maths","builds_on":[3]`))
  expect warnings(tab) == ["That file isn't a daybook's backup, so nothing has changed."]
  expect not tab.is_visible("Replace") and saved_book(tab) == midterm_troupe()
}
