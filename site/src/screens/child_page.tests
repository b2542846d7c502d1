import test_tabs { css }
import time { Date }
import ../rules/fixtures { ada, adding, bo, counting, cy, january, maps, teach }
import ../rules/lesson { Share }
import ../steps { Step, perform_and_save, remark }
import ../visits { midterm_troupe, open_with, saved_book }

with test_tabs

fn cy_at_work() -> Daybook {
  var book = midterm_troupe()
  teach(edit book, 10, maps, understood: [cy], minutes: 40, share: Share {
    subject: :maths,
    minutes: 15,
  })

  teach(edit book, 6, counting, came: [cy], minutes: 20)
  teach(edit book, 6, counting, came: [cy], minutes: 15)
  teach(edit book, 7, adding, came: [ada])
  book
}

test "a child's subjects add up to their hours" {
  tab = open_with(cy_at_work(), "/children")
  tab.click(css("a[href='/children/3']"))
  expect tab.is_visible("1 h 15 min of 1 h") and tab.is_visible("Target met")
  expect tab.texts(css(".bars :is(.subject-tag, .number)"))
    == ["Maths", "50 min", "Geography", "25 min"]
  expect tab.attribute(css("[data-subject=geography] .bar"), "style") == "width: 50%;"
}

test "the chart climbs on the days of the lessons, and runs on to today" {
  tab = open_with(cy_at_work(), "/children/3")
  expect tab.attribute(css(".plot svg"), "viewBox") == "0 0 112 75"
  expect tab.attribute(css(".climb"), "points") == "0,0 2,0 3,35 6,35 7,75 57,75"
  expect tab.attribute(css(".pace"), "y2") == "60"
  expect tab.attribute(css(".now"), "style") is some(style) and style.contains("bottom: 100%")
  expect tab.attribute(css(".goal"), "style") == "bottom: 80%;"
}

test "each topic says what has happened, and what's in the way" {
  tab = open_with(cy_at_work(), "/children/3")
  expect tab.texts(css(".gaps :is(b, small)"))
    == ["Counting", "unsure on Jan 6 · a step toward the list"]
  expect tab.texts(css(".to-come :is(b, small)")) == [
    "Adding",
    "new to it · needs Counting first · a step toward the list",
    "Fractions",
    "new to it · needs Adding first",
  ]
  expect tab.texts(css(".grasped :is(b, small)")) == ["Maps", "grasped it Jan 10"]

  tab.visit("/children/2")
  expect tab.texts(css(".gaps :is(b, small)")) == ["Adding", "missed it Jan 7"]
}

test "an edit keeps whatever wasn't touched" {
  tab = open_with(cy_at_work(), "/children/2")
  expect tab.is_visible("No lessons yet this term.")
  tab.click("Edit details and list")
  tab.type("Hours this term", "0")
  tab.click("Save")
  expect tab.is_visible("0 min of 0 h")
  expect saved_book(tab).children[ChildId(2)]
    == Child { ..cy_at_work().children[ChildId(2)], target_hours: 0 }
}

test "a child's age, first day and remark are saved, and outlast the next edit" {
  tab = open_with(cy_at_work(), "/children/2")
  for step in [
    Step.fill("Age (optional)", "9"),
    :fill("Joined (optional)", "2027-01-08"),
    :fill(remark, "Bo juggles."),
    :fill("Hours this term", "5"),
  ] {
    tab.click("Edit details and list")
    perform_and_save(tab, [step])
  }

  expect saved_book(tab).children[bo] == Child {
    ..cy_at_work().children[bo],
    age: 9,
    joined: january(8),
    remark: "Bo juggles.",
    target_hours: 5,
  }

  // Adding was taught on the 7th, so it's no longer something that Bo missed.
  expect tab.texts(css(".to-come b")) == ["Adding", "Fractions"]
}

test "a child who is removed takes none of the others' hours with them" {
  var book = cy_at_work()
  teach(edit book, 11, maps, came: [cy], understood: [ada], minutes: 20)
  tab = open_with(book, "/children/3")
  tab.click("Edit details and list")
  tab.click("Remove")
  expect tab.texts(css("tbody .hours")) == ["50 min of 2 h", "0 min of 4 h"]
  expect saved_book(tab).has_grasped(ada, maps) and saved_book(tab).lessons.size == 5
}

test "a child who is removed comes back with all their lessons" {
  tab = open_with(cy_at_work(), "/children/3")
  tab.click("Edit details and list")
  tab.click("Remove")
  expect tab.texts(css("tbody b")) == ["Ada", "Bo"]
  tab.back()
  expect tab.is_visible("That child isn't in the daybook.")
  tab.click("Undo")
  expect saved_book(tab) == cy_at_work() and tab.is_visible("1 h 15 min of 1 h")
}

test "a child who joined halfway through the term starts their pace from then" {
  var book = midterm_troupe()
  book.set_child(ada, Child { ..book.children[ada], joined: Date { year: 2027, month: 3, day: 1 } })
  tab = open_with(book, "/children/1")
  expect tab.is_visible("On pace") and tab.attribute(css(".pace"), "x1") == "56"
}
