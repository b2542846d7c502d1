import test_tabs { BrowserTab, css, open_tab, role }
import ../readings { refusal }
import ../rules/child { Child }
import ../rules/fixtures { ada, adding, bo, counting, cy, maps, teach }
import ../steps { pick }
import ../visits { midterm_troupe, open_with, saved_book }

with test_tabs

fn column_of(tab: BrowserTab, number: Int) -> List<Text> {
  tab.texts(css("tbody tr > :nth-child({number})"))
}

test "each child's hours are set against their own target, halfway through the term" {
  var book = midterm_troupe()
  teach(edit book, 3, maps, came: [bo], minutes: 200)
  teach(edit book, 4, counting, came: [cy], understood: [ada], minutes: 60)
  teach(edit book, 5, adding, came: [bo], minutes: 45)
  tab = open_with(book, "/children")
  expect column_of(tab, 4) == ["1 h of 2 h", "45 min of 4 h", "1 h of 1 h"]
  expect column_of(tab, 5) == ["On pace", "1 h 15 min behind", "Target met"]
  expect column_of(tab, 6) == ["1 of 3", "0 of 2", "0 of 2"]
  expect column_of(tab, 7) == ["2", "1", "2"]
  expect tab.attribute(css("tbody tr:has([href$='/2']) .earned"), "style") == "width: 18%;"
  expect tab.attribute(css("tbody tr:has([href$='/2']) .due"), "style") == "left: 50%;"
}

test "a listed topic that a child already knew counts as grasped" {
  var book = midterm_troupe()
  book.set_child(ada, Child { ..book.children[ada], knew: [maps] })
  expect column_of(open_with(book, "/children"), 6) == ["1 of 3", "0 of 2", "0 of 2"]
}

test "a child is added with a list, and what they already knew" {
  tab = open_with(midterm_troupe(), "/children")
  tab.click("Add a child")
  tab.type("Name", " Di ")
  tab.type("Home school", "lake")
  tab.click(role(:option, "Lake School"))
  tab.type("Hours this term", "10")
  pick(tab, "The school's list", "add", "Adding")
  pick(tab, "Already knew", "count", "Counting")
  tab.click("Save")
  expect saved_book(tab).children.values().last() == Child {
    name: "Di",
    school: "Lake School",
    target_hours: 10,
    list: [adding],
    knew: [counting],
  }

  tab.click("Plan")
  expect tab.texts(css(".rest :is(h3, p)")) == ["Adding", "Bo and Di"]
}

test "a child needs a name of their own, a school and a target" {
  tab = open_with(midterm_troupe(), "/children")
  tab.click("Add a child")
  for (field, entry, reason) in [
    ("Name", " ", "Give the child's name."),
    ("Name", "ADA", "Another child has that name. Add an initial to tell them apart."),
    ("Name", "Ada B", "Name the home school that gets the report."),
    (
      "Home school",
      "Dale School",
      "Give the hours that the school asks for this term, from 0 to 9999.",
    ),
  ] {
    tab.type(field, entry)
    tab.click("Save")
    expect refusal(tab) == reason
  }

  expect saved_book(tab) == midterm_troupe()
}

test "two tabs can't each add a child of the same name" {
  tabs = [open_with(midterm_troupe(), "/children"), open_tab("/children")]
  for tab in tabs {
    tab.click("Add a child")
    tab.type("Name", "Di")
    tab.type("Hours this term", "10")
    tab.type("Home school", "Dale School")
  }

  for tab in tabs { tab.click("Save") }
  expect refusal(tabs[1]).contains("Another child has that name.")
  expect saved_book(tabs[1]).children.map((_, child) => child.name) == ["Ada", "Bo", "Cy", "Di"]
}
