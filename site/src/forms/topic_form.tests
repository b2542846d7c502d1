import test_tabs { css, open_tab, role }
import ../readings { refusal }
import ../rules/fixtures { ada, adding, bo, counting, cy, fractions, maps, teach }
import ../steps { edit_child, open_topic, pick }
import ../visits { midterm_troupe, open_with, saved_book }

with test_tabs

test "a new topic is only suggested for a child who has grasped its base" {
  var book = midterm_troupe()
  teach(edit book, 4, maps, came: [cy], understood: [ada])
  tab = open_with(book, "/topics")
  tab.click("Add a topic")
  tab.type("Name", "Routes")
  pick(tab, "Builds on", "Maps", "Maps")
  tab.click(role(:checkbox, "Ada"))
  tab.click(role(:checkbox, "Cy"))
  tab.click("Save")
  tab.click("Plan")
  expect tab.texts(css(".others :is(h3, p)")) == ["Maps", "Cy", "Routes", "Ada"]
}

test "a base whose name is typed in full is saved, though it wasn't picked from the list" {
  tab = open_with(midterm_troupe(), "/topics")
  open_topic(tab, "Maps")
  tab.type("Builds on", "Counting")
  tab.click("Save")
  expect saved_book(tab).curriculum.bases_of(maps) == [counting]
}

test "a topic can be moved from one child's list to another's" {
  tab = open_with(midterm_troupe(), "/topics")
  open_topic(tab, "Maps")
  tab.click(role(:checkbox, "Ada"))
  tab.click(role(:checkbox, "Bo"))
  tab.click("Save")
  expect saved_book(tab).children.map((_, child) => child.list)
    == [[counting, adding], [adding, fractions, maps], [fractions, maps]]
}

test "a topic that's renamed keeps its subject, its bases and its place on the lists" {
  var book = midterm_troupe()
  book.set_topic(maps, Topic { name: "Maps", subject: :geography, builds_on: [counting, adding] })
  tab = open_with(book, "/topics")
  open_topic(tab, "Maps")
  tab.type("Name", "Charts")
  tab.click("Save")
  book.set_topic(maps, Topic { name: "Charts", subject: :geography, builds_on: [counting, adding] })
  expect saved_book(tab) == book
}

test "a circle or a second topic of the same name is refused" {
  tab = open_with(midterm_troupe(), "/topics")
  open_topic(tab, "Counting")
  pick(tab, "Builds on", "Fractions", "Fractions")
  tab.click("Save")
  expect refusal(tab).contains("That would make a circle")
  tab.type("Name", "maps")
  tab.click("Save")
  expect tab.is_visible("Another topic has that name.")
  expect saved_book(tab) == midterm_troupe()
}

test "a topic can't be deleted if it's been taught or built on" {
  var book = midterm_troupe()
  teach(edit book, 4, maps, came: [ada])
  tab = open_with(book, "/topics")
  for (name, reason) in [("Maps", "has been taught"), ("Adding", "leads on to Fractions")] {
    open_topic(tab, name)
    tab.click("Delete")
    expect refusal(tab).contains(reason)
    tab.click("Cancel")
  }

  open_topic(tab, "Fractions")
  tab.click("Delete")
  expect tab.texts(css(".box .name")) == ["Counting", "Adding", "Maps"]
}

test "renaming a topic doesn't take it off a list that it has just been put on" {
  first = open_with(midterm_troupe(), "/topics")
  open_topic(first, "Maps")
  first.type("Name", "Charts")
  edit_child(open_tab("/"), bo, [:fill("The school's list", "Maps")])
  first.click("Save")
  expect saved_book(first).list_of(bo) == [adding, fractions, maps]
}
