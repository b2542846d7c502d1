import clock { FakeClock }
import test_tabs { css, wait }
import ../readings { roll }
import ../rules/child { Child }
import ../rules/fixtures { ada, adding, bo, counting, cy, fractions, maps, teach }
import ../visits { midterm_troupe, open_with }

with test_tabs

test "the bill has the best lesson, one for whoever it leaves out, and the others" {
  tab = open_with(midterm_troupe())
  expect tab.is_visible("Tuesday, Mar 2")
  expect tab.texts(css(".poster h2")) == ["Counting"]
  expect tab.is_visible("Starring 2 children")
  expect tab.texts(css(".cast b")) == ["Ada", "Cy"]
  expect tab.texts(css(".rest :is(.stub, h3, p)")) == ["1", "Adding", "Bo"]
  expect tab.texts(css(".others :is(.stub, h3, p)")) == ["2", "Maps", "Ada and Cy"]
}

test "the poster says why each child is on it" {
  var book = midterm_troupe()
  teach(edit book, 4, counting, understood: [ada, cy])
  teach(edit book, 5, adding, came: [bo])
  tab = open_with(book)
  expect tab.texts(css(".cast small")) == ["missed it Jan 5", "unsure on Jan 5", "missed it Jan 5"]
  expect tab.texts(css(".why")) == ["Everyone here has grasped Counting. It leads on to Fractions."]
}

test "a rehearsal takes a child off that day's bill, and no other" {
  tab = open_with(midterm_troupe())
  tab.click("Ada is free")
  tab.reload()
  expect tab.texts(css(".cast b")) == ["Cy"]
  tab.click("Today")
  expect tab.texts(css(".cast b")) == ["Ada", "Cy"]

  wait(16h)
  expect tab.is_visible("Tuesday, Mar 2") and tab.texts(css(".cast b")) == ["Cy"]
  tab.click("Tomorrow")
  expect tab.texts(css(".cast b")) == ["Ada", "Cy"]
}

test "an empty bill says why it's empty" {
  var book = midterm_troupe()
  for topic in [counting, adding, maps] { teach(edit book, 4, topic, understood: [ada]) }
  tab = open_with(book)
  tab.click("Bo is free")
  tab.click("Cy is free")
  expect tab.is_visible("Everyone who is free has grasped all that's on their list.")
  tab.click("Ada is free")
  expect tab.is_visible("Everyone is rehearsing, so there's nobody to teach.")
  tab.click("Bo is free")
  expect tab.texts(css(".poster h2")) == ["Adding"]
}

test "several children can be rehearsing today, and none of them is offered another lesson" {
  tab = open_with(midterm_troupe())
  tab.click("Today")
  tab.click("Ada is free")
  tab.click("Bo is free")
  expect tab.texts(css(".cast b")) == ["Cy"]
  expect tab.texts(css(".ticket :is(h3, p)")) == ["Maps", "Cy"]
}

test "each lesson on the bill is logged for its own children, and not for one who is rehearsing" {
  tab = open_with(midterm_troupe())
  tab.click("Today")
  tab.click("Ada is free")

  // Ada is ready for Counting and Maps. Cy isn't ready for Adding, and Bo needs nothing else yet.
  for (button, topic, marks) in [
    ("Log this lesson", "Counting", "Away Away Came"),
    ("Log Adding", "Adding", "Away Came Away"),
    ("Log Maps", "Maps", "Away Away Came"),
  ] {
    tab.click(button)
    expect tab.value("Topic") == topic and roll(tab).join(" ") == marks
    tab.click("Cancel")
  }
}

test "a lesson that's logged from the header starts with nobody marked" {
  tab = open_with(midterm_troupe())
  tab.click("Log a lesson")
  expect roll(tab) == ["Away", "Away", "Away"]
}

test "children who join next month don't decide tomorrow's lesson" {
  var book = midterm_troupe()
  joined = Date { year: 2027, month: 4, day: 1 }
  for id in [ada, cy] { book.set_child(id, Child { ..book.children[id], joined }) }
  tab = open_with(book)
  expect tab.texts(css(".poster h2")) == ["Adding"] and tab.texts(css(".cast b")) == ["Bo"]
  expect tab.texts(css(".availability small")) == ["joins Apr 1", "free", "joins Apr 1"]

  book.remove_child(bo)
  expect open_with(book).is_visible("None of the children has joined yet.")
}

test "a child who is rehearsing today earns no minutes by being on tomorrow's bill" {
  tab = open_with(midterm_troupe())
  for button in ["Today", "Ada is free", "Tomorrow", "Log this lesson"] { tab.click(button) }
  expect tab.value("Date") == "2027-03-01" and roll(tab) == ["Away", "Away", "Came"]
}

test "an open page moves to the new day at midnight" with Clock = FakeClock.new() {
  Clock.ms += (14h + 58m + 30s).ms()  // That's 90 seconds before midnight.
  tab = open_with(midterm_troupe())
  tab.click("Today")
  wait(88s)
  expect tab.is_visible("Monday, Mar 1")
  wait(3s)
  expect tab.is_visible("Tuesday, Mar 2")
}
