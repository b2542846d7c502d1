import test_tabs { css }
import ../readings { roll }
import ../rules/daybook { Daybook }
import ../rules/fixtures { ada, adding, bo, counting, cy, fractions, teach }
import ../visits { midterm_troupe, open_with }

with test_tabs

fn after_counting() -> Daybook {
  var book = midterm_troupe()
  teach(edit book, 4, counting, came: [cy], understood: [ada])
  book
}

test "the map joins each topic to its bases, and counts who has grasped it" {
  tab = open_with(after_counting(), "/topics")
  expect tab.texts(css(".box > *"))
    == ["Counting", "2/3", "Adding", "0/3", "Fractions", "0/3", "Maps", "0/3"]
  expect tab.count(css(".lines path")) == 2

  // Fractions is in the third column, so its line runs there from the end of the second.
  tab.click(css(".box", showing: "Fractions"))
  expect tab.attribute(css(".lit"), "d") == "M334 30 C348 30 348 30 362 30"
}

test "a line that skips a column goes around the box that's in it" {
  var book = midterm_troupe()
  book.set_topic(fractions, Topic {
    name: "Fractions",
    subject: :maths,
    builds_on: [counting, adding],
  })

  tab = open_with(book, "/topics")
  expect tab.count(css("path[d='M174 30 C188 30 188 60 202 60 H334 C348 60 348 30 362 30']")) == 1
}

test "the map can follow one child" {
  tab = open_with(after_counting(), "/topics")
  tab.type("Whose progress", "Ada")
  expect tab.texts(css(".box[data-status=ready]")) == ["Adding", "Maps"]
  tab.type("Whose progress", "Cy")
  expect tab.texts(css(".box[data-status=unsure]")) == ["Counting"]
  expect tab.texts(css(".box[data-status=later]")) == ["Adding", "Fractions"]
}

test "a chosen topic shows each child, and its lesson is for those who are ready" {
  tab = open_with(after_counting(), "/topics")
  tab.click(css(".box", showing: "Adding"))
  expect tab.texts(css("aside p")) == ["Builds on Counting.", "Leads on to Fractions."]
  expect tab.texts(css("aside small")) == ["ready to start", "ready to start", "comes later"]
  tab.click("Log a lesson on it")
  expect roll(tab) == ["Came", "Came", "Away"]
}

test "a topic's lesson leaves out whoever isn't ready, has grasped it or doesn't need it" {
  tab = open_with(after_counting(), "/topics")
  for (topic, marks) in [
    // It's on Bo's list and Cy's, but neither has grasped Adding.
    ("Fractions", "Away Away Away"),
    // It's on Ada's list, but she has grasped it. For Cy it's a step toward the list.
    ("Counting", "Away Away Came"),
    // Bo could start it, but doesn't need it.
    ("Maps", "Came Away Came"),
  ] {
    tab.click(css(".box", showing: topic))
    tab.click("Log a lesson on it")
    expect tab.value("Topic") == topic and roll(tab).join(" ") == marks
    tab.click("Cancel")
  }
}
