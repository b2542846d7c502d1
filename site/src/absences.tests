// What the page calls "missed", on each screen that says it.
import test_tabs { BrowserTab, css }
import ./readings { chart_row, facts_of, gap_count }
import ./rules/daybook { Daybook }
import ./rules/fixtures { ada, adding, bo, counting, fractions, teach }
import ./steps { edit_lesson }
import ./visits { midterm_troupe, open_with }

with test_tabs

// How many gaps there are, and then each group's topic and children.
fn gaps(tab: BrowserTab) -> List<Text> {
  [gap_count(tab)] + tab.texts(css(".group :is(h3, b, small)"))
}

fn bo_is_ahead() -> Daybook {
  var book = midterm_troupe()
  teach(edit book, 5, adding, understood: [bo])
  teach(edit book, 6, fractions, came: [bo])
  book
}

test "nobody has missed a lesson that they weren't ready for" {
  tab = open_with(bo_is_ahead())
  expect [("Hill", "Ada"), ("Hill", "Bo"), ("Lake", "Cy")].map(it => facts_of(tab, it.0, it.1)) == [
    "Not yet taught: Counting; Adding; Maps",
    "Time by subject: Maths 1 h / Grasped: Adding / Attended, not yet grasped: Fractions",
    "Not yet taught: Fractions; Maps",
  ]
  expect gaps(tab) == ["1 gap", "Fractions", "Bo", "unsure on Jan 6"]
}

test "grasping a base doesn't make an old lesson missed, but the next one is" {
  var book = bo_is_ahead()
  teach(edit book, 7, counting, understood: [ada])
  before = open_with(book)
  expect facts_of(before, "Hill", "Ada")
    .ends_with("Grasped: Counting / Not yet taught: Adding; Maps")
  expect gaps(before)
    == ["2 gaps", "Counting", "Cy", "missed it Jan 7", "Fractions", "Bo", "unsure on Jan 6"]

  teach(edit book, 8, adding, came: [bo])
  after = open_with(book)
  expect facts_of(after, "Hill", "Ada")
    .ends_with("Missed, to be made up: Adding / Not yet taught: Maps")
  expect gaps(after) == [
    "3 gaps", "Counting", "Cy", "missed it Jan 7", "Adding", "Ada", "missed it Jan 8",
    "Fractions", "Bo", "unsure on Jan 6",
  ]
}

test "a base only makes a child ready from the day after it was understood" {
  var book = midterm_troupe()
  teach(edit book, 7, counting, understood: [ada])
  teach(edit book, 7, adding, understood: [bo])
  tab = open_with(book)
  expect facts_of(tab, "Hill", "Ada").ends_with("Grasped: Counting / Not yet taught: Adding; Maps")

  edit_lesson(tab, "Counting on Jan 7", [:fill("Date", "2027-01-06")])
  expect facts_of(tab, "Hill", "Ada")
    .ends_with("Missed, to be made up: Adding / Not yet taught: Maps")
}

test "a catch-up group has a child who came too early, and not one who stayed away unready" {
  var book = midterm_troupe()
  teach(edit book, 5, adding, came: [ada])
  expect gaps(open_with(book))
    == ["2 gaps", "Adding", "Bo", "missed it Jan 5", "Ada", "needs Counting first"]
}

test "a topic that was taught too early for a child is still to come, on every screen" {
  var book = bo_is_ahead()
  teach(edit book, 7, counting, understood: [ada])
  tab = open_with(book, "/gaps?part=chart")
  expect chart_row(tab, "Adding") == ["Ready to start", "Grasped", "Comes later"]

  tab.click("Topics")
  tab.type("Whose progress", "Cy")
  expect tab.texts(css(".box[data-status=missed]")) == ["Counting"]
  expect tab.texts(css(".box[data-status=later]")) == ["Adding", "Fractions"]

  tab.click("Children")
  expect tab.texts(css("tbody tr > :nth-child(7)")) == ["0", "1", "1"]
  tab.visit("/children/1")
  expect tab.texts(css(".to-come :is(b, small)")) == ["Adding", "new to it", "Maps", "new to it"]
}
