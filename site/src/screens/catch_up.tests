import test_tabs { css }
import ../readings { chart_row, roll }
import ../rules/daybook { Daybook }
import ../rules/fixtures { ada, adding, bo, counting, cy, maps, teach }
import ../visits { midterm_troupe, open_with }

with test_tabs

fn with_gaps() -> Daybook {
  var book = midterm_troupe()
  teach(edit book, 4, counting, understood: [ada])
  teach(edit book, 5, adding, came: [bo, cy])
  book
}

test "children who share a gap are grouped, and one who isn't ready is told apart" {
  tab = open_with(with_gaps(), "/gaps")
  expect tab.texts(css("hgroup p"))[0].starts_with("4 gaps,")
  expect tab.texts(css(".together :is(h3, b, small)"))
    == ["Adding", "Ada", "missed it Jan 5", "Bo", "unsure on Jan 5", "Cy", "needs Counting first"]
  expect tab.texts(css(".alone :is(h3, b, small)")) == ["Counting", "Cy", "missed it Jan 4"]
}

test "a catch-up is for those who are ready, and closes the gaps of those who understood" {
  tab = open_with(with_gaps(), "/gaps")
  tab.click("Log a catch-up on Adding")
  expect roll(tab) == ["Came", "Came", "Away"]
  tab.click("Bo: Understood")
  tab.click("Save")
  expect tab.count(css(".together")) == 0
  expect tab.texts(css(".alone :is(h3, small)"))
    == ["Adding", "unsure on Mar 1", "needs Counting first", "Counting", "missed it Jan 4"]
}

test "the chart has each child's status on each topic" {
  tab = open_with(with_gaps(), "/gaps")
  tab.click("Who has covered what")
  expect tab.texts(css("thead th")) == ["Topic", "Ada", "Bo", "Cy", "Subject"]
  expect chart_row(tab, "Counting") == ["Grasped", "Grasped", "Missed"]
  expect chart_row(tab, "Adding") == ["Missed", "Came, but unsure", "Came, but unsure"]
  expect chart_row(tab, "Fractions") == ["Not needed", "Comes later", "Comes later"]
  expect chart_row(tab, "Maps") == ["Ready to start", "Not needed", "Ready to start"]
}

test "a troupe with no gaps is told so" {
  tab = open_with(midterm_troupe(), "/gaps")
  expect tab.is_visible("Nobody has anything to catch up on.")
}
