// A child who stays for part of a lesson, on each screen that it changes. Today is March 1.
import test_tabs { BrowserTab, css }
import ./rules/daybook { Daybook }
import ./rules/fixtures { ada, cy, february, maps, stay, teach_on }
import ./visits { midterm_troupe, open_with }

with test_tabs

// The only lesson is 40 minutes of Maps. Ada understood, Bo was away, and Cy came for 15 minutes.
fn called_away() -> Daybook {
  var book = midterm_troupe()
  teach_on(edit book, february(16), maps, came: [cy], understood: [ada], minutes: 40)
  stay(edit book, cy, 15)
  book
}

// What Ada, Bo and Cy have earned, on Children.
fn earned(tab: BrowserTab) -> List<Text> {
  tab.click(css("nav a", text: "Children"))
  tab.texts(css("tbody .hours")).map(text => text.cut_text(" of ").0)
}

fn card(tab: BrowserTab) -> List<Text> {
  tab.click(css("nav a", text: "Lessons"))
  tab.texts(css(".lesson footer p"))
}

fn lake_letter(tab: BrowserTab) -> List<Text> {
  for button in ["Reports", "Lake School"] { tab.click(button) }
  tab.texts(css(".letter :is(.summary, dt, dd)"))
}

test "a child's own minutes are in their hours, pace, chart and letter, and after their name" {
  tab = open_with(called_away())
  expect earned(tab) == ["40 min", "0 min", "15 min"]
  expect tab.texts(css("tbody .badge")) == ["20 min behind", "2 h behind", "15 min behind"]

  tab.visit("/children/3")
  expect tab.is_visible("15 min of 1 h") and tab.is_visible("15 min behind")
  expect tab.attribute(css(".climb"), "points") == "0,0 43,0 44,15 57,15"
  expect tab.texts(css(".bars :is(.subject-tag, .number)")) == ["Geography", "15 min"]

  expect lake_letter(tab) == [
    "Cy came to 1 lesson, for 15 min in all. That is 45 min short of your target of 1 h. Of the 2 topics on your list, Cy has grasped 0.",
    "Time by subject",
    "Geography 15 min",
    "Attended, not yet grasped",
    "Maps",
    "Not yet taught",
    "Fractions",
  ]

  expect card(tab) == ["Understood: Ada", "Came: Cy (15 min)"]
  expect tab.is_visible("1 lesson this term, 40 min in all") and tab.is_visible("Geography 40 min")
}
