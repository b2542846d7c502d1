// A child who stays for part of a lesson, on each screen that it changes. Today is March 1.
import test_tabs { BrowserTab, css, open_tab }
import ./readings { letter_lines, refusal, summary_of, whole_letters }
import ./rules/daybook { Daybook }
import ./rules/fixtures { ada, cy, february, maps, stay, teach_on }
import ./steps {
  Step, download_backup, edit_lesson, open_lesson, perform_and_save, restore, start_spring,
}
import ./visits { midterm_troupe, open_with, saved_book }

with test_tabs

const the_lesson = "Maps on Feb 16"
const adas_minutes = "Ada: Minutes there"
const cys_minutes = "Cy: Minutes there"

// The only lesson is 40 minutes of Maps. Ada understood, Bo was away, and Cy came for 15 minutes.
fn called_away() -> Daybook {
  var book = midterm_troupe()
  teach_on(edit book, february(16), maps, came: [cy], understood: [ada], minutes: 40)
  stay(edit book, cy, 15)
  book
}

// What Ada, Bo and Cy have earned, on Children.
fn earned(tab: BrowserTab) -> List<Text> {
  tab.click(css("nav a", text: "Children"))
  tab.texts(css("tbody .hours")).map(text => text.cut_text(" of ").0)
}

fn card(tab: BrowserTab) -> List<Text> {
  tab.click(css("nav a", text: "Lessons"))
  tab.texts(css(".lesson footer p"))
}

test "each child who is marked has a box for their minutes, which starts blank" {
  tab = open_with(midterm_troupe())
  tab.click("Log a lesson")
  expect tab.count(css(".pupil input")) == 0
  for mark in ["Cy: Came", "Ada: Understood"] { tab.click(mark) }
  expect tab.count(css(".pupil input")) == 2
  expect tab.value(adas_minutes) == "" and tab.value(cys_minutes) == ""
  perform_and_save(tab, [
    :fill("Topic", "Maps"),
    :fill("Date", "2027-02-16"),
    :fill("Minutes", "40"),
    :fill(cys_minutes, "15"),
  ])
  expect saved_book(tab).lessons.values() == called_away().lessons.values()
}

test "a child's own minutes are in their hours, pace, chart and letter, and after their name" {
  tab = open_with(called_away())
  expect earned(tab) == ["40 min", "0 min", "15 min"]
  expect tab.texts(css("tbody .badge")) == ["20 min behind", "2 h behind", "15 min behind"]

  tab.visit("/children/3")
  expect tab.is_visible("15 min of 1 h") and tab.is_visible("15 min behind")
  expect tab.attribute(css(".climb"), "points") == "0,0 43,0 44,15 57,15"
  expect tab.texts(css(".bars :is(.subject-tag, .number)")) == ["Geography", "15 min"]

  expect letter_lines(tab, "Winter", "Lake")[1..] == [
    "Cy came to 1 lesson, for 15 min in all. That is 45 min short of your target of 1 h. Of the 2 topics on your list, Cy has grasped 0.",
    "Time by subject",
    "Geography 15 min",
    "Attended, not yet grasped",
    "Maps",
    "Not yet taught",
    "Fractions",
  ]

  expect card(tab) == ["Understood: Ada", "Came: Cy (15 min)"]
  expect tab.is_visible("1 lesson this term, 40 min in all") and tab.is_visible("Geography 40 min")
}

test "Came and Understood keep a child's minutes, and Away drops them" {
  tab = open_with(called_away())
  edit_lesson(tab, the_lesson, [:click("Cy: Understood")])
  expect saved_book(tab).has_grasped(cy, maps) and earned(tab) == ["40 min", "0 min", "15 min"]
  expect card(tab) == ["Understood: Ada and Cy (15 min)"]

  edit_lesson(tab, the_lesson, [:click("Cy: Away")])
  expect summary_of(tab, "Lake", "Cy").starts_with("Cy came to 0 lessons, for 0 min in all.")
  expect letter_lines(tab, "Winter", "Lake")[2..4] == ["Missed, to be made up", "Maps"]

  open_lesson(tab, the_lesson)
  tab.click("Cy: Came")
  expect tab.value(cys_minutes) == ""
  tab.click("Save")
  expect earned(tab) == ["40 min", "0 min", "40 min"]
}

test "Away drops the minutes at once, even ones that would be refused" {
  tab = open_with(called_away())
  open_lesson(tab, the_lesson)
  tab.type(cys_minutes, each("15", "lots"))
  for mark in ["Cy: Away", "Cy: Came"] { tab.click(mark) }
  expect tab.value(cys_minutes) == ""
  tab.click("Save")
  expect card(tab) == ["Understood: Ada", "Came: Cy"]
}

test "minutes are refused, by the child's name, unless they're a whole number within the lesson" {
  tab = open_with(called_away())
  open_lesson(tab, the_lesson)
  for typed in ["0", "41", "7.5", "-5", "1e1", "1 5", "ten", "99999999999999999999"] {
    perform_and_save(tab, [:fill(cys_minutes, typed)])
    expect refusal(tab)
      == "Cy's minutes have to be a whole number from 1 to the lesson's 40, not “{typed}”."
    expect saved_book(tab) == called_away()
  }

  perform_and_save(tab, [:fill(cys_minutes, each("1", " 1 "))])
  expect earned(tab) == ["40 min", "0 min", "1 min"]
}

test "the lesson's own length is saved as a blank, which follows a later correction" {
  tab = open_with(called_away())
  edit_lesson(tab, the_lesson, [
    each(
      Step.fill(cys_minutes, "40"),
      :fill(cys_minutes, ""),
      :fill(cys_minutes, " "),
      :fill("Minutes", "15"),
    ),
  ])
  expect card(tab) == ["Understood: Ada", "Came: Cy"]
  edit_lesson(tab, the_lesson, [:fill("Minutes", "50")])
  expect earned(tab) == ["50 min", "0 min", "50 min"]
}

test "a number stays as the length is corrected, so the lesson can't be made shorter than that" {
  tab = open_with(called_away())
  edit_lesson(tab, the_lesson, [:fill("Minutes", "60")])
  expect earned(tab) == ["1 h", "0 min", "15 min"]
  edit_lesson(tab, the_lesson, [:fill("Minutes", "10")])
  expect refusal(tab)
    == "Cy's minutes have to be a whole number from 1 to the lesson's 10, not “15”."
  perform_and_save(tab, [:fill(cys_minutes, "5")])
  expect earned(tab) == ["10 min", "0 min", "5 min"]
  tab.click("Undo")
  expect earned(tab) == ["1 h", "0 min", "15 min"]
}

test "a change to the minutes is asked about before it's discarded, unless it's been taken back" {
  tab = open_with(called_away())
  open_lesson(tab, the_lesson)
  tab.type(adas_minutes, "25")
  for button in ["Cancel", "Keep editing"] { tab.click(button) }
  tab.type(adas_minutes, "")
  tab.click("Cancel")
  expect tab.count(css("dialog")) == 0
}

test "the roll fits a phone, and marking a child moves no button" {
  set_time_limit(2m)

  tab = open_with(called_away())
  tab.resize(each(320, 360, 500), 1000)
  open_lesson(tab, the_lesson)
  places = ["Bo: Came", "Cy: Came"].map(button => tab.bounding_box(button))
  tab.click("Bo: Came")
  expect ["Bo: Came", "Cy: Came"].map(button => tab.bounding_box(button)) == places
  expect not tab.overflows_horizontally(css("dialog"))
    and not tab.overflows_horizontally(css(".roll"))
}

// Two tabs that each have the lesson's form open.
fn two_forms() -> (BrowserTab, BrowserTab) {
  (first, second) = (open_with(called_away()), open_tab("/"))
  open_lesson(first, the_lesson)
  open_lesson(second, the_lesson)
  (first, second)
}

test "a note from one tab and a child's minutes from another are both kept" {
  (first, second) = two_forms()
  first.type("Note", "In the lorry")
  perform_and_save(second, [:fill(adas_minutes, "25")])
  first.click("Save")
  expect first.texts(css(".note")) == ["In the lorry"]
  expect earned(first) == ["25 min", "0 min", "15 min"]
}

fn card_after_two_saves(earlier: Step, later: Step) -> Text {
  (first, second) = two_forms()
  perform_and_save(first, [earlier])
  perform_and_save(second, [later])
  expect refusal(second) == ""
  card(second).join("; ")
}

test card_after_two_saves {
  :fill(adas_minutes, "25"), :fill(cys_minutes, "20") => "Understood: Ada (25 min); Came: Cy (20 min)"
  :fill(cys_minutes, "25"), :fill(cys_minutes, "20")  => "Understood: Ada; Came: Cy (20 min)"
  :fill(cys_minutes, ""), :fill("Town", "")           => "Understood: Ada; Came: Cy"
  :fill(cys_minutes, "20"), :click("Cy: Understood")  => "Understood: Ada and Cy (20 min)"
  :click("Cy: Understood"), :fill(cys_minutes, "20")  => "Understood: Ada and Cy (20 min)"

  // Minutes never undo an Away, and a mark that does brings its form's minutes.
  :fill(cys_minutes, "20"), :click("Cy: Away")        => "Understood: Ada"
  :click("Cy: Away"), :fill(cys_minutes, "20")        => "Understood: Ada"
  :click("Cy: Away"), :click("Cy: Understood")        => "Understood: Ada and Cy (15 min)"

  // The 40 was the lesson's own length where it was typed.
  :fill("Minutes", "50"), :fill(cys_minutes, "40")    => "Understood: Ada; Came: Cy"
  :fill("Minutes", "30"), :fill(cys_minutes, "40")    => "Understood: Ada; Came: Cy"
  :fill(cys_minutes, "10"), :fill("Minutes", "15")    => "Understood: Ada; Came: Cy (10 min)"
}

test "if one tab shortens a lesson and another gives longer minutes, the later save is refused" {
  (first, second) = two_forms()
  (shorten, lengthen) = (Step.fill("Minutes", "20"), Step.fill(adas_minutes, "25"))
  (earlier, later) = each((shorten, lengthen), (lengthen, shorten))
  perform_and_save(first, [earlier])
  before = saved_book(first)
  perform_and_save(second, [later])
  expect refusal(second)
    == "Ada's minutes have to be a whole number from 1 to the lesson's 20, not “25”."
  expect saved_book(second) == before
  perform_and_save(second, [:fill(adas_minutes, "20")])
  expect earned(second) == ["20 min", "0 min", "15 min"]
}

test "the minutes of a child who is removed in another tab don't stop the form" {
  first = open_with(called_away())
  open_lesson(first, the_lesson)
  first.type(cys_minutes, "99")
  second = open_tab("/children/3")
  for button in ["Edit details and list", "Remove"] { second.click(button) }
  perform_and_save(first, [:fill(adas_minutes, "25")])
  expect card(first) == ["Understood: Ada (25 min)"]
}

test "correcting a child's minutes in an earlier term changes that one letter" {
  tab = open_with(called_away(), "/settings")
  tab.click("Change the term")
  perform_and_save(tab, [:fill("Last day", "2027-02-26")])
  start_spring(tab)

  // Hill School's letter comes first, on the screen and downloaded.
  before = ["Winter", "Spring"].map(term => whole_letters(tab, term)[..2].list())
  edit_lesson(tab, the_lesson, [:fill(cys_minutes, "20")])
  expect letter_lines(tab, "Winter", "Lake")[1]
    .starts_with("Cy came to 1 lesson, for 20 min in all.")
  expect letter_lines(tab, "Spring", "Lake")[1]
    .starts_with("Cy came to 0 lessons, for 0 min in all.")
  expect ["Winter", "Spring"].map(term => whole_letters(tab, term)[..2].list()) == before
  expect before[0][0].contains("Ada came to 1 lesson, for 40 min in all.")
}

test "a backup keeps the minutes, and removing the child leaves the others theirs" {
  laptop = open_with(called_away(), "/settings")
  phone = open_tab("/settings", browser: "phone")
  restore(phone, download_backup(laptop))
  phone.click("Replace")
  expect earned(phone) == ["40 min", "0 min", "15 min"]

  phone.visit("/children/3")
  for button in ["Edit details and list", "Remove"] { phone.click(button) }
  phone.reload()
  expect earned(phone) == ["40 min", "0 min"] and card(phone) == ["Understood: Ada"]
}
