import test_tabs { css }
import time { Date }
import ../readings { summary_of }
import ../rules/child { Child }
import ../rules/daybook { Daybook }
import ../rules/fixtures { ada, adding, bo, counting, cy, end_on, fractions, january, maps, teach }
import ../rules/lesson { Share }
import ../steps { perform_and_save, remark }
import ../visits { midterm_troupe, open_with }

with test_tabs

fn taught_troupe() -> Daybook {
  var book = midterm_troupe()
  teach(edit book, 4, counting, understood: [ada, cy], minutes: 25)
  share = Share { subject: :maths, minutes: 15 }
  teach(edit book, 5, maps, came: [cy], understood: [bo], minutes: 50, share: share)
  teach(edit book, 6, adding, came: [ada], minutes: 20)
  book
}

test "a school's letter has its own children's hours and topics" {
  tab = open_with(taught_troupe(), "/reports")
  expect tab.texts(css(".summary")) == [
    "Ada came to 2 lessons, for 45 min in all. That is 1 h 15 min short of your target of 2 h. Of the 3 topics on your list, Ada has grasped 1.",
    "Bo came to 1 lesson, for 50 min in all. That is 3 h 10 min short of your target of 4 h. Of the 2 topics on your list, Bo has grasped 0.",
  ]
  expect tab.texts(css("section:first-of-type dl > *")) == [
    "Time by subject", "Maths 45 min", "Grasped", "Counting",
    "Attended, not yet grasped", "Adding", "Missed, to be made up", "Maps",
  ]
  expect tab.texts(css("section:last-of-type dl > *")) == [
    "Time by subject", "Maths 15 min; Geography 35 min", "Missed, to be made up", "Adding",
    "Not yet taught", "Fractions", "Grasped beyond your list", "Maps",
  ]
}

test "a letter names every topic in each part, and counts what a child already knew" {
  var book = midterm_troupe()
  book.set_child(cy, Child { ..book.children[cy], knew: [fractions] })
  for topic in [maps, adding, counting] {
    teach(edit book, 4, topic, understood: [cy], minutes: 20)
  }

  tab = open_with(book, "/reports")
  expect tab.texts(css("section:first-of-type dl > *"))
    == ["Missed, to be made up", "Counting; Maps", "Not yet taught", "Adding"]

  // Cy has reached the target to the minute.
  tab.click("Lake School")
  expect tab.texts(css(".summary")) == [
    "Cy came to 3 lessons, for 1 h in all. That meets your target of 1 h. Of the 2 topics on your list, Cy has grasped 2.",
  ]
  expect tab.texts(css("dl > *")) == [
    "Time by subject", "Maths 40 min; Geography 20 min", "Grasped", "Fractions; Maps",
    "Grasped beyond your list", "Counting; Adding",
  ]
}

test "the download is the chosen school's letter, with the teacher's remark" {
  tab = open_with(taught_troupe(), "/reports")
  tab.click("Lake School")
  tab.click("Write a remark on Cy")
  tab.type(remark, "Cy asks good questions.")
  tab.click("Save")
  expect tab.texts(css(".remark")) == ["Cy asks good questions."]
  tab.click("Download as text")
  [file] = tab.downloads() else panic("there isn't just one download")
  expect file.name == "Term report for Lake School.txt"
  expect file.text() == """
    Term report for Lake School
    Winter term, January 4, 2027 to April 25, 2027

    This is the record of Cy so far this term, up to March 1, 2027. A topic counts as grasped only once I judge it understood, and never for attendance alone. A lesson in two subjects has its minutes divided between them.

    Cy
    Cy came to 2 lessons, for 1 h 15 min in all. That meets your target of 1 h. Of the 2 topics on your list, Cy has grasped 0.
    - Time by subject: Maths 40 min; Geography 35 min
    - Attended, not yet grasped: Maps
    - Not yet taught: Fractions
    - Grasped beyond your list: Counting

    Cy asks good questions.

    The traveling teacher

    """
}

test "a printout has the letter, and not the names of the other schools" {
  tab = open_with(taught_troupe(), "/reports")
  expect tab.is_visible("Lake School")
  tab.set_printing(true)
  expect tab.is_visible("Term report for Hill School")
  expect not tab.is_visible("Lake School") and not tab.is_visible("Download as text")
}

test "once the term is over, the letter is about the whole of it" {
  var book = taught_troupe()
  end_on(edit book, january(5))
  tab = open_with(book, "/reports")
  expect tab.texts(css(".opening"))[0].starts_with("This is the record of Ada and Bo this term. ")
  expect tab.texts(css(".summary"))[0].starts_with("Ada came to 1 lesson, for 25 min in all.")
}

test "on the term's last day, the letter still says that there may be more to come" {
  var book = taught_troupe()
  end_on(edit book, Date { year: 2027, month: 3, day: 1 })
  tab = open_with(book, "/reports")
  expect tab.has_text(css(".opening"), "so far this term, up to March 1, 2027.")
}

test "a letter about an earlier term leaves out what has happened since" {
  var book = taught_troupe()
  teach(edit book, 7, maps, understood: [cy])
  teach(edit book, 7, adding, understood: [cy])
  teach(edit book, 7, fractions, came: [bo])
  end_on(edit book, january(6))
  tab = open_with(book, "/reports")
  tab.click("Lake School")
  expect tab.texts(css("dl > *")) == [
    "Time by subject", "Maths 40 min; Geography 35 min", "Attended, not yet grasped", "Maps",
    "Not yet taught", "Fractions", "Grasped beyond your list", "Counting",
  ]
}

test "a child with no list and a target of 0 has a letter that says so" {
  tab = open_with(midterm_troupe(), "/children")
  tab.click("Add a child")
  perform_and_save(tab, [
    :fill("Name", "Di"), :fill("Home school", "Dale School"), :fill("Hours this term", "0"),
  ])
  expect summary_of(tab, "Dale", "Di")
    == "Di came to 0 lessons, for 0 min in all. That meets your target of 0 h. I have no list of topics from you yet."
}
