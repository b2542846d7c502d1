import test_tabs { css, open_tab, role }
import ../rules/fixtures { ada, counting, teach, troupe }
import ../visits { open_with, saved_book }

with test_tabs

test "a teacher goes from the sample to her own first suggestion" {
  tab = open_tab("/")
  tab.click("Start my own daybook")
  tab.type("Your name, to sign the reports", "Ines")
  tab.click(role(:checkbox, "Keep the topics, as a start"))
  tab.click("Save")
  expect not tab.is_visible("Start my own daybook")

  tab.click("Add a child")
  tab.type("Name", "Ada")
  tab.type("Hours this term", "10")
  tab.type("Home school", "Hill School")
  tab.click("Save")
  tab.click("Add a topic")
  tab.type("Name", "Knots")
  tab.click(role(:checkbox, "Ada"))
  tab.click("Save")
  tab.reload()
  expect tab.texts(css(".poster h2")) == ["Knots"]
  expect saved_book(tab).curriculum.topics.size == 1
  tab.click("Reports")
  expect tab.is_visible("First term, March 1, 2027 to May 23, 2027")
  expect tab.is_visible("Ines, traveling teacher")
}

test "a new daybook can keep the sample's topics, and nothing else" {
  tab = open_tab("/")
  tab.click("Start my own daybook")
  tab.click("Save")
  book = saved_book(tab)
  expect book.curriculum.named("Fractions") is not none
  expect book.children.is_empty() and book.lessons.is_empty()
  expect book.teacher == "" and not book.is_sample
}

test "the next term starts the hours again, and keeps what was grasped" {
  var book = troupe()
  teach(edit book, 4, counting, understood: [ada])
  tab = open_with(book, "/children/1")
  expect tab.is_visible("30 min of 2 h")
  tab.click("Set the dates")
  tab.type("First day", "2027-02-01")
  tab.click("Save")
  expect tab.is_visible("The term can't end before it begins.")
  tab.type("Last day", "2027-03-01")
  tab.click("Save")
  expect tab.is_visible("0 min of 2 h") and tab.texts(css(".grasped b")) == ["Counting"]
  expect not tab.is_visible("Set the dates")
}

test "renaming the term changes nothing else" {
  var book = troupe()
  book.teacher = "Ines"
  teach(edit book, 4, counting, understood: [ada])
  tab = open_with(book, "/settings")
  tab.click("Change the term")
  tab.type("Term", "Spring term")
  tab.click("Save")
  book.set_term(book.term_id, Term { ..book.term, name: "Spring term" })
  expect saved_book(tab) == book
}
