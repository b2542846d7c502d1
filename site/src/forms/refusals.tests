// What the forms refuse, and in which words. Today is March 1.
import test_tabs { open_tab }
import ../readings { facts_of, refusal, summary_of }
import ../rules/fixtures { ada }
import ../steps { edit_child, edit_topic, perform_and_save }
import ../visits { midterm_troupe, open_with, saved_book }

with test_tabs

test "a blank name or date is refused, and nothing is saved" {
  term = open_with(midterm_troupe(), "/settings")
  term.click("Change the term")
  perform_and_save(term, [:fill("Term", ""), :fill("Last day", "")])
  expect refusal(term) == "Give the term a name."
  perform_and_save(term, [:fill("Term", "Winter term")])
  expect refusal(term) == "Give both of the term's dates."

  topic = open_tab("/")
  edit_topic(topic, "Maps", [:fill("Name", "")])
  expect refusal(topic) == "Give the topic a name."

  lesson = open_tab("/")
  lesson.click("Log this lesson")
  perform_and_save(lesson, [:fill("Date", "")])
  expect refusal(lesson) == "Give the lesson a date."
  expect saved_book(lesson) == midterm_troupe()
}

test "the largest target and the longest lesson are accepted, and one more is refused" {
  tab = open_with(midterm_troupe())
  edit_child(tab, ada, [:fill("Hours this term", "10000")])
  expect refusal(tab) == "Give the hours that the school asks for this term, from 0 to 9999."
  perform_and_save(tab, [:fill("Hours this term", "9999")])

  for button in ["Plan", "Log Maps"] { tab.click(button) }
  perform_and_save(tab, [:fill("Second subject", "maths"), :fill("Minutes", "1441")])
  expect refusal(tab) == "A lesson lasts from 1 to 1440 minutes."
  perform_and_save(tab, [:fill("Minutes", "1440")])
  expect summary_of(tab, "Hill", "Ada").contains("That is 9975 h short of your target of 9999 h.")
  expect facts_of(tab, "Hill", "Ada").starts_with("Time by subject: Maths 12 h; Geography 12 h /")
}
