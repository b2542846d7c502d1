// Restoring a backup that has something to correct, and working with the daybook afterward.
import json
import test_tabs { BrowserTab, css, open_tab }
import ./readings { refusal, summary_of }
import ./rules/fixtures { ada, adding, bo, counting, cy, fractions, maps, teach }
import ./steps { download_backup, perform, pick, restore }
import ./visits { midterm_troupe, open_with, saved_book }

with test_tabs

fn question(tab: BrowserTab) -> Text { tab.texts(css("dialog p")).join(" ") }

fn warnings(tab: BrowserTab) -> List<Text> {
  tab.click("Term and backups")
  tab.texts(css(".settings .alert"))
}

test "a backup with a lesson tomorrow is restored after a warning, which lasts until it's corrected" {
  var book = midterm_troupe()
  teach(edit book, 5, adding, understood: [bo])
  text = json.encode(book).replace("2027-01-05", "2027-03-02")
  tab = open_with(midterm_troupe(), "/settings")
  restore(tab, text)
  expect question(tab)
    == "It has 3 children and 1 lesson. The daybook that's here now has 3 children and 0 lessons. The backup has a lesson on March 2, 2027, which by this device's date hasn't come yet. You can correct that once it's restored."
  tab.click("Cancel")
  expect saved_book(tab) == midterm_troupe() and warnings(tab) == []

  restore(tab, text)
  tab.click("Replace")
  expect json.encode(saved_book(tab)) == text
  expect summary_of(tab, "Hill", "Bo").starts_with("Bo came to 0 lessons, for 0 min in all.")
  expect warnings(tab) == [
    "This daybook has a lesson on March 2, 2027, which by this device's date hasn't come yet. Correct that when you can.",
  ]

  tab.click("Lessons")
  tab.click("Correct Adding on Mar 2")
  tab.click("Save")
  expect refusal(tab).contains("That day hasn't come yet.")
  tab.type("Date", "2027-03-01")
  tab.click("Save")
  expect warnings(tab) == []
  expect summary_of(tab, "Hill", "Bo").starts_with("Bo came to 1 lesson, for 30 min in all.")
}

test "a backup with two children of one name is restored after a warning, and one can be renamed" {
  text =
    json.encode(midterm_troupe()).replace(`"Cy"`, `"ada"`).replace(`"knew":[1]`, `"knew":[1,1]`)
  tab = open_with(midterm_troupe(), "/settings")
  restore(tab, text)
  expect question(tab).ends_with(
    "lessons. The backup has two children called Ada. You can correct that once it's restored."
  )
  tab.click("Replace")
  expect saved_book(tab).children.map((_, child) => (child.name, child.list, child.knew)) == [
    ("Ada", [counting, adding, maps], []),
    ("Bo", [adding, fractions], [counting]),
    ("ada", [fractions, maps], []),
  ]
  expect warnings(tab) == ["This daybook has two children called Ada. Correct that when you can."]

  tab.visit("/children/3")
  tab.click("Edit details and list")
  tab.click("Save")
  expect refusal(tab).contains("Another child has that name.")
  tab.type("Name", "Cy")
  tab.click("Save")
  expect warnings(tab) == [] and saved_book(tab) == midterm_troupe()

  restore(tab, text.replace(`"maths","builds_on":[]`, `"maths","builds_on":[3]`))
  expect warnings(tab) == ["That file isn't a daybook's backup, so nothing has changed."]
  expect not tab.is_visible("Replace") and saved_book(tab) == midterm_troupe()
}

test "any backup comes back whole on another device, and both are told what's wrong with it" {
  set_time_limit(2m)

  // Each kind of trouble that the daybook has, it has twice. Today is March 1.
  (date, in_words) =
    each(("2027-03-01", ""), ("2027-03-02", "March 2, 2027"), ("9999-12-31", "December 31, 9999"))

  (has_namesakes, has_like_topics) = (each(false, true), each(false, true))
  var book = midterm_troupe()
  teach(edit book, 5, counting, came: [ada], understood: [cy])
  teach(edit book, 5, maps, came: [bo])
  var text = json.encode(book).replace("2027-01-05", date), examples = List<Text>()
  if has_namesakes {
    text = text.replace(`"Bo"`, `"ADA"`).replace(`"Cy"`, `"ada"`)
    examples.push("two children called Ada")
  }

  if has_like_topics {
    text = text.replace(`"Fractions"`, `"adding"`).replace(`"Maps"`, `"Adding"`)
    examples.push("two topics called Adding")
  }

  if not in_words.is_empty() {
    examples.push("a lesson on {in_words}, which by this device's date hasn't come yet")
  }

  with_repeats = text
    .replace(`"list":[2,3]`, `"list":[2,3,2]`)
    .replace(`"knew":[1]`, `"knew":[1,1]`)
    .replace(`"builds_on":[2]`, `"builds_on":[2,2,2]`)

  laptop = open_tab("/settings")
  laptop.store(:unsent, "daybook", each(text, with_repeats))
  phone = open_tab("/settings", browser: "phone")
  restore(phone, download_backup(laptop))
  asked = question(phone)
  phone.click("Replace")
  expect json.encode(saved_book(phone)) == text

  expect asked.contains("The backup has") != examples.is_empty()
  expect warnings(laptop).is_empty() == examples.is_empty()
  expect warnings(phone) == warnings(laptop)
  for said in [asked, warnings(phone).join(" ")] {
    expect examples.all(example => said.contains(example))
    expect said.words().list().count(word => word == "called" or word == "hasn't") == examples.size
  }
}

test "a lesson is logged on the topic that was picked, though another has its name" {
  tab = open_with(midterm_troupe(), "/settings")
  restore(tab, json.encode(midterm_troupe()).replace(`"Maps"`, `"Counting"`))
  for button in ["Replace", "Log a lesson", "Ada: Understood"] { tab.click(button) }
  pick(tab, "Topic", "cou", "Geography")
  tab.click("Save")
  expect saved_book(tab).lessons.values().map(lesson => lesson.topic) == [maps]
}

type Way = map | gaps | picked | corrected | list | knew | bases

test "however a topic is chosen, it isn't mistaken for another of its name" {
  set_time_limit(2m)

  // Counting and Maps are both called Counting, and only their subjects tell them apart.
  (topic, subject) = each((counting, "Maths"), (maps, "Geography"))
  way = Way.all[each(0..Way.all.size)]
  var book = midterm_troupe()
  teach(edit book, 5, topic, came: [ada])
  tab = open_with(midterm_troupe(), "/settings")
  restore(tab, json.encode(book).replace(`"Maps"`, `"Counting"`))
  tab.click("Replace")

  match way {
    :map => {
      tab.click("Topics")
      tab.click(css(".box[data-subject={subject.lower_ascii()}]", showing: "Counting"))
      tab.click("Log a lesson on it")
    }
    :gaps => for button in ["Gaps", "Log a catch-up on Counting"] { tab.click(button) }
    :picked => {
      for button in ["Log a lesson", "Cy: Came"] { tab.click(button) }
      pick(tab, "Topic", "cou", subject)
    }
    :corrected => for button in ["Lessons", "Correct Counting on Jan 5", "Cy: Came"] {
      tab.click(button)
    }
    :list | :knew => {
      for button in ["Children", "Add a child"] { tab.click(button) }
      perform(tab, [
        :fill("Name", "Di"), :fill("Home school", "Dale"), :fill("Hours this term", "1"),
      ])
      pick(tab, if way == :list { "The school's list" } else { "Already knew" }, "cou", subject)
    }
    :bases => {
      for button in ["Topics", "Add a topic"] { tab.click(button) }
      tab.type("Name", "Knots")
      pick(tab, "Builds on", "cou", subject)
    }
  }

  tab.click("Save")
  saved = saved_book(tab)
  chosen = match way {
    :list => saved.children.values()[3].list
    :knew => saved.children.values()[3].knew
    :bases => saved.curriculum.topics.values()[4].builds_on
    else => saved.lessons.values().filter(it => it.was_attended_by(cy)).map(it => it.topic)
  }

  expect chosen == [topic]
}
