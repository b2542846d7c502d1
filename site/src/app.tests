import json
import test_tabs { css, open_tab }
import time { Date }
import ./readings { roll }
import ./rules/child { Child }
import ./rules/daybook { Daybook }
import ./rules/fixtures { bo, counting, cy, february, in_spring, leave, teach, winter }
import ./rules/term { Term }
import ./steps { edit_child, edit_topic, restore }
import ./visits { large_troupe, midterm_troupe, open_with, saved_book }

with test_tabs

test "a first visit opens on the sample troupe" {
  tab = open_tab("/")
  expect tab.texts(css(".poster h2")) == ["Fractions"]
}

test "an unknown address leads back to the plan" {
  tab = open_tab("/nowhere")
  tab.click("Back to the plan")
  expect tab.is_visible("Tomorrow's bill")
}

const screens: List<Text> = [
  "/", "/lessons", "/gaps", "/gaps?part=chart", "/topics", "/children", "/children/3", "/reports",
  "/settings",
]

// A test's browser has no service worker, and goes by the page's setting instead.
test "after one visit, the page opens without a network" {
  first = open_tab("/")
  first.set_network(:offline)
  first.close()
  tab = open_tab("/")
  expect tab.is_visible("Tomorrow's bill") and tab.texts(css(".poster h2")) == ["Fractions"]
  for address in screens {
    tab.visit(address)
    expect tab.count(css("h1")) == 1
  }
}

test "every screen fits a phone and a tablet" {
  set_time_limit(2m)

  tab = open_tab("/")
  tab.resize(each(360, 820), 800)
  for address in screens {
    tab.visit(address)
    expect not tab.overflows_horizontally(css("html"))
  }
}

test "every screen fits a phone, with an earlier term and a child who has left" {
  set_time_limit(2m)

  var book = in_spring()
  leave(edit book, cy, february(10))
  book.set_term(book.term_id, Term {
    ..book.term,
    name: "The long spring tour of the northern towns and the islands",
  })

  tab = open_with(book)
  tab.resize(360, 800)
  for address in screens + ["/reports?term=0"] {
    tab.visit(address)
    expect tab.count(css("h1")) == 1 and not tab.overflows_horizontally(css("html"))
  }
}

test "every screen copes with a daybook that has nothing in it" {
  set_time_limit(2m)

  tab = open_with(Daybook(winter, midterm_troupe().term))
  for address in screens {
    tab.visit(address)
    expect tab.count(css("h1, .empty")) > 0
  }
}

test "clicking and typing at random breaks nothing" {
  set_time_limit(2m)

  tab = open_with(midterm_troupe(), each("/", "/topics", "/children/1"))
  tab.run_random_steps(80)
}

test "a daybook of 1,500 lessons can still be planned from and added to" {
  set_time_limit(2m)

  tab = open_with(large_troupe())
  tab.click("Log this lesson")
  tab.click("Save")
  tab.click("Lessons")
  expect tab.is_visible("1,501 lessons this term, 750 h 30 min in all")
}

test "a daybook that was saved with repeats still opens, and can be mended" {
  tab = open_tab("/")
  saved = json.encode(midterm_troupe()).replace(`"Bo"`, `"Ada"`).replace(`[2,3]`, `[2,3,2]`)
  tab.store(:unsent, "daybook", saved)
  tab.visit("/topics")
  edit_topic(tab, "Maps", [])
  expect tab.is_visible("Topic saved.") and saved_book(tab).list_of(bo).size == 3

  edit_child(tab, bo, [:fill("Name", "Bo")])
  expect saved_book(tab) == midterm_troupe()
}

test "a backup of 1,500 lessons can be restored" {
  set_time_limit(2m)

  book = large_troupe()
  tab = open_tab("/settings")
  restore(tab, json.encode(book))
  tab.click("Replace")
  expect saved_book(tab) == book
}

test "a child is planned for, and starts as Came, just on the days when they can be there" {
  set_time_limit(2m)

  // The days are in March, and today is the 1st. Cy is ready for Counting and for Maps.
  (joins, rehearses) = (each(1..=3), each(none, some(1), some(2)))
  var book = midterm_troupe()
  teach(edit book, 4, counting, came: [cy])
  book.set_child(cy, Child { ..book.children[cy], joined: Date.of(2027, 3, joins) })
  mark = if joins == 1 and rehearses != 1 { "Came" } else { "Away" }

  tab = open_with(book)
  for (day, label) in [(1, "Today"), (2, "Tomorrow")] {
    tab.click(label)
    if rehearses == day and joins <= day { tab.click("Cy is free") }
    is_there = joins <= day and rehearses != day
    expect tab.texts(css(".cast b")).has("Cy") == is_there
    expect tab.has_text(css(".others"), "Cy") == is_there
    for button in ["Log this lesson", "Log Maps"] {
      tab.click(button)
      expect roll(tab) == ["Came", "Away", if is_there { mark } else { "Away" }]
      tab.click("Cancel")
    }
  }

  for (screen, button) in [
    ("Gaps", "Log a catch-up on Counting"),
    ("Topics", "Log a lesson on it"),
  ] {
    tab.click(screen)
    if screen == "Topics" { tab.click(css(".box", showing: "Counting")) }
    tab.click(button)
    expect roll(tab) == ["Came", "Away", mark]
    tab.click("Cancel")
  }
}
