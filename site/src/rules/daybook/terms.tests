import json
import ../backup
import ../fixtures {
  ada, adding, after_winter, bo, counting, cy, february, fractions, in_spring, january, maps, march,
  spring, spring_term, leave, stay, teach_on, winter,
}

test "a new term's lists have what wasn't grasped by the old one's last day" {
  var book = after_winter()
  book.set_child(bo, Child { ..book.children[bo], list: [fractions, counting, adding, maps] })
  teach_on(edit book, february(26), maps, came: [bo], understood: [cy])
  teach_on(edit book, february(27), adding, understood: [ada])
  before = copy book
  book.start_term(spring, spring_term(), march(1))
  expect [ada, bo, cy].map(child => book.list_of(child))
    == [[adding], [fractions, maps], [fractions]]
  expect book.children[ada] == Child { ..before.children[ada], list: [adding], remark: "" }
  for id, child in before.children { expect book.enrollment(winter, id) == child.enrollment() }
}

test "a term can be started on the last day of the one before, to begin after it" {
  var book = after_winter()
  expect book.start_term(spring, spring_term(), february(25)) fails TermRefusal.too_soon
  for first in [january(1), february(26)] {
    expect book.start_term(
      spring,
      Term { ..spring_term(), first },
      march(1),
    ) fails TermRefusal.out_of_order
  }

  book.start_term(spring, Term { ..spring_term(), first: february(27) }, february(26))
  expect book.terms_from_newest().map(it => it.1.name) == ["Spring term", "Winter term"]
}

test "a term can be moved anywhere between its neighbors, and nowhere else" {
  // The three terms are March 2 to 3, 5 to 6, and 8 to 9.
  var book = Daybook(winter, Term { name: "", first: march(2), last: march(3) })
  for (id, first) in [(7, 5), (3, 8)] {
    book.start_term(
      TermId(id),
      Term { name: "", first: march(first), last: march(first + 1) },
      march(31),
    )
  }

  for (id, earliest, latest) in [(0, 1, 4), (7, 4, 7), (3, 7, 11)] {
    for first in 1..=11 {
      for last in first..=11 {
        var moved = copy book
        term = Term { name: "Moved", first: march(first), last: march(last) }
        if earliest <= first and last <= latest {
          moved.set_term(TermId(id), term)
          expect moved.find_term(TermId(id)) == term
          expect moved.terms_from_newest().map(it => Int(it.0)) == [3, 7, 0]
        } else {
          expect moved.set_term(TermId(id), term) fails TermRefusal.out_of_order
        }
      }
    }
  }
}

test "a topic is listed for one term alone" {
  var book = in_spring()
  book.list_for(winter, maps, Set.of([bo]))
  expect book.earlier[winter].enrolled.map((_, it) => it.list)
    == [[counting, adding], [adding, fractions, maps], [fractions]]
  expect book.children == in_spring().children
  expect book.list_for(TermId(9), maps, Set()) fails TermRefusal.unknown_term
}

test "a child who is saved for an earlier term keeps the newest one's school, and is renamed in both" {
  var book = in_spring()
  cyrus = Child { ..after_winter().children[cy], name: "Cyrus", school: "Dale School" }
  book.set_child_in(winter, cy, cyrus)
  expect book.record_of(winter)?.children[cy] == cyrus
  expect book.children[cy] == Child { ..in_spring().children[cy], name: "Cyrus" }

  book.remove_child(cy)
  expect book.set_child_in(winter, cy, cyrus) fails Refusal.unknown_child
}

test "a child is removed from every term, and a topic that one of them listed has to stay" {
  var book = in_spring()
  book.list_for(spring, fractions, Set())
  book.remove_child(bo)
  expect book.enrollment(winter, bo) is none and book.enrollment(winter, cy) is not none
  expect book.remove_topic(fractions) fails Refusal.topic_was_listed
  book.remove_child(cy)
  book.remove_topic(fractions)
}

test "a backup has every term, and is refused if they overlap or name what isn't there" {
  text = json.encode(in_spring())
  expect backup.read(text) == in_spring()
  expect backup.read(text.replace(`"list":[1,2,4]`, `"list":[1,2,1,4]`)) == in_spring()
  for (from, to) in [
    (`"2027-02-26"`, `"2027-03-01"`),
    (`"term_id":1`, `"term_id":0`),
    (`"list":[1,2,4]`, `"list":[1,2,9]`),
    (`[2,{"school"`, `[9,{"school"`),
  ] {
    expect backup.read(text.replace(from, to)) is none
  }
}

test "a term's record has the minutes of its own children, and not of one who had left" {
  var book = in_spring()
  teach_on(edit book, february(20), maps, came: [ada, cy])
  stay(edit book, ada, 25)
  stay(edit book, cy, 15)
  leave(edit book, cy, february(20))
  expect [winter, spring].map(term => book.record_of(term)?.lessons[LessonId(4)].stays.keys())
    == [some([ada, cy]), some([ada])]
}
