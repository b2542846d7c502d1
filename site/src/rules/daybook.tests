import json
import ./curriculum { TopicRefusal }
import ./fixtures { ada, adding, bo, counting, cy, fractions, maps, stay, teach, troupe, winter }

test "coming to a lesson, however often, isn't grasping it" {
  var book = troupe()
  for day in 4..9 { teach(edit book, day, counting, came: [ada]) }
  expect not book.has_grasped(ada, counting)
  teach(edit book, 9, counting, came: [cy], understood: [ada])
  expect book.has_grasped(ada, counting)
  expect not book.has_grasped(cy, counting) and not book.has_grasped(ada, adding)
}

test "sitting in on a later lesson doesn't take a topic away" {
  var book = troupe()
  teach(edit book, 4, counting, understood: [ada])
  teach(edit book, 5, counting, came: [ada, bo])
  expect book.has_grasped(ada, counting) and book.has_grasped(bo, counting)
}

test "removing a lesson takes back what was grasped at it" {
  var book = troupe()
  teach(edit book, 4, counting, understood: [ada])
  book.remove_lesson(LessonId(1))
  expect not book.has_grasped(ada, counting)
}

test "a child who is removed is taken off the lessons, and the others stay on them" {
  var book = troupe()
  teach(edit book, 4, maps, understood: [ada, cy])
  book.remove_child(ada)
  expect book.lessons[LessonId(1)].marks.keys() == [cy]
  expect teach(edit book, 5, maps, came: [ada]) fails Refusal.unknown_child
}

test "a child who is removed takes their own minutes with them, and nobody else's" {
  var book = troupe()
  teach(edit book, 4, maps, came: [ada, cy])
  stay(edit book, ada, 25)
  stay(edit book, cy, 15)
  book.remove_child(cy)
  expect book.lessons[LessonId(1)].stays.keys() == [ada] and hours.minutes(book, ada) == 25
}

test "a topic goes from every list, unless it's been taught or built on" {
  var book = troupe()
  teach(edit book, 4, maps, came: [ada])
  expect book.remove_topic(maps) fails Refusal.topic_was_taught
  expect book.remove_topic(adding) fails TopicRefusal.is_built_on
  book.remove_topic(fractions)
  expect book.children[bo].list == [adding] and book.children[cy].list == [maps]
  expect teach(edit book, 5, fractions, came: [bo]) fails Refusal.unknown_topic
}

test "a daybook reads back as it was saved, but not with a lesson on an unknown topic" {
  var book = troupe()
  teach(edit book, 4, maps, came: [ada], understood: [cy])
  saved = json.encode(book)
  expect json.try_decode<Daybook>(saved) == book
  expect json.try_decode<Daybook>(saved.replace(`"topic":4`, `"topic":9`)) is none
}

test "a name that's taken is refused, in any capitals, unless it's the record's own" {
  var book = troupe()
  expect book.set_child(cy, Child { ..book.children[cy], name: " ADA" }) fails Refusal.name_is_taken
  expect book.set_topic(TopicId(5), Topic {
    name: "maps",
    subject: :arts,
  }) fails Refusal.name_is_taken

  book.set_child(cy, Child { ..book.children[cy], name: "CY" })
  book.set_topic(maps, Topic { name: "maps", subject: :arts })
}

test "a topic goes on a list once, however often it's put there" {
  var book = troupe()
  book.set_child(cy, Child { ..book.children[cy], list: [maps, counting, maps] })
  book.list_for(winter, maps, Set.of([bo, cy]))
  expect [ada, bo, cy].map(child => book.list_of(child))
    == [[counting, adding], [adding, fractions, maps], [maps, counting]]
}

type Few = Int where 0 <= it < 6

test "a topic is refused just for a taken name, a missing base or a circle" (
  id: Few,
  name: Few,
  bases: List<Few>,
) {
  var book = troupe()
  topic = Topic {
    name: ["Ada", "Counting", "Adding", "Fractions", "Maps", "Knots"][name],
    subject: :arts,
    builds_on: bases.map(base => TopicId(base)),
  }

  // The troupe has topics 1 to 4, and the first three are a chain.
  is_taken = 1 <= name <= 4 and name != id
  has_bad_base = bases.any(base => base is 0 | 5 or base == id or 1 <= id < base <= 3)
  if is_taken or has_bad_base {
    expect book.set_topic(TopicId(id), topic) fails _
  } else {
    book.set_topic(TopicId(id), topic)
  }
}
