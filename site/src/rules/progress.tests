import ./child { Child }
import ./curriculum { Topic }
import ./fixtures { ada, adding, bo, counting, cy, fractions, january, maps, teach, troupe }

test "one lesson leaves one child sure, one unsure and one with a gap" {
  var book = troupe()
  teach(edit book, 5, maps, came: [bo], understood: [ada])
  expect [ada, bo, cy].map(child => standing(book, child, maps)) == [:grasped, :unsure, :missed]
  expect standing(book, cy, fractions) == :untaught
}

test "a lesson from before a child joined isn't one that they missed" {
  var book = troupe()
  book.set_child(cy, Child { ..book.children[cy], joined: january(6) })
  teach(edit book, 5, maps, understood: [ada])
  expect standing(book, cy, maps) == :untaught
  teach(edit book, 6, maps, came: [bo])
  expect standing(book, cy, maps) == :missed
}

test "the dates don't depend on the order in which lessons were logged" {
  var book = troupe()
  teach(edit book, 9, maps, came: [bo], understood: [ada])
  teach(edit book, 12, maps, came: [ada])
  teach(edit book, 7, maps, came: [bo], understood: [ada])
  teach(edit book, 5, maps, came: [ada])
  expect standing_date(book, ada, maps) == january(7)
  expect standing_date(book, bo, maps) == january(9)
  expect standing_date(book, cy, maps) == january(12)
  expect standing_date(book, bo, counting) is none and standing_date(book, cy, adding) is none
}

test "a child needs the steps that their list skips, down to what they've grasped" {
  var book = troupe()
  expect needs(book, cy) == Set.of([counting, adding, fractions, maps])
  expect waits_for(book, cy, fractions) == [adding]
  teach(edit book, 5, adding, understood: [cy])
  expect needs(book, cy) == Set.of([fractions, maps])
  expect waits_for(book, cy, fractions) == []
}

type Day = Int where 4 <= it <= 8
type Stay = Int where 0 <= it <= 4
type TopicNumber = Int where 1 <= it <= 4
type Presence = away | came | understood
type Taught { day: Day, topic: TopicNumber, presence: Presence }

// The lessons are logged in any order. This goes through them a day at a time, and each morning
// notes what Cy could have been asked to.
test "a child has missed just the lessons that they could have been asked to that morning" (
  drawn: List<Taught>,
  knew: List<TopicNumber>,
  joined: Day?,
  stays: Stay?,
) {
  // The forms refuse a last day before Joined, and a mark after it.
  left = stays.map(days => (joined else 3) + days)
  lessons =
    drawn.map(it => if it.day > (left else 8) { Taught { ..it, presence: :away } } else { it })
  var book = troupe()
  book.set_topic(fractions, Topic { name: "Fractions", subject: :maths, builds_on: [adding, maps] })
  book.set_child(cy, Child {
    ..book.children[cy],
    knew: knew[..min(knew.size, 2)].map(number => TopicId(number)),
    joined: joined.map(day => january(day)),
    left: left.map(day => january(day)),
  })

  var grasped = Set.of(book.children[cy].knew), attended = Set<TopicId>()
  var last_missed = Map<TopicId, Date>()
  for day in 4..=8 {
    at_dawn = copy grasped
    for lesson in lessons.filter(it => it.day == day) {
      topic = TopicId(lesson.topic)
      if lesson.presence == :understood { grasped.add(topic) }
      if lesson.presence != :away { attended.add(topic) }
      bases = book.curriculum.topics[topic].builds_on
      if (joined else 0) <= day <= (left else 8) and bases.all(base => at_dawn.has(base)) {
        last_missed[topic] = january(day)
      }
    }
  }

  for lesson in lessons {
    came: List<ChildId> = if lesson.presence == :away { [] } else { [cy] }
    understood: List<ChildId> = if lesson.presence == :understood { [bo, cy] } else { [bo] }
    teach(edit book, lesson.day, TopicId(lesson.topic), came, understood)
  }

  for topic in [counting, adding, fractions, maps] {
    is_missed = last_missed.has(topic) and not grasped.has(topic) and not attended.has(topic)
    expect (standing(book, cy, topic) == :missed) == is_missed
    if is_missed { expect standing_date(book, cy, topic) == last_missed[topic] }
  }
}
