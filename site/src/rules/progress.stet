// Where each child stands on each topic, and what they still need.
import time { Date }
import ./daybook { Daybook }
import ./ids { ChildId, TopicId }
import ./lesson { Lesson }

part proofs/progress

// A child is `unsure` of a topic if they came to a lesson on it, but haven't grasped it.
pub type Standing = grasped | unsure | missed | untaught

pub fn standing(book: Daybook, child: ChildId, topic: TopicId) -> Standing {
  claim (result == :grasped) == book.has_grasped(child, topic)
  claim if result != :grasped { (result == :unsure) == came_to(book, child, topic) }
  claim if result is :missed | :untaught {
    (result == :missed) == was_taught_when_ready(book, child, topic)
  }

  // An absence always shows, until the child has come to a lesson on that topic or knew it anyway.
  claim if result == :untaught {
    every _, lesson in book.lessons {
      if lesson.topic == topic { not was_ready_on(book, child, topic, lesson.date) }
    }
  }

  // A child is never asked to make up a topic that they couldn't be suggested for.
  claim if result == :missed { may_suggest(book, child, topic) }

  // A child is never said to have missed a topic if they came to any lesson on it.
  claim if result == :missed {
    every _, lesson in book.lessons { not (lesson.topic == topic and lesson.marks.has(child)) }
  }

  // A child who has left never misses a later lesson.
  claim if result == :missed and book.children.get(child)?.left is some(left) {
    any _, lesson in book.lessons { lesson.topic == topic and lesson.date <= left }
  }

  if book.has_grasped(child, topic) { return :grasped }
  if book.lessons.any((_, lesson) => lesson.topic == topic and lesson.was_attended_by(child)) {
    return :unsure
  }

  // A child who is ready stays ready, so if they missed any lesson on it, they missed the last
  // one before they left.
  day = last_taught(book, child, topic) else return :untaught
  if could_come(book, child, topic, day) { :missed } else { :untaught }
}

spec fn came_to(book: Daybook, child: ChildId, topic: TopicId) -> Bool {
  any _, lesson in book.lessons { lesson.topic == topic and lesson.marks.has(child) }
}

spec fn was_taught_when_ready(book: Daybook, child: ChildId, topic: TopicId) -> Bool {
  any _, lesson in book.lessons {
    lesson.topic == topic and was_ready_on(book, child, topic, lesson.date)
  }
}

// Whether the child was with the troupe that day, and began it with each of the topic's bases
// grasped.
pub spec fn was_ready_on(book: Daybook, child: ChildId, topic: TopicId, day: Date) -> Bool {
  found = book.children.get(child) else return false
  (found.joined else day) <= day
    and day <= (found.left else day)
    and (every base in book.curriculum.bases_of(topic) {
      found.knew.has(base)
        or (any _, it in book.lessons {
          it.topic == base and it.date < day and it.marks.get(child) == some(:understood)
        })
    })
}

fn could_come(book: Daybook, child: ChildId, topic: TopicId, day: Date) -> Bool {
  claim result == was_ready_on(book, child, topic, day)

  found = book.children.get(child) else return false
  found.had_joined_by(day)
    and not found.had_left_before(day)
    and book.curriculum.bases_of(topic).all(base => book.had_grasped_before(child, base, day))
}

// The day of the last lesson on the topic, leaving out any after the child had left.
fn last_taught(book: Daybook, child: ChildId, topic: TopicId) -> Date? {
  claim if result is some(day) {
    not book.had_left_before(child, day)
      and (any _, lesson in book.lessons { lesson.topic == topic and lesson.date == day })
  }

  claim every _, lesson in book.lessons {
    if lesson.topic == topic and not book.had_left_before(child, lesson.date) {
      result is some(day) and lesson.date <= day
    }
  }

  book.lessons_on(topic)
    .map(it => it.date)
    .filter(day => not book.had_left_before(child, day))
    .max()
}

// The day when the child first grasped the topic, or else when they last came to it or missed it.
// It's none if they knew it already, or if it hasn't been taught.
pub fn standing_date(book: Daybook, child: ChildId, topic: TopicId) -> Date? {
  claim (result is none) == (book.knew(child, topic) or standing(book, child, topic) == :untaught)
  claim if result is some(day) and book.has_grasped(child, topic) {
    first_understood_on(book, child, topic, day)
  }

  claim if result is some(day) and standing(book, child, topic) == :missed {
    was_ready_on(book, child, topic, day)
      and (any _, lesson in book.lessons { lesson.topic == topic and lesson.date == day })
  }

  if book.knew(child, topic) { return none }
  lessons = book.lessons_on(topic)
  match standing(book, child, topic) {
    :grasped => first_understood(lessons, child)
    :unsure => lessons.filter(it => it.was_attended_by(child)).map(it => it.date).max()
    :missed => last_taught(book, child, topic)
    :untaught => none
  }
}

fn first_understood(lessons: [Lesson], child: ChildId) -> Date? {
  claim if result is some(day) {
    any lesson in lessons { lesson.was_understood_by(child) and lesson.date == day }
  }

  claim every lesson in lessons {
    if lesson.was_understood_by(child) { result is some(day) and day <= lesson.date }
  }

  lessons.filter(it => it.was_understood_by(child)).map(it => it.date).min()
}

pub spec fn first_understood_on(book: Daybook, child: ChildId, topic: TopicId, day: Date) -> Bool {
  (any _, lesson in book.lessons {
    lesson.topic == topic and lesson.marks.get(child) == some(:understood) and lesson.date == day
  })
    and (every _, lesson in book.lessons {
      if lesson.topic == topic and lesson.marks.get(child) == some(:understood) {
        day <= lesson.date
      }
    })
}

// What the topic builds on that the child hasn't grasped.
pub fn waits_for(book: Daybook, child: ChildId, topic: TopicId) -> List<TopicId> {
  book.curriculum.bases_of(topic).filter(base => not book.has_grasped(child, base))
}

// The brief's rule, along with the plain sense that nobody is taught what they've grasped.
pub spec fn may_suggest(book: Daybook, child: ChildId, topic: TopicId) -> Bool {
  not book.has_grasped(child, topic)
    and (every base in book.curriculum.bases_of(topic) { book.has_grasped(child, base) })
}

// Whether the topic is one that the child could learn next.
pub fn is_ready(book: Daybook, child: ChildId, topic: TopicId) -> Bool {
  claim result == may_suggest(book, child, topic)

  not book.has_grasped(child, topic) and waits_for(book, child, topic).is_empty()
}

// A child needs the topics on their list that they haven't grasped, and those that they have to
// grasp on the way there. Without the second kind, a list that skips a step could never be
// finished.
pub spec fn is_needed(book: Daybook, child: ChildId, topic: TopicId) -> Bool {
  decreases height(book, topic)

  not book.has_grasped(child, topic)
    and (book.list_of(child).has(topic)
      or (any id, later in book.curriculum.topics {
        later.builds_on.has(topic) and is_needed(book, child, id)
      }))
}

// This falls from a topic to those that build on it, so the recursions that go that way end.
spec fn height(book: Daybook, topic: TopicId) -> Int {
  Int.max_value() - (book.curriculum.levels.get(topic) else 0)
}

pub fn needs(book: Daybook, child: ChildId) -> Set<TopicId> {
  claim terminates
  claim every topic: TopicId { result.has(topic) == is_needed(book, child, topic) }

  var found = Set<TopicId>(), waiting = book.list_of(child)
  while waiting.pop() is some(topic) {
    decreases (book.curriculum.topics.keys().count(it => not found.has(it)), waiting.size)
    invariant every next in waiting { book.curriculum.topics.has(next) }
    invariant every wanted in book.list_of(child) {
      book.has_grasped(child, wanted) or found.has(wanted) or waiting.has(wanted)
    }

    invariant every needed in found {
      every base in book.curriculum.bases_of(needed) {
        book.has_grasped(child, base) or found.has(base) or waiting.has(base)
      }
    }

    invariant every needed in found { is_needed(book, child, needed) }
    invariant every next in waiting {
      book.has_grasped(child, next) or is_needed(book, child, next)
    }

    if found.has(topic) or book.has_grasped(child, topic) { continue }
    found.add(topic)
    waiting.extend(book.curriculum.bases_of(topic))
  }

  prove every topic: TopicId {
    if is_needed(book, child, topic) { found.has(topic) }
  } by {
    every_need_is_reached(book, child, found, topic)
  }

  found
}

proof fn every_need_is_reached(book: Daybook, child: ChildId, found: Set<TopicId>, topic: TopicId) {
  require every it in book.list_of(child) { book.has_grasped(child, it) or found.has(it) }
  require every it in found {
    every base in book.curriculum.bases_of(it) { book.has_grasped(child, base) or found.has(base) }
  }

  decreases height(book, topic)
  claim if is_needed(book, child, topic) { found.has(topic) }

  prove every id, later in book.curriculum.topics {
    if later.builds_on.has(topic) and is_needed(book, child, id) { found.has(id) }
  } by {
    every_need_is_reached(book, child, found, id)
  }
}
