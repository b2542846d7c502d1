// Reading a backup, which may have been edited by hand, or made on a device with another date.
import json
import time { Date }
import ./daybook { Daybook, has_no_repeats }
import ./ids { TopicId }

pub type Fault =
  | unreadable
  | two_children(name: Text)
  | two_topics(name: Text)
  | listed_twice(child: Text)
  | future_lesson(Date)

// Decoding tests the claims on the daybook's types. The rest of its rules are tested here.
pub fn read(text: Str, today: Date) -> Daybook {
  spec decoded = json.try_decode<Daybook>(text)
  claim succeeds == (decoded is not none)
  claim if succeeds { decoded is some(found) and daybook.is_tidy_copy(found, result) }

  // Whatever daybook a backup was made from, all of it comes back.
  claim every book: Daybook {
    if json.spells(text, book) { succeeds and daybook.is_tidy_copy(book, result) }
  }

  var book = json.try_decode<Daybook>(text) else fail Fault.unreadable
  book.lower_levels()
  if fault_in(book, today) is some(fault) { fail fault }
  book
}

spec fn is_acceptable(book: Daybook, today: Date) -> Bool {
  has_no_repeats(book) and (every _, lesson in book.lessons { lesson.date <= today })
}

pub fn fault_in(book: Daybook, today: Date) -> Fault? {
  claim (result is none) == is_acceptable(book, today)

  for id, child in book.children {
    if book.has_other_child_named(id, child.name) { return :two_children(child.name) }
    if has_repeat(child.list) { return :listed_twice(child.name) }
  }

  for id, topic in book.curriculum.topics {
    if book.has_other_topic_named(id, topic.name) { return :two_topics(topic.name) }
  }

  for _, lesson in book.lessons {
    if lesson.date > today { return :future_lesson(lesson.date) }
  }

  none
}

fn has_repeat(topics: [TopicId]) -> Bool {
  claim result != topics.all_distinct(topic => topic)

  for at, topic in topics {
    if topics[..at].has(topic) { return true }
  }

  false
}
