// Reading a backup, which may have been edited by hand, or made on a device with another date.
import json
import time { Date }
import ./daybook { Daybook, children_differ, is_tidy_copy, topics_differ }
import ./names

// It's none unless the text is a daybook. Decoding tests the claims on the daybook's types.
pub fn read(text: Str) -> Daybook? {
  claim match json.try_decode<Daybook>(text) {
    some(decoded) => result is some(found) and is_tidy_copy(decoded, found)
    none => result is none
  }

  // Whatever daybook a backup was made from, all of it comes back.
  claim every book: Daybook {
    if json.spells(text, book) { result is some(found) and is_tidy_copy(book, found) }
  }

  var book = try json.try_decode<Daybook>(text)
  book.tidy()
  book
}

// These three each find an example of what the forms would refuse, for the teacher to correct.
pub fn shared_child_name(book: Daybook) -> Text? {
  spec children = book.children
  claim (result is none) == children_differ(children)
  claim if result is some(name) {
    any i, a in children {
      a.name == name and (any j, b in children { i != j and names.is_same(b.name, a.name) })
    }
  }

  for id, child in book.children {
    if book.has_other_child_named(id, child.name) { return child.name }
  }

  none
}

pub fn shared_topic_name(book: Daybook) -> Text? {
  spec topics = book.curriculum.topics
  claim (result is none) == topics_differ(topics)
  claim if result is some(name) {
    any i, a in topics {
      a.name == name and (any j, b in topics { i != j and names.is_same(b.name, a.name) })
    }
  }

  for id, topic in book.curriculum.topics {
    if book.has_other_topic_named(id, topic.name) { return topic.name }
  }

  none
}

pub fn future_day(book: Daybook, today: Date) -> Date? {
  claim match result {
    some(day) => day > today and (any _, lesson in book.lessons { lesson.date == day })
    none => every _, lesson in book.lessons { lesson.date <= today }
  }

  for _, lesson in book.lessons {
    if lesson.date > today { return lesson.date }
  }

  none
}
