// Reading a backup, which may have been edited by hand, or made on a device with another date.
import json
import time { Date }
import ./daybook { Daybook, children_differ, is_tidy_copy, topics_differ }
import ./names

// It's none unless the text is a daybook. Decoding tests the claims on the daybook's types.
pub fn read(text: Str) -> Daybook? {
  claim match json.try_decode<Daybook>(text) {
    some(decoded) => result is some(found) and is_tidy_copy(decoded, found)
    none => result is none
  }

  // Whatever daybook a backup was made from, all of it comes back.
  claim every book: Daybook {
    if json.spells(text, book) { result is some(found) and is_tidy_copy(book, found) }
  }

  var book = try json.try_decode<Daybook>(text)
  book.tidy()
  book
}

// An example of each thing that the forms would refuse, and only the teacher can correct.
pub data Faults {
  shared_child_name: Text? = none,
  shared_topic_name: Text? = none,
  future_day: Date? = none,
}

pub fn faults_in(book: Daybook, today: Date) -> Faults {
  claim match result.shared_child_name {
    some(name) => any i, a in book.children {
      any j, b in book.children { i != j and a.name == name and names.is_same(b.name, name) }
    }
    none => children_differ(book.children)
  }

  claim match result.shared_topic_name {
    some(name) => any i, a in book.curriculum.topics {
      any j, b in book.curriculum.topics {
        i != j and a.name == name and names.is_same(b.name, name)
      }
    }
    none => topics_differ(book.curriculum.topics)
  }

  claim match result.future_day {
    some(day) => day > today and (any _, lesson in book.lessons { lesson.date == day })
    none => every _, lesson in book.lessons { lesson.date <= today }
  }

  Faults {
    shared_child_name: shared_child_name(book),
    shared_topic_name: shared_topic_name(book),
    future_day: future_day(book, today),
  }
}

fn shared_child_name(book: Daybook) -> Text? {
  for id, child in book.children {
    if book.has_other_child_named(id, child.name) { return child.name }
  }

  none
}

fn shared_topic_name(book: Daybook) -> Text? {
  for id, topic in book.curriculum.topics {
    if book.has_other_topic_named(id, topic.name) { return topic.name }
  }

  none
}

fn future_day(book: Daybook, today: Date) -> Date? {
  for _, lesson in book.lessons {
    if lesson.date > today { return lesson.date }
  }

  none
}
