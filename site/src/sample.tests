import json
import ./rules/backup
import ./rules/gaps

const today = Date { year: 2027, month: 1, day: 8 }

test "the sample's lessons are all in its term, and in the past" {
  book = daybook(TermId(1), today)
  expect book.lessons.size == entries.size
  expect book.lessons.all((_, lesson) => book.term.has(lesson.date) and lesson.date < today)
}

test "the sample has a group to catch up, and a child who has to wait" {
  groups = gaps.catch_ups(daybook(TermId(1), today), today)
  expect groups.any(group => group.ready.size >= 3)
  expect groups.any(group => not group.waiting.is_empty())
}

test "a backup of the sample can be restored" {
  book = daybook(TermId(1), today)
  expect backup.read(json.encode(book)) == book
  expect backup.shared_child_name(book) is none and backup.shared_topic_name(book) is none
  expect backup.future_day(book, today) is none
}
