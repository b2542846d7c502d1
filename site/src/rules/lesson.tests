import json

fn lesson_of(minutes: Minutes, share: Share?) -> Lesson {
  date = Date { year: 2027, month: 1, day: 4 }
  Lesson { date, topic: TopicId(1), minutes, marks: Map(), share }
}

test "a lesson in one subject gives it every minute" {
  lesson = lesson_of(25, none)
  expect lesson.minutes_in(:maths, :maths) == 25
  expect lesson.minutes_in(:science, :maths) == 0
}

test "a lesson in two subjects divides its minutes" {
  lesson = lesson_of(25, Share { subject: :science, minutes: 10 })
  expect lesson.minutes_in(:maths, :maths) == 15
  expect lesson.minutes_in(:science, :maths) == 10
  expect lesson.minutes_in(:arts, :maths) == 0
}

test "a lesson whose two subjects have become the same counts once" {
  lesson = lesson_of(25, Share { subject: :science, minutes: 10 })
  expect lesson.minutes_in(:science, :science) == 25
}

test "a saved lesson can't give away more minutes than it has" {
  saved = json.encode(lesson_of(25, Share { subject: :science, minutes: 10 }))
  expect json.try_decode<Lesson>(saved) is not none
  expect json.try_decode<Lesson>(saved.replace(`"minutes":10`, `"minutes":25`)) is none
}
