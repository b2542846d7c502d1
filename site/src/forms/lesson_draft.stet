// What the lesson form holds, which may not be a lesson yet.
import time { Date }
import ../rules/daybook { Daybook }
import ../rules/ids { ChildId, LessonId, TopicId }
import ../rules/lesson { Lesson, Mark, Minutes, Share }
import ../rules/subject { Subject }
import ../words
import ./form_dialog { Problem }

pub data LessonDraft {
  id: LessonId,
  date: Date?,
  topic_name: Text = "",
  // This is only used if no topic has that name yet.
  new_subject: Subject = :maths,
  minutes: Int? = 30,
  second_subject: Subject? = none,
  // The minutes are halved until the teacher chooses otherwise.
  second_minutes: Int? = none,
  marks: Map<ChildId, Mark> = Map(),
  town: Text = "",
  note: Text = "",
}

pub fn LessonDraft.of(book: Daybook, id: LessonId, lesson: Lesson) -> LessonDraft {
  LessonDraft {
    id,
    date: lesson.date,
    topic_name: words.topic_name(book, lesson.topic),
    minutes: lesson.minutes,
    second_subject: lesson.share?.subject,
    second_minutes: lesson.share.map(it => Int(it.minutes)),
    marks: lesson.marks,
    town: lesson.town,
    note: lesson.note,
  }
}

pub fn LessonDraft.main_subject(self, book: Daybook) -> Subject {
  topic = book.curriculum.named(@topic_name) else return @new_subject
  book.curriculum.topics[topic].subject
}

// It's none unless there are two different subjects, and at least a minute for each.
pub fn LessonDraft.share(self, main: Subject) -> Share? {
  claim if result is some(share) { share.minutes < (@minutes else 0) and share.subject != main }

  (subject, minutes) = (try @second_subject, try Minutes.of(try @minutes))
  if subject == main or minutes < 2 { return none }
  Share { subject, minutes: (@second_minutes else (minutes / 2)).clamp(1, minutes - 1) }
}

pub fn LessonDraft.lesson(self, book: Daybook, topic: TopicId, today: Date) -> Lesson {
  // The form never marks anyone by itself, and never logs a lesson that hasn't happened.
  claim if succeeds {
    result.date <= today and (every child, mark in result.marks { @marks.get(child) == mark })
  }

  if @topic_name.is_blank() { fail Problem { message: "Say what the topic was." } }
  date = @date else fail Problem { message: "Give the lesson a date." }
  if date > today {
    fail Problem { message: "That day hasn't come yet. Log a lesson once it's been taught." }
  }

  minutes = Minutes.of(@minutes else 0)
    else fail Problem { message: "A lesson lasts from 1 to {lesson.max_minutes} minutes." }

  main = @main_subject(book)
  share = @share(main)
  if share is none and (@second_subject else main) != main {
    fail Problem { message: "One minute can't be divided between two subjects." }
  }

  // A child may have been removed while the form was open.
  var marks = @marks
  marks.retain((child, _) => book.children.has(child))
  if marks.is_empty() {
    fail Problem { message: "Mark at least one child who came." }
  }

  Lesson { date, topic, minutes, marks, share, town: @town.trim(), note: @note.trim() }
}
