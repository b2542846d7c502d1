// What the lesson form holds, which may not be a lesson yet.
import time { Date }
import unicode
import ../rules/curriculum { Topic }
import ../rules/daybook { Daybook }
import ../rules/ids { ChildId, LessonId, TopicId }
import ../rules/lesson { Lesson, Mark, Minutes, Share }
import ../rules/subject { Subject }
import ../words
import ./merge { Draft }
import ./problem { Problem }

part lesson_draft/share, lesson_draft/roll, lesson_draft/merging, lesson_draft/saving

pub data LessonDraft {
  id: LessonId,
  date: Date?,
  topic_name: Text = "",
  // The topic that had that name when it was entered, and may have been renamed since.
  named: TopicId? = none,
  // This is only used if no topic has that name yet.
  new_subject: Subject = :maths,
  minutes: Int? = 30,
  second_subject: Subject? = none,
  // This is as it was last saved or set with the slider, whatever length has been typed since.
  proportion: Proportion = halves,
  // The topic and the second subject that the lesson was last saved with, if it had a share.
  saved_share: (TopicId, Subject)? = none,
  marks: Map<ChildId, Mark> = Map(),
  // Each child's minutes as they were typed, so that a refusal can say whose are wrong.
  typed_stays: Map<ChildId, Text> = Map(),
  town: Text = "",
  note: Text = "",
}

pub fn LessonDraft.of(book: Daybook, id: LessonId, lesson: Lesson) -> LessonDraft {
  claim result.id == id and result.date == lesson.date and result.minutes == lesson.minutes
  claim result.named == lesson.topic and result.town == lesson.town and result.note == lesson.note
  claim identical(result.marks, lesson.marks)
  claim every child, _ in lesson.marks { result.minutes_of(child) == lesson.minutes_of(child) }
  claim if book.curriculum.topics.has(lesson.topic) { result.share(book) == lesson.share }

  prove every _, stayed in lesson.stays {
    not "{stayed}".is_blank() and "{stayed}".trim().to_int() == Int(stayed)
  } by {
    reads_back(stayed)
  }

  LessonDraft {
    id,
    date: lesson.date,
    topic_name: words.topic_name(book, lesson.topic),
    named: lesson.topic,
    minutes: lesson.minutes,
    second_subject: lesson.share?.subject,
    proportion: match lesson.share {
      some(share) => Proportion { part: share.minutes, whole: lesson.minutes }
      none => halves
    },
    saved_share: lesson.share.map(it => (lesson.topic, it.subject)),
    marks: lesson.marks,
    typed_stays: as_typed(lesson.stays),
    town: lesson.town,
    note: lesson.note,
  }
}

pub fn LessonDraft.name_topic(edit self, book: Daybook, name: Str) {
  @topic_name = name
  @named = book.curriculum.named(name)
}

// A restored daybook may have two topics of one name, so a pick goes by its id.
pub fn LessonDraft.pick_topic(edit self, book: Daybook, id: TopicId) {
  claim if book.curriculum.topics.has(id) { @topic(book) == id }

  @topic_name = words.topic_name(book, id)
  @named = id
}

// It's none if the topic is a new one.
pub fn LessonDraft.topic(self, book: Daybook) -> TopicId? {
  claim if result is some(topic) { book.curriculum.topics.has(topic) }

  if @named is some(topic) and book.curriculum.topics.has(topic) { return topic }
  book.curriculum.named(@topic_name)
}

pub fn LessonDraft.main_subject(self, book: Daybook) -> Subject {
  claim match @topic(book) {
    some(topic) => result == book.curriculum.topics[topic].subject
    none => result == @new_subject
  }

  topic = @topic(book) else return @new_subject
  book.curriculum.topics[topic].subject
}
