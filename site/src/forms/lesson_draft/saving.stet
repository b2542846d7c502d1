// Checking the draft, and logging it as a lesson.
part of lesson_draft

// Logs the lesson. If its topic is new, it makes one with the id `spare`.
pub fn LessonDraft.save_in(self, edit book: Daybook, spare: TopicId, today: Date) {
  spec known = @topic(old book)
  claim if fails { identical(book, old book) }
  claim if known is not none { succeeds == @is_complete(old book, today) }
  claim if succeeds {
    book.lessons.get(@id) is some(logged)
      and @is_logged_as(logged, old book)
      and logged.date <= today
      and logged.topic == (known else spare)
      and book.curriculum.topics.get(logged.topic)?.subject == @main_subject(old book)
  }

  claim identical(book.children, (old book).children)
  claim book.term == (old book).term and book.teacher == (old book).teacher
  claim every id, topic in (old book).curriculum.topics {
    id == spare or book.curriculum.topics.get(id) == topic
  }

  claim every other: LessonId {
    other == @id or book.lessons.get(other) == (old book).lessons.get(other)
  }

  topic = @topic(book)
  taught = @lesson(book, topic else spare, today)
  if topic is none {
    book.set_topic(spare, Topic { name: unicode.trim(@topic_name), subject: @new_subject })
  }

  book.set_lesson(@id, taught)
}

fn LessonDraft.lesson(self, book: Daybook, topic: TopicId, today: Date) -> Lesson {
  claim succeeds == @is_complete(book, today)
  claim if succeeds { result.topic == topic and @is_logged_as(result, book) }

  if @topic_name.is_blank() { fail Problem { message: "Say what the topic was." } }
  date = @date else fail Problem { message: "Give the lesson a date." }
  if date > today {
    fail Problem { message: "That day hasn't come yet. Log a lesson once it's been taught." }
  }

  minutes = Minutes.of(@minutes else 0)
    else fail Problem { message: "A lesson lasts from 1 to {lesson.max_minutes} minutes." }

  share = @share(book)
  if share is none and @wants_share(book) {
    fail Problem { message: "One minute can't be divided between two subjects." }
  }

  // A child may have been removed while the form was open.
  var marks = @marks
  marks.retain((child, _) => book.children.has(child))
  if marks.is_empty() {
    fail Problem { message: "Mark at least one child who came." }
  }

  if marks.keys().first_where(child => book.had_left_before(child, date)) is some(child) {
    fail Problem {
      message: "{words.child_name(book, child)} had left the troupe by that day, so can't be marked.",
    }
  }

  stays = @short_stays(book, marks, minutes)
  Lesson { date, topic, minutes, marks, stays, share, town: @town.trim(), note: @note.trim() }
}

spec fn LessonDraft.is_complete(self, book: Daybook, today: Date) -> Bool {
  shortest = if @wants_share(book) { 2 } else { 1 }
  not @topic_name.is_blank()
    and @date is some(date)
    and date <= today
    and shortest <= (@minutes else 0) <= lesson.max_minutes
    and (any child, _ in @marks { book.children.has(child) })
    and (every child, _ in @marks { not book.had_left_before(child, date) })
    and (every child, _ in @marks {
      if book.children.has(child) { 1 <= (@minutes_of(child) else 0) <= (@minutes else 0) }
    })
}

// Whether the lesson has the form's date, minutes, share and words, and each child's mark and
// minutes.
spec fn LessonDraft.is_logged_as(self, logged: Lesson, book: Daybook) -> Bool {
  logged.date == @date
    and logged.minutes == @minutes
    and logged.town == @town.trim()
    and logged.note == @note.trim()
    and logged.share == @share(book)
    and (every child: ChildId {
      logged.marks.get(child) == (if book.children.has(child) { @marks.get(child) } else { none })
    })
    and (every child, _ in logged.marks { @minutes_of(child) == logged.minutes_of(child) })
}
