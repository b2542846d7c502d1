// What the lesson form holds, which may not be a lesson yet.
import time { Date }
import unicode
import ../rules/curriculum { Topic }
import ../rules/daybook { Daybook }
import ../rules/ids { ChildId, LessonId, TopicId }
import ../rules/lesson { Lesson, Mark, Minutes, Share }
import ../rules/subject { Subject }
import ../words
import ./merge { Draft }
import ./problem { Problem }

// The second subject has `part` of every `whole` minutes.
pub data Proportion { part: Minutes, whole: Minutes } where part < whole

const halves = Proportion { part: 1, whole: 2 }

pub data LessonDraft {
  id: LessonId,
  date: Date?,
  topic_name: Text = "",
  // The topic that had that name when it was entered, and may have been renamed since.
  named: TopicId? = none,
  // This is only used if no topic has that name yet.
  new_subject: Subject = :maths,
  minutes: Int? = 30,
  second_subject: Subject? = none,
  // This is as it was last saved or set with the slider, whatever length has been typed since.
  proportion: Proportion = halves,
  // The topic and the second subject that the lesson was last saved with, if it was divided.
  saved_division: (TopicId, Subject)? = none,
  marks: Map<ChildId, Mark> = Map(),
  // Each child's minutes as they were typed, so that a refusal can say whose are wrong.
  stays: Map<ChildId, Text> = Map(),
  town: Text = "",
  note: Text = "",
}

// Those who were expected start out as having come, unless they're known to be away. Only the
// teacher can say that they understood.
pub fn first_marks(expected: [ChildId], away: [ChildId]) -> Map<ChildId, Mark> {
  claim every child: ChildId {
    result.get(child)
      == (if expected.has(child) and not away.has(child) { some(Mark.came) } else { none })
  }

  Map.of(expected.filter(child => not away.has(child)), child => (child, Mark.came))
}

pub fn LessonDraft.of(book: Daybook, id: LessonId, lesson: Lesson) -> LessonDraft {
  claim result.id == id and result.date == lesson.date and result.minutes == lesson.minutes
  claim result.named == lesson.topic and result.town == lesson.town and result.note == lesson.note
  claim identical(result.marks, lesson.marks)
  claim every child, _ in lesson.marks { result.minutes_of(child) == lesson.minutes_of(child) }
  claim if book.curriculum.topics.has(lesson.topic) { result.share(book) == lesson.share }

  prove every _, stayed in lesson.stays {
    not "{stayed}".is_blank() and "{stayed}".trim().to_int() == Int(stayed)
  } by {
    reads_back(stayed)
  }

  LessonDraft {
    id,
    date: lesson.date,
    topic_name: words.topic_name(book, lesson.topic),
    named: lesson.topic,
    minutes: lesson.minutes,
    second_subject: lesson.share?.subject,
    proportion: match lesson.share {
      some(share) => Proportion { part: share.minutes, whole: lesson.minutes }
      none => halves
    },
    saved_division: lesson.share.map(it => (lesson.topic, it.subject)),
    marks: lesson.marks,
    stays: as_typed(lesson.stays),
    town: lesson.town,
    note: lesson.note,
  }
}

fn as_typed(stays: Map<ChildId, Minutes>) -> Map<ChildId, Text> {
  claim every child: ChildId { result.has(child) == stays.has(child) }
  claim every child, typed in result { typed == "{stays[child]}" }

  var typed = Map<ChildId, Text>()
  for child, stayed in stays { typed[child] = "{stayed}" }
  typed
}

proof fn reads_back(minutes: Minutes) {
  claim not "{minutes}".is_blank()
  claim "{minutes}".trim() == "{minutes}"
  claim "{minutes}".trim().to_int() == Int(minutes)
}

pub LessonDraft is Draft {
  fn merged(self, opened: LessonDraft, book: Daybook) -> LessonDraft {
    claim if not book.lessons.has(@id) { identical(result, self) }

    // A correction never makes up a mark. Each is in the form, or is saved already.
    claim every child, mark in result.marks {
      @marks.get(child) == mark or book.lessons.get(@id)?.marks.get(child) == mark
    }

    // A correction that leaves the topic and the second subject alone never loses the division.
    claim if (@topic_name, @named) == (opened.topic_name, opened.named)
        and @second_subject == opened.second_subject
        and book.lessons.get(@id)?.share is some(was)
        and 2 <= (result.minutes else 0) <= lesson.max_minutes {
      result.share(book)?.subject == was.subject
    }

    // Unless its slider is moved, a correction has the proportions that were last saved, by any
    // tab.
    claim if @proportion == opened.proportion
        and book.lessons.get(@id) is some(saved)
        and saved.share is some(was)
        and result.minutes is some(length)
        and result.share(book) is some(now) {
      is_in_proportion(now.minutes, length, was.minutes, saved.minutes)
    }

    latest = LessonDraft.of(book, @id, book.lessons.get(@id) else return self)
    var marks = Map<ChildId, Mark>()
    for child, _ in book.children {
      mark = merge.field(opened.mark_of(child), @mark_of(child), latest.mark_of(child))
      if mark is some(given) { marks[child] = given }
    }

    (topic_name, named) = merge.field(
      (opened.topic_name, opened.named),
      (@topic_name, @named),
      (latest.topic_name, latest.named),
    )

    // If the division has been taken off since, any that this form brings back is its own.
    proportion = if latest.second_subject is none {
      @proportion
    } else {
      merge.field(opened.proportion, @proportion, latest.proportion)
    }

    LessonDraft {
      id: @id,
      topic_name,
      named,
      new_subject: @new_subject,
      marks,
      stays: Map.of(marks.keys(), child => (child, @merged_stay(opened, latest, child))),
      date: merge.field(opened.date, @date, latest.date),
      minutes: merge.field(opened.minutes, @minutes, latest.minutes),
      second_subject: merge.field(opened.second_subject, @second_subject, latest.second_subject),
      proportion,
      saved_division: latest.saved_division,
      town: merge.field(opened.town, @town, latest.town),
      note: merge.field(opened.note, @note, latest.note),
    }
  }
}

// Whether `now` is to `length` as `part` is to `whole`, rounded down but to no less than a minute.
spec fn is_in_proportion(now: Int, length: Int, part: Int, whole: Int) -> Bool {
  now >= 1 and (now == 1 or now * whole <= part * length) and part * length < (now + 1) * whole
}

fn LessonDraft.merged_stay(self, opened: LessonDraft, latest: LessonDraft, child: ChildId) -> Text {
  // If the child has been marked Away since, this form is bringing them back, with its own minutes.
  if @stay_of(child) == opened.stay_of(child) and latest.marks.has(child) {
    return latest.stay_of(child)
  }

  // The length in this form means the whole lesson, even if another tab has corrected it.
  if @minutes_of(child) == @minutes { "" } else { @stay_of(child) }
}

fn LessonDraft.mark_of(self, child: ChildId) -> Mark? { @marks.get(child) }

pub fn LessonDraft.stay_of(self, child: ChildId) -> Text { @stays.get(child) else "" }

// A blank means the whole lesson. It's none unless it's a whole number.
fn LessonDraft.minutes_of(self, child: ChildId) -> Int? {
  typed = @stay_of(child)
  if typed.is_blank() { @minutes } else { typed.trim().to_int() }
}

// A child who is marked Away loses their minutes.
pub fn LessonDraft.set_mark(edit self, child: ChildId, mark: Mark?) {
  claim @marks.get(child) == mark
  claim @stay_of(child) == (if mark is none { "" } else { (old self).stay_of(child) })
  claim every other: ChildId {
    other == child
      or (@marks.get(other) == (old @marks).get(other)
        and @stays.get(other) == (old @stays).get(other))
  }

  if mark is some(given) {
    @marks[child] = given
  } else {
    @marks.retain((id, _) => id != child)
    @set_stay(child, "")
  }
}

// An empty box is left out, so that typing in one and clearing it isn't a change.
pub fn LessonDraft.set_stay(edit self, child: ChildId, typed: Str) {
  claim @stay_of(child) == typed and identical(self, LessonDraft { ..old self, stays: @stays })
  claim every other: ChildId {
    other == child or @stays.get(other) == (old @stays).get(other)
  }

  if typed.is_empty() { @stays.retain((id, _) => id != child) } else { @stays[child] = typed }
}

pub fn LessonDraft.name_topic(edit self, book: Daybook, name: Str) {
  @topic_name = name
  @named = book.curriculum.named(name)
}

// A restored daybook may have two topics of one name, so a pick goes by its id.
pub fn LessonDraft.pick_topic(edit self, book: Daybook, id: TopicId) {
  claim if book.curriculum.topics.has(id) { @topic(book) == id }

  @topic_name = words.topic_name(book, id)
  @named = id
}

// It's none if the topic is a new one.
pub fn LessonDraft.topic(self, book: Daybook) -> TopicId? {
  claim if result is some(topic) { book.curriculum.topics.has(topic) }

  if @named is some(topic) and book.curriculum.topics.has(topic) { return topic }
  book.curriculum.named(@topic_name)
}

pub fn LessonDraft.main_subject(self, book: Daybook) -> Subject {
  claim match @topic(book) {
    some(topic) => result == book.curriculum.topics[topic].subject
    none => result == @new_subject
  }

  topic = @topic(book) else return @new_subject
  book.curriculum.topics[topic].subject
}

// Choosing the topic's own subject divides nothing. But if it's the topic that has been moved into
// a saved second subject, the division stays, since the topic may be moved out again.
fn LessonDraft.is_divided(self, book: Daybook) -> Bool {
  claim if @saved_division is none {
    result == (@second_subject is some(it) and it != @main_subject(book))
  }

  second = @second_subject else return false
  second != @main_subject(book)
    or (@topic(book) is some(topic) and @saved_division == (topic, second))
}

// It's none unless the lesson is divided, and has at least a minute for each subject.
pub fn LessonDraft.share(self, book: Daybook) -> Share? {
  claim (result is not none) == (@is_divided(book) and 2 <= (@minutes else 0) <= lesson.max_minutes)
  claim if result is some(share) and @minutes is some(whole) {
    share.subject == @second_subject
      and share.minutes < whole
      and is_in_proportion(share.minutes, whole, @proportion.part, @proportion.whole)
  }

  (subject, minutes) = (try @second_subject, try Minutes.of(try @minutes))
  if not @is_divided(book) or minutes < 2 { return none }
  Share { subject, minutes: max(1, @proportion.part * minutes / @proportion.whole) }
}

fn LessonDraft.lesson(self, book: Daybook, topic: TopicId, today: Date) -> Lesson {
  // The form never marks anyone by itself, and never logs a lesson that hasn't happened.
  claim if succeeds {
    result.date <= today and (every child, mark in result.marks { @marks.get(child) == mark })
  }

  claim succeeds == @is_complete(book, today)
  claim if succeeds { result.topic == topic and @is_logged_as(result, book) }

  if @topic_name.is_blank() { fail Problem { message: "Say what the topic was." } }
  date = @date else fail Problem { message: "Give the lesson a date." }
  if date > today {
    fail Problem { message: "That day hasn't come yet. Log a lesson once it's been taught." }
  }

  minutes = Minutes.of(@minutes else 0)
    else fail Problem { message: "A lesson lasts from 1 to {lesson.max_minutes} minutes." }

  share = @share(book)
  if share is none and @is_divided(book) {
    fail Problem { message: "One minute can't be divided between two subjects." }
  }

  // A child may have been removed while the form was open.
  var marks = @marks
  marks.retain((child, _) => book.children.has(child))
  if marks.is_empty() {
    fail Problem { message: "Mark at least one child who came." }
  }

  if marks.keys().first_where(child => book.had_left_before(child, date)) is some(child) {
    fail Problem {
      message: "{words.child_name(book, child)} had left the troupe by that day, so can't be marked.",
    }
  }

  stays = @short_stays(book, marks, minutes)
  Lesson { date, topic, minutes, marks, stays, share, town: @town.trim(), note: @note.trim() }
}

// The minutes of those who came for less than the lesson's length.
fn LessonDraft.short_stays(
  self,
  book: Daybook,
  marks: Map<ChildId, Mark>,
  length: Minutes,
) -> Map<ChildId, Minutes> {
  claim succeeds == (every child, _ in marks { 1 <= (@minutes_of(child) else 0) <= length })
  claim if succeeds {
    (every child, stayed in result { marks.has(child) and stayed < length })
      and (every child, _ in marks { @minutes_of(child) == Int(result.get(child) else length) })
  }

  var stays = Map<ChildId, Minutes>()
  for child, _ in marks {
    invariant every done, _ in stays { not _rest.has(done) }
    invariant every done, _ in marks {
      _rest.has(done) or @minutes_of(done) == Int(stays.get(done) else length)
    }

    if @minutes_of(child) is some(stayed) and 1 <= stayed <= length {
      if stayed < length { stays[child] = stayed }
    } else {
      fail Problem {
        message: "{words.child_name(book, child)}'s minutes have to be a whole number from 1 to the lesson's {length}, not “{@stay_of(child).trim()}”.",
      }
    }
  }

  stays
}

spec fn LessonDraft.is_complete(self, book: Daybook, today: Date) -> Bool {
  shortest = if @is_divided(book) { 2 } else { 1 }
  not @topic_name.is_blank()
    and @date is some(date)
    and date <= today
    and shortest <= (@minutes else 0) <= lesson.max_minutes
    and (any child, _ in @marks { book.children.has(child) })
    and (every child, _ in @marks { not book.had_left_before(child, date) })
    and (every child, _ in @marks {
      if book.children.has(child) { 1 <= (@minutes_of(child) else 0) <= (@minutes else 0) }
    })
}

// Whether the lesson has the form's date, minutes, division and words, and each child's mark and
// minutes.
spec fn LessonDraft.is_logged_as(self, logged: Lesson, book: Daybook) -> Bool {
  logged.date == @date
    and logged.minutes == @minutes
    and logged.town == @town.trim()
    and logged.note == @note.trim()
    and logged.share == @share(book)
    and (every child: ChildId {
      logged.marks.get(child) == (if book.children.has(child) { @marks.get(child) } else { none })
    })
    and (every child, _ in logged.marks { @minutes_of(child) == logged.minutes_of(child) })
}

// Logs the lesson. If its topic is new, it makes one with the id `spare`.
pub fn LessonDraft.save_in(self, edit book: Daybook, spare: TopicId, today: Date) {
  spec known = @topic(old book)
  claim if fails { identical(book, old book) }
  claim if known is not none { succeeds == @is_complete(old book, today) }
  claim if succeeds {
    book.lessons.get(@id) is some(logged)
      and @is_logged_as(logged, old book)
      and logged.date <= today
      and logged.topic == (known else spare)
      and book.curriculum.topics.get(logged.topic)?.subject == @main_subject(old book)
  }

  claim identical(book.children, (old book).children)
  claim book.term == (old book).term and book.teacher == (old book).teacher
  claim every id, topic in (old book).curriculum.topics {
    id == spare or book.curriculum.topics.get(id) == topic
  }

  claim every other: LessonId {
    other == @id or book.lessons.get(other) == (old book).lessons.get(other)
  }

  topic = @topic(book)
  taught = @lesson(book, topic else spare, today)
  if topic is none {
    book.set_topic(spare, Topic { name: unicode.trim(@topic_name), subject: @new_subject })
  }

  book.set_lesson(@id, taught)
}
