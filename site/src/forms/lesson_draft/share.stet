// The second subject's share of the lesson's minutes.
part of lesson_draft

// The second subject has `part` of every `whole` minutes.
pub data Proportion { part: Minutes, whole: Minutes } where part < whole

const halves = Proportion { part: 1, whole: 2 }

// Choosing the topic's own subject divides nothing. But if it's the topic that has been moved into
// a saved second subject, the share stays, since the topic may be moved out again.
fn LessonDraft.wants_share(self, book: Daybook) -> Bool {
  claim if @saved_share is none {
    result == (@second_subject is some(it) and it != @main_subject(book))
  }

  second = @second_subject else return false
  second != @main_subject(book) or (@topic(book) is some(topic) and @saved_share == (topic, second))
}

// It's none unless the lesson is divided, and has at least a minute for each subject.
pub fn LessonDraft.share(self, book: Daybook) -> Share? {
  claim (result is not none)
    == (@wants_share(book) and 2 <= (@minutes else 0) <= lesson.max_minutes)
  claim if result is some(share) and @minutes is some(whole) {
    share.subject == @second_subject
      and share.minutes < whole
      and is_in_proportion(share.minutes, whole, @proportion.part, @proportion.whole)
  }

  (subject, minutes) = (try @second_subject, try Minutes.of(try @minutes))
  if not @wants_share(book) or minutes < 2 { return none }
  Share { subject, minutes: max(1, @proportion.part * minutes / @proportion.whole) }
}

// Whether `now` is to `length` as `part` is to `whole`, rounded down but to no less than a minute.
spec fn is_in_proportion(now: Int, length: Int, part: Int, whole: Int) -> Bool {
  now >= 1 and (now == 1 or now * whole <= part * length) and part * length < (now + 1) * whole
}
