// Logging, correcting and deleting a lesson.
part of daybook

// Logs a lesson, or corrects the one that has this id.
pub fn Daybook.set_lesson(edit self, id: LessonId, lesson: Lesson) {
  claim succeeds
    == (@curriculum.topics.has(lesson.topic)
      and (every child, _ in lesson.marks {
        @children.has(child) and not @had_left_before(child, lesson.date)
      }))

  claim if fails { identical(self, old self) } else { @lessons.get(id) == lesson }
  claim every other: LessonId {
    other == id or @lessons.get(other) == (old @lessons).get(other)
  }

  claim identical(self, Daybook { ..old self, lessons: @lessons })

  // A later lesson changes no term's letters.
  claim every term: TermId {
    if is_later(old self, id, term) and is_later(self, id, term) {
      keeps_record(old self, self, term)
    }
  }

  // Nobody gains a topic by attending, but only by being marked as having understood it.
  claim every child: ChildId {
    every topic: TopicId {
      if @has_grasped(child, topic) and not (old self).has_grasped(child, topic) {
        topic == lesson.topic and lesson.marks.get(child) == some(:understood)
      }
    }
  }

  // Giving a child's minutes changes nobody else's hours, and nobody's progress.
  claim if succeeds and (old @lessons).get(id) is some(was) and differ_only_in_stays(was, lesson) {
    every child: ChildId {
      keeps_progress(old self, self, child)
        and (lesson.stays.get(child) != was.stays.get(child)
          or keeps_minutes(old self, self, child))
    }
  }

  if not @curriculum.topics.has(lesson.topic) { fail Refusal.unknown_topic }
  if not lesson.marks.all((child, _) => @children.has(child)) { fail Refusal.unknown_child }
  if lesson.marks.any((child, _) => @had_left_before(child, lesson.date)) {
    fail Refusal.came_after_leaving
  }

  @lessons[id] = lesson
  proof if (old @lessons).get(id) is some(was) and differ_only_in_stays(was, lesson) {
    stays_change_nothing_else(old self, self, id)
  }
}

spec fn differ_only_in_stays(a: Lesson, b: Lesson) -> Bool {
  a.without_roll() == b.without_roll() and a.marks == b.marks
}

pub fn Daybook.remove_lesson(edit self, id: LessonId) {
  claim not @lessons.has(id) and identical(self, Daybook { ..old self, lessons: @lessons })
  claim every other: LessonId {
    other == id or @lessons.get(other) == (old @lessons).get(other)
  }

  claim every term: TermId {
    if is_later(old self, id, term) { keeps_record(old self, self, term) }
  }

  // Whoever wasn't at the lesson loses nothing.
  claim every child: ChildId {
    if not was_at(old self, id, child) {
      keeps_grasp(old self, self, child) and keeps_minutes(old self, self, child)
    }
  }

  @lessons.retain((other, _) => other != id)
}

spec fn was_at(book: Daybook, id: LessonId, child: ChildId) -> Bool {
  book.lessons.get(id) is some(lesson) and lesson.marks.has(child)
}
