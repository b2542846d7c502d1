// What can be looked up in a daybook.
part of daybook

// A topic is grasped once the teacher says so, at any one lesson or before the daybook began.
pub fn Daybook.has_grasped(self, child: ChildId, topic: TopicId) -> Bool {
  spec was_known = @children.has(child) and @children[child].knew.has(topic)
  spec was_marked = any _, lesson in @lessons {
    lesson.topic == topic and lesson.marks.get(child) == some(:understood)
  }

  claim result == (was_known or was_marked)

  @knew(child, topic)
    or @lessons.any((_, lesson) => lesson.topic == topic and lesson.was_understood_by(child))
}

// Lessons have no time of day, so one on the day itself doesn't count.
pub fn Daybook.had_grasped_before(self, child: ChildId, topic: TopicId, day: Date) -> Bool {
  @knew(child, topic)
    or @lessons.any((_, it) => it.topic == topic and it.date < day and it.was_understood_by(child))
}

pub fn Daybook.knew(self, child: ChildId, topic: TopicId) -> Bool {
  claim result == (@children.has(child) and @children[child].knew.has(topic))

  @children.get(child) is some(found) and found.knew.has(topic)
}

pub fn Daybook.had_left_before(self, child: ChildId, day: Date) -> Bool {
  claim result == (@children.get(child)?.left is some(last) and last < day)

  @children.get(child) is some(found) and found.had_left_before(day)
}

// The children who haven't left before that day, even if they have yet to join.
pub fn Daybook.remaining_on(self, day: Date) -> List<ChildId> {
  claim every id: ChildId {
    result.has(id) == (@children.has(id) and not @had_left_before(id, day))
  }

  claim result.all_distinct(id => id)

  @children.keys().filter(id => not @had_left_before(id, day))
}

// The day of the last lesson that the child came to.
pub fn Daybook.last_came(self, child: ChildId) -> Date? {
  claim if result is some(day) {
    any _, lesson in @lessons { lesson.marks.has(child) and lesson.date == day }
  }

  claim every _, lesson in @lessons {
    if lesson.marks.has(child) { result is some(day) and lesson.date <= day }
  }

  var last: Date? = none
  for _, lesson in @lessons {
    if lesson.was_attended_by(child) and (last else lesson.date) <= lesson.date {
      last = lesson.date
    }
  }

  last
}

pub fn Daybook.list_of(self, child: ChildId) -> List<TopicId> {
  claim if @children.has(child) { result == @children[child].list } else { result.is_empty() }

  @children.get(child)?.list else []
}

pub fn Daybook.has_other_child_named(self, id: ChildId, name: Str) -> Bool {
  @children.any((other, child) => other != id and names.is_same(child.name, name))
}

pub fn Daybook.has_other_topic_named(self, id: TopicId, name: Str) -> Bool {
  @curriculum.topics.any((other, topic) => other != id and names.is_same(topic.name, name))
}

pub fn Daybook.lessons_on(self, topic: TopicId) -> List<Lesson> {
  claim every found in result {
    any _, lesson in @lessons { lesson.topic == topic and identical(lesson, found) }
  }

  claim every _, lesson in @lessons {
    if lesson.topic == topic {
      any found in result { identical(lesson, found) }
    }
  }

  var found = List<Lesson>()
  for _, lesson in @lessons {
    if lesson.topic == topic { found.push(lesson) }
  }

  found
}

// The daybook as it stood at the end of a day.
pub fn Daybook.until(self, day: Date) -> Daybook {
  claim is_as_of(result, self, day)
  claim every child: ChildId {
    every topic: TopicId {
      if result.has_grasped(child, topic) { @has_grasped(child, topic) }
    }
  }

  var earlier = copy self
  earlier.lessons.retain((_, lesson) => lesson.date <= day)
  earlier
}

// Whether `earlier` has every lesson up to that day and none after it, and the rest of the daybook.
pub spec fn is_as_of(earlier: Daybook, book: Daybook, day: Date) -> Bool {
  (every id, lesson in earlier.lessons {
    lesson.date <= day and book.lessons.has(id) and identical(book.lessons[id], lesson)
  })
    and (every id, lesson in book.lessons {
      lesson.date > day or (earlier.lessons.has(id) and identical(earlier.lessons[id], lesson))
    })
    and identical(earlier.children, book.children)
    and identical(earlier.curriculum, book.curriculum)
    and identical(earlier.term, book.term)
}
