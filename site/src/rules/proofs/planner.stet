// The lemmas behind the planner's claims.
part of planner

spec fn has_a_start(book: Daybook, child: ChildId) -> Bool {
  any topic, _ in book.curriculum.topics {
    is_needed(book, child, topic) and may_suggest(book, child, topic)
  }
}

proof fn work_left_has_a_start(book: Daybook, child: ChildId) {
  claim if has_work_left(book, child) { has_a_start(book, child) }

  if book.list_of(child).first_where(topic => not book.has_grasped(child, topic)) is some(topic) {
    bases_lead_to_a_start(book, child, topic)
  }
}

// If a needed topic can't be started, one of its bases is needed too, and that has a lower level.
proof fn bases_lead_to_a_start(book: Daybook, child: ChildId, topic: TopicId) {
  require is_needed(book, child, topic) and book.curriculum.topics.has(topic)
  decreases book.curriculum.levels.get(topic) else 0
  claim has_a_start(book, child)

  if book.curriculum.bases_of(topic).first_where(base => not book.has_grasped(child, base))
      is some(base) {
    bases_lead_to_a_start(book, child, base)
  }
}

proof fn the_largest_is_best(book: Daybook, away: [ChildId], lessons: [Suggestion]) {
  require not lessons.is_empty() and has_every_topic(book, away, lessons)
  require every lesson in lessons {
    is_whole(book, away, lesson) and lesson.children.size <= lessons[0].children.size
  }

  claim is_best(book, away, lessons[0])

  prove every topic: TopicId {
    book.children.keys().count(child => helps(book, away, child, topic)) <= lessons[0].children.size
  } by {
    helped = book.children.keys().filter(child => helps(book, away, child, topic))
    if lessons.first_where(lesson => lesson.topic == topic) is some(lesson) {
      pigeonhole(helped, child => child, lesson.children)
    } else {
      count_range(book.children.keys(), child => helps(book, away, child, topic))
    }
  }
}

proof fn whole_lessons_leave_nobody_out(book: Daybook, away: [ChildId], lessons: [Suggestion]) {
  require has_every_topic(book, away, lessons)
  require every lesson in lessons { is_whole(book, away, lesson) }
  claim leaves_nobody_out(book, away, lessons)
}

spec fn count_free(children: [ChildId], busy: [ChildId]) -> Int {
  children.count(child => not busy.has(child))
}

proof fn fewer_are_free(children: [ChildId], busy: [ChildId], taught: [ChildId]) {
  claim count_free(children, busy + taught) <= count_free(children, busy)
  claim if taught.first() is some(child) and children.has(child) and not busy.has(child) {
    count_free(children, busy + taught) < count_free(children, busy)
  }

  if not children.is_empty() { fewer_are_free(children[..children.size - 1], busy, taught) }
}
