// Adding, changing and removing a child.
part of daybook

// A topic that's on the child's list twice is kept once.
pub fn Daybook.set_child(edit self, id: ChildId, child: Child) {
  claim succeeds
    == (names_only(child, @curriculum.topics)
      and not (old self).has_other_child_named(id, child.name)
      and (every _, lesson in @lessons {
        not (lesson.marks.has(id) and child.had_left_before(lesson.date))
      }))

  claim if fails {
    identical(self, old self)
  } else {
    @children.get(id) == Child { ..child, list: @list_of(id) }
  }

  claim if succeeds {
    every topic: TopicId { @list_of(id).has(topic) == child.list.has(topic) }
  }

  claim identical(self, Daybook { ..old self, children: @children })
  claim every other: ChildId {
    other == id or @children.get(other) == (old @children).get(other)
  }

  // A new child changes no earlier letter, and nor does a school, age, target, list or remark.
  claim if not ((old @children).get(id) is some(was)
      and was.enrolled_as(child.enrollment()) != child) {
    every term, _ in @earlier { keeps_record(old self, self, term) }
  }

  // Nobody's minutes change, and nobody else's grasp.
  claim every other: ChildId { keeps_minutes(old self, self, other) }
  claim every other: ChildId { other == id or keeps_grasp(old self, self, other) }

  if not names_only(child, @curriculum.topics) { fail Refusal.unknown_topic }
  if @has_other_child_named(id, child.name) { fail Refusal.name_is_taken }
  if @last_came(id) is some(day) and child.had_left_before(day) { fail Refusal.came_after_leaving }
  @children[id] = Child { ..child, list: once_each(child.list) }
}

// Saves a child whose school, age, target, list and remark are those of the given term. Their other
// details are the same in every term.
pub fn Daybook.set_child_in(edit self, term: TermId, id: ChildId, child: Child) {
  claim if fails { identical(self, old self) }
  claim if succeeds {
    @enrollment(term, id) is some(saved)
      and saved == Enrollment { ..child.enrollment(), list: saved.list }
  }

  if term == @term_id { return @set_child(id, child) }
  if @enrollment(term, id) is none { fail Refusal.unknown_child }
  if not are_topics(child.list, @curriculum.topics) { fail Refusal.unknown_topic }

  // A Child that's saved has the newest term's enrollment, which this one mustn't replace.
  @set_child(id, child.enrolled_as(@children[id].enrollment()))
  @set_enrollment(term, id, child.enrollment())
}

// The child goes from every term. Their lessons stay, since others may have come to them.
pub fn Daybook.remove_child(edit self, id: ChildId) {
  claim not @children.has(id)
  claim identical(self, Daybook {
    ..old self,
    children: @children,
    lessons: @lessons,
    earlier: @earlier,
  })

  claim lacks_only(old @earlier, @earlier, id)
  claim every other: ChildId {
    other == id or @children.get(other) == (old @children).get(other)
  }

  claim differ_only_in(old @lessons, @lessons, id)

  // The others lose nothing.
  claim every other: ChildId { other == id or keeps_grasp(old self, self, other) }
  claim every other: ChildId { other == id or keeps_minutes(old self, self, other) }

  unmark(edit @lessons, id)
  unenroll(edit @earlier, id)
  @children.retain((child, _) => child != id)
  proof others_lose_nothing(old self, self, id)
}

fn unmark(edit lessons: Map<LessonId, Lesson>, gone: ChildId) {
  claim differ_only_in(old lessons, lessons, gone)
  claim every id, lesson in lessons {
    (old lessons).has(id)
      and lesson.date == (old lessons)[id].date
      and lesson.topic == (old lessons)[id].topic
      and (every child, _ in lesson.marks { child != gone and (old lessons)[id].marks.has(child) })
  }

  for _, edit lesson in lessons {
    lesson.stays.retain((child, _) => child != gone)
    lesson.marks.retain((child, _) => child != gone)
  }
}

// Whether these are the same lessons in the same order, but for one child's marks and minutes.
spec fn differ_only_in(
  before: Map<LessonId, Lesson>,
  after: Map<LessonId, Lesson>,
  child: ChildId,
) -> Bool {
  after.keys() == before.keys()
    and (every id, lesson in before {
      after.has(id)
        and identical(after[id].without_roll(), lesson.without_roll())
        and (every other: ChildId {
          other == child
            or (after[id].marks.get(other) == lesson.marks.get(other)
              and after[id].stays.get(other) == lesson.stays.get(other))
        })
    })
}

fn unenroll(edit earlier: Map<TermId, EarlierTerm>, gone: ChildId) {
  claim lacks_only(old earlier, earlier, gone)

  for _, edit past in earlier { past.enrolled.retain((child, _) => child != gone) }
}

// Whether these are the same terms, with one child gone from each and the others as they were.
spec fn lacks_only(
  before: Map<TermId, EarlierTerm>,
  after: Map<TermId, EarlierTerm>,
  gone: ChildId,
) -> Bool {
  (every id: TermId { after.has(id) == before.has(id) })
    and (every id, past in after {
      past.term == before[id].term
        and (every child: ChildId {
          past.enrolled.has(child) == (child != gone and before[id].enrolled.has(child))
        })
        and (every other: ChildId {
          other == gone or past.enrolled.get(other) == before[id].enrolled.get(other)
        })
    })
}
