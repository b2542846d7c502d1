// Starting a term, and the record that's kept of each earlier one.
part of daybook

pub type TermRefusal = unknown_term | id_is_taken | too_soon | out_of_order

pub fn Daybook.find_term(self, id: TermId) -> Term? {
  if id == @term_id { @term } else { @earlier.get(id)?.term }
}

pub fn Daybook.terms_from_newest(self) -> List<(TermId, Term)> {
  [(@term_id, @term)]
    + @earlier.map((id, past) => (id, past.term)).sorted_by(it => it.1.first).reversed()
}

// It's none unless the child is in that term.
pub fn Daybook.enrollment(self, term: TermId, child: ChildId) -> Enrollment? {
  if term == @term_id { return (try @children.get(child)).enrollment() }
  (try @earlier.get(term)).enrolled.get(child)
}

pub fn Daybook.is_in_earlier_term(self, child: ChildId) -> Bool {
  claim result == (any term: TermId { term != @term_id and @enrollment(term, child) is not none })

  @earlier.any((_, past) => past.enrolled.has(child))
}

// All that a term's letters are written from, as a daybook of that one term: its children who were
// with the troupe in it, with the details that they had, and the lessons up to its last day.
pub fn Daybook.record_of(self, id: TermId) -> Daybook? {
  claim (result is none) == (@find_term(id) is none)
  claim if result is some(record) { is_record_of(record, self, id) }

  term = try @find_term(id)
  children = @pupils_in(id, term)
  lessons = lessons_until(@lessons, term.last, children)
  Daybook { ..self, term, term_id: id, earlier: Map(), children, lessons }
}

pub spec fn is_record_of(record: Daybook, book: Daybook, id: TermId) -> Bool {
  book.find_term(id) == record.term
    and record.term_id == id
    and record.earlier.is_empty()
    and record.teacher == book.teacher
    and record.is_sample == book.is_sample
    and identical(record.curriculum, book.curriculum)
    and (every child: ChildId {
      record.children.get(child) == book.pupil_in(id, record.term, child)
    })
    and are_lessons_until(book.lessons, record.lessons, record.term.last, record.children)
}

// Whether a change has left alone all that the term's letters are written from.
spec fn keeps_record(before: Daybook, after: Daybook, id: TermId) -> Bool {
  every record: Daybook {
    if is_record_of(record, before, id) { is_record_of(record, after, id) }
  }
}

// Whether the lesson with that id, if there is one, is after the term.
spec fn is_later(book: Daybook, lesson: LessonId, id: TermId) -> Bool {
  book.find_term(id) is some(term)
    and (not book.lessons.has(lesson) or term.last < book.lessons[lesson].date)
}

fn Daybook.pupil_in(self, id: TermId, term: Term, child: ChildId) -> Child? {
  claim (result is not none)
    == (@enrollment(id, child) is not none and @children[child].was_with_troupe_in(term))
  claim if result is some(pupil) {
    pupil.enrollment() == @enrollment(id, child)
      and pupil.enrolled_as(@children[child].enrollment()) == @children[child]
  }

  found = try @children.get(child)
  if not found.was_with_troupe_in(term) { return none }
  found.enrolled_as(try @enrollment(id, child))
}

fn Daybook.pupils_in(self, id: TermId, term: Term) -> Map<ChildId, Child> {
  claim every child: ChildId { result.get(child) == @pupil_in(id, term, child) }

  var pupils = Map<ChildId, Child>()
  for child, _ in @children {
    if @pupil_in(id, term, child) is some(pupil) { pupils[child] = pupil }
  }

  pupils
}

fn lessons_until(
  take lessons: Map<LessonId, Lesson>,
  last: Date,
  children: Map<ChildId, Child>,
) -> Map<LessonId, Lesson> {
  claim are_lessons_until(old lessons, result, last, children)

  lessons.retain((_, lesson) => lesson.date <= last)
  for _, edit lesson in lessons {
    lesson.stays.retain((child, _) => children.has(child))
    lesson.marks.retain((child, _) => children.has(child))
  }

  lessons
}

// Whether `kept` has just the lessons up to that day, each with just these children's marks and
// minutes.
spec fn are_lessons_until(
  all: Map<LessonId, Lesson>,
  kept: Map<LessonId, Lesson>,
  last: Date,
  children: Map<ChildId, Child>,
) -> Bool {
  (every id: LessonId { kept.has(id) == (all.has(id) and all[id].date <= last) })
    and (every id, lesson in kept {
      identical(lesson.without_roll(), all[id].without_roll())
        and (every child: ChildId {
          lesson.marks.get(child)
              == (if children.has(child) { all[id].marks.get(child) } else { none })
            and lesson.stays.get(child)
              == (if children.has(child) { all[id].stays.get(child) } else { none })
        })
    })
}

// Whether every term is still there, and still comes before those that it came before.
spec fn keeps_order(before: Daybook, after: Daybook) -> Bool {
  every a: TermId {
    every b: TermId {
      if before.find_term(a) is some(first)
          and before.find_term(b) is some(second)
          and first.is_before(second) {
        after.find_term(a) is some(now_first)
          and after.find_term(b) is some(now_second)
          and now_first.is_before(now_second)
      }
    }
  }
}

pub fn Daybook.start_term(edit self, id: TermId, term: Term, today: Date) {
  spec ended = old @term
  claim succeeds
    == ((old self).find_term(id) is none and ended.last <= today and ended.last < term.first)
  claim if fails { identical(self, old self) } else { @term_id == id and @term == term }
  claim identical(self, Daybook {
    ..old self,
    term: @term,
    term_id: @term_id,
    earlier: @earlier,
    children: @children,
  })

  // Every term that there was keeps its dates, its children and their details.
  claim every other: TermId {
    other == id or @find_term(other) == (old self).find_term(other)
  }

  claim every other: TermId {
    every child: ChildId {
      other == id or @enrollment(other, child) == (old self).enrollment(other, child)
    }
  }

  claim every other: TermId { keeps_record(old self, self, other) }

  // Each child starts with no remark, and with what they hadn't grasped of their list.
  claim @children.keys() == (old @children).keys()
  claim if succeeds {
    every child, before in old @children {
      @children.get(child) is some(after)
        and after == Child { ..before, list: after.list, remark: "" }
        and (every topic: TopicId {
          after.list.has(topic)
            == (before.list.has(topic) and not had_grasped_by(old self, child, topic, ended.last))
        })
    }
  }

  if @find_term(id) is not none { fail TermRefusal.id_is_taken }
  if today < @term.last { fail TermRefusal.too_soon }
  if not @term.is_before(term) { fail TermRefusal.out_of_order }
  at_end = @until(@term.last)
  prove every child: ChildId {
    every topic: TopicId {
      at_end.has_grasped(child, topic) == had_grasped_by(self, child, topic, ended.last)
    }
  }

  @earlier[@term_id] = EarlierTerm { term: @term, enrolled: enrollments(@children) }
  carry_over(edit @children, at_end)
  @term = term
  @term_id = id
}

spec fn had_grasped_by(book: Daybook, child: ChildId, topic: TopicId, day: Date) -> Bool {
  book.knew(child, topic)
    or (any _, it in book.lessons {
      it.topic == topic and it.date <= day and it.marks.get(child) == some(:understood)
    })
}

fn enrollments(children: Map<ChildId, Child>) -> Map<ChildId, Enrollment> {
  claim every id: ChildId { result.has(id) == children.has(id) }
  claim every id, enrollment in result { identical(enrollment, children[id].enrollment()) }

  Map.of(children.keys(), id => (id, children[id].enrollment()))
}

fn carry_over(edit children: Map<ChildId, Child>, at_end: Daybook) {
  claim children.keys() == (old children).keys()
  claim every id: ChildId { children.has(id) == (old children).has(id) }
  claim every id, child in children { is_carried_over((old children)[id], child, at_end, id) }
  claim if children_differ(old children) { children_differ(children) }
  claim if newest_lists_have_no_repeats(old children) { newest_lists_have_no_repeats(children) }

  for id, edit child in children { child = carried_over(child, at_end, id) }
}

fn carried_over(take child: Child, at_end: Daybook, id: ChildId) -> Child {
  claim is_carried_over(old child, result, at_end, id)

  Child { ..child, list: child.list.filter(topic => not at_end.has_grasped(id, topic)), remark: "" }
}

spec fn is_carried_over(before: Child, after: Child, at_end: Daybook, id: ChildId) -> Bool {
  identical(after, Child { ..before, list: after.list, remark: "" })
    and (every topic: TopicId {
      after.list.has(topic) == (before.list.has(topic) and not at_end.has_grasped(id, topic))
    })
    and (after.list.all_distinct(it => it) or not before.list.all_distinct(it => it))
}

// Corrects a term's name and dates.
pub fn Daybook.set_term(edit self, id: TermId, term: Term) {
  claim succeeds
    == ((old self).find_term(id) is some(was)
      and (every other: TermId {
        other == id
          or (if (old self).find_term(other) is some(it) {
            keeps_side(was, term, it)
          } else {
            true
          })
      }))

  claim if fails { identical(self, old self) } else { @find_term(id) == term }
  claim identical(self, Daybook { ..old self, term: @term, earlier: @earlier })
  claim keeps_order(old self, self)
  claim every other: TermId { other == id or keeps_record(old self, self, other) }
  claim every other: TermId {
    other == id or @find_term(other) == (old self).find_term(other)
  }

  claim every any_term: TermId {
    every child: ChildId {
      @enrollment(any_term, child) == (old self).enrollment(any_term, child)
    }
  }

  was = @find_term(id) else fail TermRefusal.unknown_term
  if not @earlier.all((other, past) => other == id or keeps_side(was, term, past.term)) {
    fail TermRefusal.out_of_order
  }

  if id == @term_id {
    @term = term
  } else {
    prove @find_term(@term_id) == @term and was.is_before(@term)
    if not term.is_before(@term) { fail TermRefusal.out_of_order }
    @earlier[id].term = term
  }
}

// Whether a term is wholly on the same side of another as it was.
fn keeps_side(was: Term, now: Term, other: Term) -> Bool {
  if was.is_before(other) { now.is_before(other) } else { other.is_before(now) }
}

// Corrects a child's details for one term. A topic that's on the list twice is kept once.
pub fn Daybook.set_enrollment(edit self, term: TermId, child: ChildId, enrollment: Enrollment) {
  claim succeeds
    == ((old self).enrollment(term, child) is not none
      and (every topic in enrollment.list { @curriculum.topics.has(topic) }))
  claim if fails {
    identical(self, old self)
  } else {
    @enrollment(term, child) is some(saved)
      and saved == Enrollment { ..enrollment, list: saved.list }
      and keeps_once(enrollment.list, saved.list)
  }

  // No other term changes, and no other child.
  claim every other: TermId { other == term or keeps_record(old self, self, other) }
  claim identical(self, Daybook { ..old self, children: @children, earlier: @earlier })
  claim if term == @term_id {
    identical(@earlier, old @earlier)
  } else {
    identical(@children, old @children)
  }

  claim every other: TermId { @find_term(other) == (old self).find_term(other) }
  claim every other: TermId {
    every pupil: ChildId {
      (other == term and pupil == child)
        or @enrollment(other, pupil) == (old self).enrollment(other, pupil)
    }
  }

  if @enrollment(term, child) is none { fail Refusal.unknown_child }
  if not enrollment.list.all(topic => @curriculum.topics.has(topic)) { fail Refusal.unknown_topic }
  tidied = Enrollment { ..enrollment, list: once_each(enrollment.list) }
  if term == @term_id {
    @children[child] = @children[child].enrolled_as(tidied)
  } else {
    @earlier[term].enrolled[child] = tidied
  }
}
