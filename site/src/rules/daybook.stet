// Everything that the teacher has written down. All else is worked out from this.
import json { Json }
import time { Date }
import ./child { Child, Enrollment, is_relisted }
import ./curriculum { Curriculum, Topic }
import ./hours
import ./ids { ChildId, LessonId, TermId, TopicId }
import ./lesson { Lesson }
import ./names
import ./progress
import ./repeats { keeps_once, once_each }
import ./subject { Subject }
import ./term { Term }

part terms
part proofs/daybook

pub type Refusal =
  | unknown_topic
  | unknown_child
  | topic_was_taught
  | name_is_taken
  | came_after_leaving
  | topic_was_listed

// An older daybook's first term has this id, even if it was saved before terms had any. Every other
// term's is drawn at random.
const first_term = TermId(0)

// A term that another has followed, with the children who were in it.
pub data EarlierTerm { term: Term, enrolled: Map<ChildId, Enrollment> }

EarlierTerm is Json

// No lesson, list or term names a topic or a child that has gone.
pub type Daybook {
  // The newest term. Every child is in it, and `children` has their details for it.
  pub readonly term: Term,
  pub readonly term_id: TermId = first_term,
  pub readonly earlier: Map<TermId, EarlierTerm> = Map(),
  pub teacher: Text = "",
  pub is_sample: Bool = false,
  pub readonly curriculum: Curriculum = Curriculum(),
  pub readonly children: Map<ChildId, Child> = Map(),
  pub readonly lessons: Map<LessonId, Lesson> = Map(),
}
  claim every _, lesson in @lessons { @curriculum.topics.has(lesson.topic) }
  claim every _, lesson in @lessons { lesson.marks.all((child, _) => @children.has(child)) }
  // Nobody is marked at a lesson after their last day.
  // allow(slow-guard): The inner loop is over one lesson's marks, so each is visited once.
  claim every _, lesson in @lessons {
    every id, _ in lesson.marks {
      not (@children.has(id) and @children[id].had_left_before(lesson.date))
    }
  }
  // allow(slow-guard): The inner loop is over one child's lists, so each entry is visited once.
  claim every _, child in @children { names_only(child, @curriculum.topics) }
  // allow(slow-guard): The inner loops are over one term's lists, so each entry is visited once.
  claim every _, past in @earlier {
    every id, enrollment in past.enrolled {
      @children.has(id) and are_topics(enrollment.list, @curriculum.topics)
    }
  }
  // Terms never overlap.
  claim every id, past in @earlier { id != @term_id and past.term.is_before(@term) }
  // allow(slow-guard): There are only a few terms to a year.
  claim every i, a in @earlier {
    every j, b in @earlier {
      i == j or a.term.is_before(b.term) or b.term.is_before(a.term)
    }
  }
  // No change removes a term, so a daybook can always be known by its terms.
  claim every method {
    every id: TermId {
      if id == old @term_id or (old @earlier).has(id) { id == @term_id or @earlier.has(id) }
    }
  }
  // No change makes a repeat. But a backup or a saved daybook that has one has to be readable, so
  // these aren't claimed of every daybook.
  claim every method {
    if children_differ(old @children) { children_differ(@children) }
  }
  claim every method {
    if topics_differ((old @curriculum).topics) { topics_differ(@curriculum.topics) }
  }
  claim every method {
    if lists_topics_once(old @children) { lists_topics_once(@children) }
  }
  claim every method {
    if listed_topics_once(old @earlier) and lists_topics_once(old @children) {
      listed_topics_once(@earlier)
    }
  }

pub Daybook is Json

// No two children or topics share a name, and no list has a topic twice.
pub spec fn has_no_repeats(book: Daybook) -> Bool {
  children_differ(book.children)
    and topics_differ(book.curriculum.topics)
    and lists_topics_once(book.children)
    and listed_topics_once(book.earlier)
}

pub spec fn children_differ(children: Map<ChildId, Child>) -> Bool {
  every i, a in children {
    every j, b in children { i == j or not names.is_same(a.name, b.name) }
  }
}

pub spec fn topics_differ(topics: Map<TopicId, Topic>) -> Bool {
  every i, a in topics {
    every j, b in topics { i == j or not names.is_same(a.name, b.name) }
  }
}

pub spec fn lists_topics_once(children: Map<ChildId, Child>) -> Bool {
  every _, child in children { child.list.all_distinct(topic => topic) }
}

spec fn listed_topics_once(earlier: Map<TermId, EarlierTerm>) -> Bool {
  every _, past in earlier {
    every _, enrollment in past.enrolled { enrollment.list.all_distinct(topic => topic) }
  }
}

fn are_topics(list: [TopicId], topics: Map<TopicId, Topic>) -> Bool {
  list.all(topic => topics.has(topic))
}

fn names_only(child: Child, topics: Map<TopicId, Topic>) -> Bool {
  child.list.all(topic => topics.has(topic)) and child.knew.all(topic => topics.has(topic))
}

pub fn Daybook.new(term_id: TermId, term: Term) -> Daybook {
  claim has_no_repeats(result)

  Daybook { term, term_id }
}

// A new daybook that starts with this one's topics.
pub fn Daybook.with_only_topics(self, term_id: TermId, term: Term) -> Daybook {
  claim identical(result.curriculum, @curriculum) and result.term == term
  claim result.children.is_empty() and result.lessons.is_empty() and result.earlier.is_empty()
  claim if has_no_repeats(self) { has_no_repeats(result) }

  Daybook { term, term_id, earlier: Map(), curriculum: copy @curriculum }
}

// Whether these are one daybook, at any two times. Older ones all share their first term's id, so
// of those only a sample can be told from the rest.
pub fn Daybook.is_same_as(self, other: Daybook) -> Bool {
  @is_sample == other.is_sample
    and ([@term_id] + @earlier.keys()).any(id => other.find_term(id) is not none)
}

// A topic is grasped once the teacher says so, at any one lesson or before the daybook began.
pub fn Daybook.has_grasped(self, child: ChildId, topic: TopicId) -> Bool {
  spec was_known = @children.has(child) and @children[child].knew.has(topic)
  spec was_marked = any _, lesson in @lessons {
    lesson.topic == topic and lesson.marks.get(child) == some(:understood)
  }

  claim result == (was_known or was_marked)

  @knew(child, topic)
    or @lessons.any((_, lesson) => lesson.topic == topic and lesson.was_understood_by(child))
}

// Lessons have no time of day, so one on the day itself doesn't count.
pub fn Daybook.had_grasped_before(self, child: ChildId, topic: TopicId, day: Date) -> Bool {
  @knew(child, topic)
    or @lessons.any((_, it) => it.topic == topic and it.date < day and it.was_understood_by(child))
}

pub fn Daybook.knew(self, child: ChildId, topic: TopicId) -> Bool {
  claim result == (@children.has(child) and @children[child].knew.has(topic))

  @children.get(child) is some(found) and found.knew.has(topic)
}

pub fn Daybook.had_left_before(self, child: ChildId, day: Date) -> Bool {
  claim result == (@children.get(child)?.left is some(last) and last < day)

  @children.get(child) is some(found) and found.had_left_before(day)
}

// The children who haven't left before that day, even if they have yet to join.
pub fn Daybook.remaining_on(self, day: Date) -> List<ChildId> {
  claim every id: ChildId {
    result.has(id) == (@children.has(id) and not @had_left_before(id, day))
  }

  claim result.all_distinct(id => id)

  @children.keys().filter(id => not @had_left_before(id, day))
}

// The day of the last lesson that the child came to.
pub fn Daybook.last_came(self, child: ChildId) -> Date? {
  claim if result is some(day) {
    any _, lesson in @lessons { lesson.marks.has(child) and lesson.date == day }
  }

  claim every _, lesson in @lessons {
    if lesson.marks.has(child) { result is some(day) and lesson.date <= day }
  }

  var last: Date? = none
  for _, lesson in @lessons {
    if lesson.was_attended_by(child) and (last else lesson.date) <= lesson.date {
      last = lesson.date
    }
  }

  last
}

pub fn Daybook.list_of(self, child: ChildId) -> List<TopicId> {
  claim if @children.has(child) { result == @children[child].list } else { result.is_empty() }

  @children.get(child)?.list else []
}

pub fn Daybook.has_other_child_named(self, id: ChildId, name: Str) -> Bool {
  @children.any((other, child) => other != id and names.is_same(child.name, name))
}

pub fn Daybook.has_other_topic_named(self, id: TopicId, name: Str) -> Bool {
  @curriculum.topics.any((other, topic) => other != id and names.is_same(topic.name, name))
}

pub fn Daybook.lessons_on(self, topic: TopicId) -> List<Lesson> {
  claim every found in result {
    any _, lesson in @lessons { lesson.topic == topic and identical(lesson, found) }
  }

  claim every _, lesson in @lessons {
    if lesson.topic == topic {
      any found in result { identical(lesson, found) }
    }
  }

  var found = List<Lesson>()
  for _, lesson in @lessons {
    if lesson.topic == topic { found.push(lesson) }
  }

  found
}

// The daybook as it stood at the end of a day.
pub fn Daybook.until(self, day: Date) -> Daybook {
  claim is_as_of(result, self, day)
  claim every child: ChildId {
    every topic: TopicId {
      if result.has_grasped(child, topic) { @has_grasped(child, topic) }
    }
  }

  var earlier = copy self
  earlier.lessons.retain((_, lesson) => lesson.date <= day)
  earlier
}

// Whether `earlier` has every lesson up to that day and none after it, and the rest of the daybook.
pub spec fn is_as_of(earlier: Daybook, book: Daybook, day: Date) -> Bool {
  (every id, lesson in earlier.lessons {
    lesson.date <= day and book.lessons.has(id) and identical(book.lessons[id], lesson)
  })
    and (every id, lesson in book.lessons {
      lesson.date > day or (earlier.lessons.has(id) and identical(earlier.lessons[id], lesson))
    })
    and identical(earlier.children, book.children)
    and identical(earlier.curriculum, book.curriculum)
    and identical(earlier.term, book.term)
}

// Whether a change has left the child with the same topics grasped.
pub spec fn keeps_grasp(before: Daybook, after: Daybook, child: ChildId) -> Bool {
  every topic: TopicId {
    after.has_grasped(child, topic) == before.has_grasped(child, topic)
  }
}

// Whether a change has left the child with the same minutes in every subject.
pub spec fn keeps_minutes(before: Daybook, after: Daybook, child: ChildId) -> Bool {
  every subject: Subject {
    hours.earned_in(after, child, subject) == hours.earned_in(before, child, subject)
  }
}

// Whether a change has left alone what the child has grasped and missed, and all that a suggestion
// goes by: what they need, and what they're ready for.
pub spec fn keeps_progress(before: Daybook, after: Daybook, child: ChildId) -> Bool {
  keeps_grasp(before, after, child)
    and (every topic: TopicId {
      progress.standing(after, child, topic) == progress.standing(before, child, topic)
        and progress.is_needed(after, child, topic) == progress.is_needed(before, child, topic)
        and progress.may_suggest(after, child, topic) == progress.may_suggest(before, child, topic)
    })
}

// Logs a lesson, or corrects the one that has this id.
pub fn Daybook.set_lesson(edit self, id: LessonId, lesson: Lesson) {
  claim succeeds
    == (@curriculum.topics.has(lesson.topic)
      and (every child, _ in lesson.marks {
        @children.has(child) and not @had_left_before(child, lesson.date)
      }))

  claim if fails { identical(self, old self) } else { @lessons.get(id) == lesson }
  claim every other: LessonId {
    other == id or @lessons.get(other) == (old @lessons).get(other)
  }

  claim identical(self, Daybook { ..old self, lessons: @lessons })

  // A later lesson changes no term's letters.
  claim every term: TermId {
    if is_later(old self, id, term) and is_later(self, id, term) {
      keeps_record(old self, self, term)
    }
  }

  // Nobody gains a topic by attending, but only by being marked as having understood it.
  claim every child: ChildId {
    every topic: TopicId {
      if @has_grasped(child, topic) and not (old self).has_grasped(child, topic) {
        topic == lesson.topic and lesson.marks.get(child) == some(:understood)
      }
    }
  }

  // Giving a child's minutes changes nobody else's hours, and nobody's progress.
  claim if succeeds and (old @lessons).get(id) is some(was) and differ_only_in_stays(was, lesson) {
    every child: ChildId {
      keeps_progress(old self, self, child)
        and (lesson.stays.get(child) != was.stays.get(child)
          or keeps_minutes(old self, self, child))
    }
  }

  if not @curriculum.topics.has(lesson.topic) { fail Refusal.unknown_topic }
  if not lesson.marks.all((child, _) => @children.has(child)) { fail Refusal.unknown_child }
  if lesson.marks.any((child, _) => @had_left_before(child, lesson.date)) {
    fail Refusal.came_after_leaving
  }

  @lessons[id] = lesson
  proof if (old @lessons).get(id) is some(was) and differ_only_in_stays(was, lesson) {
    stays_change_nothing_else(old self, self, id)
  }
}

spec fn differ_only_in_stays(a: Lesson, b: Lesson) -> Bool {
  a.without_roll() == b.without_roll() and a.marks == b.marks
}

pub fn Daybook.remove_lesson(edit self, id: LessonId) {
  claim not @lessons.has(id) and identical(self, Daybook { ..old self, lessons: @lessons })
  claim every other: LessonId {
    other == id or @lessons.get(other) == (old @lessons).get(other)
  }

  claim every term: TermId {
    if is_later(old self, id, term) { keeps_record(old self, self, term) }
  }

  // Whoever wasn't at the lesson loses nothing.
  claim every child: ChildId {
    if not was_at(old self, id, child) {
      keeps_grasp(old self, self, child) and keeps_minutes(old self, self, child)
    }
  }

  @lessons.retain((other, _) => other != id)
}

spec fn was_at(book: Daybook, id: LessonId, child: ChildId) -> Bool {
  book.lessons.get(id) is some(lesson) and lesson.marks.has(child)
}

// A topic that's on the child's list twice is kept once.
pub fn Daybook.set_child(edit self, id: ChildId, child: Child) {
  claim succeeds
    == (names_only(child, @curriculum.topics)
      and not (old self).has_other_child_named(id, child.name)
      and (every _, lesson in @lessons {
        not (lesson.marks.has(id) and child.had_left_before(lesson.date))
      }))

  claim if fails {
    identical(self, old self)
  } else {
    @children.get(id) == Child { ..child, list: @list_of(id) }
  }

  claim if succeeds {
    every topic: TopicId { @list_of(id).has(topic) == child.list.has(topic) }
  }

  claim identical(self, Daybook { ..old self, children: @children })
  claim every other: ChildId {
    other == id or @children.get(other) == (old @children).get(other)
  }

  // A new child changes no earlier letter, and nor does a school, age, target, list or remark.
  claim if not ((old @children).get(id) is some(was)
      and was.enrolled_as(child.enrollment()) != child) {
    every term, _ in @earlier { keeps_record(old self, self, term) }
  }

  // Nobody's minutes change, and nobody else's grasp.
  claim every other: ChildId { keeps_minutes(old self, self, other) }
  claim every other: ChildId { other == id or keeps_grasp(old self, self, other) }

  if not names_only(child, @curriculum.topics) { fail Refusal.unknown_topic }
  if @has_other_child_named(id, child.name) { fail Refusal.name_is_taken }
  if @last_came(id) is some(day) and child.had_left_before(day) { fail Refusal.came_after_leaving }
  @children[id] = Child { ..child, list: once_each(child.list) }
}

// Saves a child whose school, age, target, list and remark are those of the given term. Their other
// details are the same in every term.
pub fn Daybook.set_child_in(edit self, term: TermId, id: ChildId, child: Child) {
  claim if fails { identical(self, old self) }
  claim if succeeds {
    @enrollment(term, id) is some(saved)
      and saved == Enrollment { ..child.enrollment(), list: saved.list }
  }

  if term == @term_id { return @set_child(id, child) }
  if @enrollment(term, id) is none { fail Refusal.unknown_child }
  if not are_topics(child.list, @curriculum.topics) { fail Refusal.unknown_topic }

  // A Child that's saved has the newest term's enrollment, which this one mustn't replace.
  @set_child(id, child.enrolled_as(@children[id].enrollment()))
  @set_enrollment(term, id, child.enrollment())
}

// Puts a topic on these children's lists for one term, and takes it off everyone else's.
pub fn Daybook.list_for(edit self, term: TermId, topic: TopicId, chosen: Set<ChildId>) {
  claim succeeds == (@curriculum.topics.has(topic) and (old self).find_term(term) is not none)
  claim if term == @term_id {
    identical(self, Daybook { ..old self, children: @children })
  } else {
    identical(self, Daybook { ..old self, earlier: @earlier })
  }

  claim every id: ChildId { @children.has(id) == (old @children).has(id) }
  claim if succeeds and term == @term_id {
    every id, child in @children {
      is_relisted((old @children)[id], child, topic, chosen.has(id))
    }
  }

  claim if succeeds and term != @term_id {
    every id, was in (old @earlier)[term].enrolled {
      @enrollment(term, id) is some(now) and now.is_relisted_from(was, topic, chosen.has(id))
    }
  }

  claim every other, _ in @earlier { other == term or keeps_record(old self, self, other) }

  if not @curriculum.topics.has(topic) { fail Refusal.unknown_topic }
  if @find_term(term) is none { fail TermRefusal.unknown_term }
  if term == @term_id {
    relist(edit @children, topic, chosen)
  } else {
    relist_enrolled(edit @earlier[term].enrolled, topic, chosen)
  }
}

fn relist(edit children: Map<ChildId, Child>, topic: TopicId, chosen: Set<ChildId>) {
  claim every id: ChildId { children.has(id) == (old children).has(id) }
  claim every id, child in children {
    is_relisted((old children)[id], child, topic, chosen.has(id))
  }

  for id, edit child in children { child = child.with_listed(topic, chosen.has(id)) }
}

fn relist_enrolled(edit enrolled: Map<ChildId, Enrollment>, topic: TopicId, chosen: Set<ChildId>) {
  claim every id: ChildId { enrolled.has(id) == (old enrolled).has(id) }
  claim every id, enrollment in enrolled {
    enrollment.is_relisted_from((old enrolled)[id], topic, chosen.has(id))
  }

  for id, edit enrollment in enrolled { enrollment = enrollment.with_listed(topic, chosen.has(id)) }
}

// The child goes from every term. Their lessons stay, since others may have come to them.
pub fn Daybook.remove_child(edit self, id: ChildId) {
  claim not @children.has(id)
  claim identical(self, Daybook {
    ..old self,
    children: @children,
    lessons: @lessons,
    earlier: @earlier,
  })

  claim lacks_only(old @earlier, @earlier, id)
  claim every other: ChildId {
    other == id or @children.get(other) == (old @children).get(other)
  }

  claim differ_only_in(old @lessons, @lessons, id)

  // The others lose nothing.
  claim every other: ChildId { other == id or keeps_grasp(old self, self, other) }
  claim every other: ChildId { other == id or keeps_minutes(old self, self, other) }

  unmark(edit @lessons, id)
  unenroll(edit @earlier, id)
  @children.retain((child, _) => child != id)
  proof others_lose_nothing(old self, self, id)
}

fn unmark(edit lessons: Map<LessonId, Lesson>, gone: ChildId) {
  claim differ_only_in(old lessons, lessons, gone)
  claim every id, lesson in lessons {
    (old lessons).has(id)
      and lesson.date == (old lessons)[id].date
      and lesson.topic == (old lessons)[id].topic
      and (every child, _ in lesson.marks { child != gone and (old lessons)[id].marks.has(child) })
  }

  for _, edit lesson in lessons {
    lesson.stays.retain((child, _) => child != gone)
    lesson.marks.retain((child, _) => child != gone)
  }
}

// Whether these are the same lessons in the same order, but for one child's marks and minutes.
spec fn differ_only_in(
  before: Map<LessonId, Lesson>,
  after: Map<LessonId, Lesson>,
  child: ChildId,
) -> Bool {
  after.keys() == before.keys()
    and (every id, lesson in before {
      after.has(id)
        and identical(after[id].without_roll(), lesson.without_roll())
        and (every other: ChildId {
          other == child
            or (after[id].marks.get(other) == lesson.marks.get(other)
              and after[id].stays.get(other) == lesson.stays.get(other))
        })
    })
}

pub fn Daybook.set_topic(edit self, id: TopicId, topic: Topic) {
  claim if fails { identical(self, old self) } else { @curriculum.topics.get(id) == topic }
  claim identical(self, Daybook { ..old self, curriculum: @curriculum })
  claim every other: TopicId {
    other == id or @curriculum.topics.get(other) == (old @curriculum).topics.get(other)
  }

  if @has_other_topic_named(id, topic.name) { fail Refusal.name_is_taken }
  @curriculum.set(id, topic)
}

// Mends what a file may have that needs no word from the teacher: repeated topics, and high levels.
pub fn Daybook.tidy(edit self) {
  claim is_tidy_copy(old self, self)

  @curriculum.drop_repeats()
  @curriculum.lower_levels()
  for _, edit child in @children {
    child = Child { ..child, list: once_each(child.list), knew: once_each(child.knew) }
  }

  tidy_lists(edit @earlier)
}

// Whether `after` has all that `before` has, with each topic once wherever topics are listed.
pub spec fn is_tidy_copy(before: Daybook, after: Daybook) -> Bool {
  after.term == before.term
    and after.term_id == before.term_id
    and are_tidy_copies(before.earlier, after.earlier)
    and after.teacher == before.teacher
    and after.is_sample == before.is_sample
    and after.lessons.keys() == before.lessons.keys()
    and after.lessons == before.lessons
    and after.children.keys() == before.children.keys()
    and (every id, child in before.children {
      after.children.get(id) is some(kept)
        and kept == Child { ..child, list: kept.list, knew: kept.knew }
        and keeps_once(child.list, kept.list)
        and keeps_once(child.knew, kept.knew)
    })
    and after.curriculum.topics.keys() == before.curriculum.topics.keys()
    and (every id, topic in before.curriculum.topics {
      after.curriculum.topics.get(id) is some(kept)
        and kept == Topic { ..topic, builds_on: kept.builds_on }
        and keeps_once(topic.builds_on, kept.builds_on)
    })
}

// A topic that has been taught has to stay, or the children would lose the minutes spent on it.
// So does one on an earlier term's list, or that term's letter would change.
pub fn Daybook.remove_topic(edit self, id: TopicId) {
  claim identical(@lessons, old @lessons)
  claim if fails { identical(self, old self) } else { not @curriculum.topics.has(id) }
  claim fails
    == ((old @lessons).any((_, lesson) => lesson.topic == id)
      or (old @curriculum).topics.any((_, topic) => topic.builds_on.has(id))
      or (any _, past in @earlier {
        any _, enrollment in past.enrolled { enrollment.list.has(id) }
      }))

  claim identical(self, Daybook { ..old self, curriculum: @curriculum, children: @children })
  claim every other: TopicId {
    other == id or @curriculum.topics.get(other) == (old @curriculum).topics.get(other)
  }

  claim every child, before in old @children {
    @children.get(child) is some(after)
      and identical(after, Child { ..before, list: after.list, knew: after.knew })
  }

  // Every other topic stays on its lists, and stays grasped.
  claim every child: ChildId {
    every other: TopicId {
      other == id
        or (@list_of(child).has(other) == (old self).list_of(child).has(other)
          and @has_grasped(child, other) == (old self).has_grasped(child, other))
    }
  }

  claim every child: ChildId { keeps_minutes(old self, self, child) }

  if @earlier.any((_, past) => past.enrolled.any((_, it) => it.list.has(id))) {
    fail Refusal.topic_was_listed
  }

  if @lessons.any((_, lesson) => lesson.topic == id) { fail Refusal.topic_was_taught }
  @curriculum.remove(id)
  drop_from_lists(edit @children, id)

  // These steady the proof of the daybook's own claims.
  prove every _, child in @children {
    every topic in child.list { topic != id and (old @curriculum).topics.has(topic) }
  }

  prove every _, child in @children {
    every topic in child.knew { topic != id and (old @curriculum).topics.has(topic) }
  }

  prove every _, past in @earlier {
    every child, enrollment in past.enrolled {
      (old @children).has(child)
        and not enrollment.list.has(id)
        and are_topics(enrollment.list, (old @curriculum).topics)
    }
  }

  prove every _, past in @earlier {
    every _, enrollment in past.enrolled {
      every topic in enrollment.list { topic != id and @curriculum.topics.has(topic) }
    }
  }

  prove every child: ChildId {
    every other: TopicId {
      other == id
        or (@list_of(child).has(other) == (old self).list_of(child).has(other)
          and @knew(child, other) == (old self).knew(child, other))
    }
  }

  prove every child: ChildId { keeps_minutes(old self, self, child) } by {
    hours.like_lessons_earn_alike(old self, self, child)
  }
}

fn drop_from_lists(edit children: Map<ChildId, Child>, gone: TopicId) {
  claim every id: ChildId { children.has(id) == (old children).has(id) }
  claim every id, child in children { identical(child, (old children)[id].without(gone)) }
  claim if children_differ(old children) { children_differ(children) }
  claim if lists_topics_once(old children) { lists_topics_once(children) }

  for _, edit child in children { child = child.without(gone) }
}
