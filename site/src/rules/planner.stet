// Which lesson to teach next, and to whom.
import time { Date }
import ./daybook { Daybook }
import ./ids { ChildId, TopicId }
import ./progress { is_needed, may_suggest }

part proofs/planner

pub data Suggestion { topic: TopicId, children: List<ChildId> }

// A child is away on a day if they're rehearsing then, haven't joined the troupe yet, or have left.
pub fn away_on(book: Daybook, rehearsals: [(Date, ChildId)], day: Date) -> List<ChildId> {
  claim every id, child in book.children {
    result.has(id)
      == (rehearsals.has((day, id))
        or (child.joined is some(joined) and day < joined)
        or (child.left is some(left) and left < day))
  }

  book.children.keys().filter(id => {
    child = book.children[id]
    rehearsals.has((day, id)) or not child.had_joined_by(day) or child.had_left_before(day)
  })
}

// A child who has left is never suggested for a later day, on the bill or beside it.
pub proof fn nobody_is_suggested_after_leaving(
  book: Daybook,
  rehearsals: [(Date, ChildId)],
  day: Date,
) {
  spec away = away_on(book, rehearsals, day)
  claim every lesson in suggestions(book, away) {
    every child in lesson.children { not book.had_left_before(child, day) }
  }

  claim every lesson in running_order(book, away) {
    every child in lesson.children { not book.had_left_before(child, day) }
  }
}

// A lesson helps a child who is free, needs its topic and is ready for it.
spec fn helps(book: Daybook, away: [ChildId], child: ChildId, topic: TopicId) -> Bool {
  not away.has(child) and is_needed(book, child, topic) and may_suggest(book, child, topic)
}

// The topics that the child needs and is ready for.
pub fn next_topics(book: Daybook, child: ChildId) -> List<TopicId> {
  claim every topic: TopicId { result.has(topic) == helps(book, [], child, topic) }

  // A child is suggested for a topic only after grasping what it builds on.
  claim every topic in result { may_suggest(book, child, topic) }

  // However the list was written, a child who hasn't finished it is never left with nothing to do.
  claim if has_work_left(book, child) { not result.is_empty() }

  needed = progress.needs(book, child)
  proof work_left_has_a_start(book, child)
  topics = book.curriculum.in_teaching_order()
  topics.filter(topic => needed.has(topic) and progress.is_ready(book, child, topic))
}

// The children who haven't left, need the topic and are ready for it.
pub fn ready_for(book: Daybook, topic: TopicId, today: Date) -> List<ChildId> {
  claim every child: ChildId {
    result.has(child)
      == (book.children.has(child)
        and not book.had_left_before(child, today)
        and helps(book, [], child, topic))
  }

  book.remaining_on(today).filter(child => next_topics(book, child).has(topic))
}

spec fn has_work_left(book: Daybook, child: ChildId) -> Bool {
  any topic in book.list_of(child) { not book.has_grasped(child, topic) }
}

// Every lesson that would help a child who isn't away, with the one that helps the most first.
pub fn suggestions(book: Daybook, away: [ChildId]) -> List<Suggestion> {
  claim every lesson in result { is_sound(book, away, lesson) }
  claim leaves_nobody_out(book, away, result)
  claim every lesson in result { lesson.children.size <= result[0].children.size }
  claim every lesson in result { is_whole(book, away, lesson) }
  claim has_every_topic(book, away, result)
  claim result.all_distinct(lesson => lesson.topic)
  claim if result.first() is some(best) { is_best(book, away, best) }
  claim if result.is_empty() {
    every child, _ in book.children { away.has(child) or not has_work_left(book, child) }
  }

  lessons = group_by_topic(book, away)
  ranked = lessons.sorted_by(lesson => (-lesson.children.size, tie_breaker(book, lesson)))
  prove if ranked.first() is some(best) { is_best(book, away, best) } by {
    the_largest_is_best(book, away, ranked)
  }

  prove every child, _ in book.children {
    if has_work_left(book, child) { has_a_start(book, child) }
  } by {
    work_left_has_a_start(book, child)
  }

  proof whole_lessons_leave_nobody_out(book, away, ranked)
  ranked
}

// Whether the suggestion has all the children whom its topic helps, once each, and nobody else.
spec fn is_whole(book: Daybook, away: [ChildId], lesson: Suggestion) -> Bool {
  not lesson.children.is_empty()
    and lesson.children.all_distinct(child => child)
    and (every child: ChildId {
      lesson.children.has(child)
        == (book.children.has(child) and helps(book, away, child, lesson.topic))
    })
}

spec fn has_every_topic(book: Daybook, away: [ChildId], lessons: [Suggestion]) -> Bool {
  every child, _ in book.children {
    every topic: TopicId {
      if helps(book, away, child, topic) {
        any lesson in lessons { lesson.topic == topic }
      }
    }
  }
}

// Whether no topic at all would help more children than this suggestion has.
spec fn is_best(book: Daybook, away: [ChildId], lesson: Suggestion) -> Bool {
  every topic: TopicId {
    book.children.keys().count(child => helps(book, away, child, topic)) <= lesson.children.size
  }
}

spec fn is_sound(book: Daybook, away: [ChildId], lesson: Suggestion) -> Bool {
  every child in lesson.children {
    may_suggest(book, child, lesson.topic) and not away.has(child)
  }
}

spec fn leaves_nobody_out(book: Daybook, away: [ChildId], lessons: [Suggestion]) -> Bool {
  every id, child in book.children {
    every topic in child.list {
      if may_suggest(book, id, topic) and not away.has(id) {
        any lesson in lessons { lesson.topic == topic and lesson.children.has(id) }
      }
    }
  }
}

fn group_by_topic(book: Daybook, away: [ChildId]) -> List<Suggestion> {
  claim every lesson in result { is_whole(book, away, lesson) }
  claim has_every_topic(book, away, result)
  claim result.all_distinct(lesson => lesson.topic)

  next = next_topics_by_child(book, away)
  topics = book.curriculum.in_teaching_order()
  var lessons = List<Suggestion>()
  for at, topic in topics {
    invariant every _, ready in next {
      every done in topics[..at] {
        if ready.has(done) {
          any it in lessons { it.topic == done }
        }
      }
    }

    invariant every it in lessons { is_whole(book, away, it) and topics[..at].has(it.topic) }
    invariant lessons.all_distinct(it => it.topic)

    lesson = group_for(topic, next)
    if not lesson.children.is_empty() { lessons.push(lesson) }
  }

  lessons
}

fn group_for(topic: TopicId, next: Map<ChildId, List<TopicId>>) -> Suggestion {
  claim result.topic == topic and result.children.all_distinct(child => child)
  claim every child in result.children { next.has(child) and next[child].has(topic) }
  claim every child, topics in next {
    if topics.has(topic) { result.children.has(child) }
  }

  Suggestion { topic, children: next.keys().filter(child => next[child].has(topic)) }
}

fn next_topics_by_child(book: Daybook, away: [ChildId]) -> Map<ChildId, List<TopicId>> {
  claim every child: ChildId {
    result.has(child) == (book.children.has(child) and not away.has(child))
  }

  claim every child, topics in result {
    every topic: TopicId { topics.has(topic) == helps(book, away, child, topic) }
  }

  var next = Map<ChildId, List<TopicId>>()
  for child, _ in book.children {
    if not away.has(child) { next[child] = next_topics(book, child) }
  }

  next
}

// Of two lessons that help as many children, the better one mends more gaps, and after that, leads
// on to more topics.
fn tie_breaker(book: Daybook, lesson: Suggestion) -> (Int, Int) {
  gaps = lesson.children.count(child => progress.standing(book, child, lesson.topic) != :untaught)
  (-gaps, -book.curriculum.built_on(lesson.topic).size)
}

// The best lesson, then the best one for the children whom that leaves out, and so on.
pub fn running_order(book: Daybook, away: [ChildId]) -> List<Suggestion> {
  claim every lesson in result { is_sound(book, away, lesson) }
  claim terminates
  claim result.first() == suggestions(book, away).first()
  claim every at, lesson in result { is_next(book, away, result[..at], lesson) }

  // Nobody is in two lessons, and no free child with something left on their list is in none.
  claim every at, lesson in result {
    every earlier in result[..at] {
      every child in lesson.children { not earlier.children.has(child) }
    }
  }

  claim every child, _ in book.children {
    if has_work_left(book, child) and not away.has(child) {
      any lesson in result { lesson.children.has(child) }
    }
  }

  var order = List<Suggestion>(), busy: List<ChildId> = copy away
  while suggestions(book, busy).first() is some(best) {
    decreases count_free(book.children.keys(), busy)
    invariant if order.is_empty() {
      busy == away
    } else {
      order.first() == suggestions(book, away).first()
    }

    invariant identical(busy, away + order.flat_map(lesson => lesson.children))
    invariant every at, lesson in order { is_next(book, away, order[..at], lesson) }

    proof fewer_are_free(book.children.keys(), busy, best.children)
    busy.extend(best.children)
    order.push(best)
  }

  order
}

// Whether the lesson is the best one for those who are free and in none of the earlier ones.
spec fn is_next(book: Daybook, away: [ChildId], earlier: [Suggestion], lesson: Suggestion) -> Bool {
  busy = away + earlier.flat_map(it => it.children)
  is_whole(book, busy, lesson) and is_best(book, busy, lesson)
}
