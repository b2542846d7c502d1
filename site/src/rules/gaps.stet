// The gaps that children have been left with, and who could close one together.
import time { Date }
import ./daybook { Daybook }
import ./ids { ChildId, TopicId }
import ./progress { is_needed, may_suggest }

// The children who share a gap. Those who are `waiting` have to grasp an earlier topic first.
pub data CatchUp { key topic: TopicId, ready: List<ChildId>, waiting: List<ChildId> }

// A gap is a topic that the child still needs although it's been taught, with or without the child.
spec fn is_gap(book: Daybook, child: ChildId, topic: TopicId) -> Bool {
  is_needed(book, child, topic) and progress.standing(book, child, topic) is :missed | :unsure
}

pub fn gaps_of(book: Daybook, child: ChildId) -> List<TopicId> {
  claim every topic: TopicId { result.has(topic) == is_gap(book, child, topic) }
  claim result.all_distinct(topic => topic)

  needed = progress.needs(book, child)
  topics = book.curriculum.in_teaching_order()
  topics.filter(topic => {
    needed.has(topic) and progress.standing(book, child, topic) is :missed | :unsure
  })
}

// The gaps of a child who has left are no longer the teacher's to close.
spec fn is_open_gap(book: Daybook, today: Date, child: ChildId, topic: TopicId) -> Bool {
  book.children.has(child) and not book.had_left_before(child, today) and is_gap(book, child, topic)
}

// A group for each topic that's a gap for someone, with the most children who are ready first.
pub fn catch_ups(book: Daybook, today: Date) -> List<CatchUp> {
  claim every group in result {
    every child in group.ready { may_suggest(book, child, group.topic) }
  }

  claim every group in result { is_whole(book, today, group) }
  claim result.all_distinct(group => group.topic)
  claim every group in result { group.ready.size <= result[0].ready.size }

  // No gap goes unmentioned.
  claim every child, _ in book.children {
    every topic: TopicId {
      if is_open_gap(book, today, child, topic) {
        any group in result { group.topic == topic }
      }
    }
  }

  gaps = gaps_by_child(book, today)
  topics = book.curriculum.in_teaching_order()
  var groups = List<CatchUp>()
  for at, topic in topics {
    invariant every group in groups {
      is_whole(book, today, group) and topics[..at].has(group.topic)
    }

    invariant groups.all_distinct(group => group.topic)
    invariant every child, _ in book.children {
      every done in topics[..at] {
        if is_open_gap(book, today, child, done) {
          any group in groups { group.topic == done }
        }
      }
    }

    behind = gaps.keys().filter(child => gaps[child].has(topic))
    prove are_behind(book, today, topic, behind)
    if not behind.is_empty() { groups.push(split_by_readiness(book, today, topic, behind)) }
  }

  groups.sorted_by(group => (-group.ready.size, -group.waiting.size))
}

fn gaps_by_child(book: Daybook, today: Date) -> Map<ChildId, List<TopicId>> {
  claim every child: ChildId {
    result.has(child) == (book.children.has(child) and not book.had_left_before(child, today))
  }

  claim every child, gaps in result {
    every topic: TopicId { gaps.has(topic) == is_gap(book, child, topic) }
  }

  Map.of(book.remaining_on(today), child => (child, gaps_of(book, child)))
}

spec fn are_behind(book: Daybook, today: Date, topic: TopicId, children: [ChildId]) -> Bool {
  children.all_distinct(child => child)
    and (every child: ChildId {
      children.has(child) == is_open_gap(book, today, child, topic)
    })
}

// Whether the group has just those who have its gap, once each, and on the right side.
spec fn is_whole(book: Daybook, today: Date, group: CatchUp) -> Bool {
  group.ready.all_distinct(child => child)
    and group.waiting.all_distinct(child => child)
    and group.ready.size + group.waiting.size > 0
    and (every child: ChildId {
      has_gap = is_open_gap(book, today, child, group.topic)
      is_ready = may_suggest(book, child, group.topic)
      group.ready.has(child) == (has_gap and is_ready)
        and group.waiting.has(child) == (has_gap and not is_ready)
    })
}

fn split_by_readiness(book: Daybook, today: Date, topic: TopicId, children: [ChildId]) -> CatchUp {
  proved require are_behind(book, today, topic, children) and not children.is_empty()
  claim result.topic == topic and is_whole(book, today, result)

  ready = children.filter(child => progress.is_ready(book, child, topic))
  CatchUp { topic, ready, waiting: children.filter(child => not ready.has(child)) }
}
