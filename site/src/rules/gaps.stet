// The gaps that children have been left with, and who could close one together.
import ./daybook { Daybook }
import ./ids { ChildId, TopicId }
import ./progress { may_suggest }

// The children who share a gap. Those who are `waiting` have to grasp an earlier topic first.
pub data CatchUp { key topic: TopicId, ready: List<ChildId>, waiting: List<ChildId> }

// The topics that the child still needs although they've been taught, with or without the child.
pub fn gaps_of(book: Daybook, child: ChildId) -> List<TopicId> {
  claim every topic in result { not book.has_grasped(child, topic) }
  claim every topic in book.list_of(child) {
    if progress.standing(book, child, topic) is :missed | :unsure { result.has(topic) }
  }

  needed = progress.needs(book, child)
  topics = book.curriculum.in_teaching_order()
  prove every topic in book.list_of(child) { topics.has(topic) }
  topics.filter(topic => {
    needed.has(topic) and progress.standing(book, child, topic) is :missed | :unsure
  })
}

// A group for each topic that's a gap for someone, with the most children who are ready first.
pub fn catch_ups(book: Daybook) -> List<CatchUp> {
  claim every group in result {
    every child in group.ready { may_suggest(book, child, group.topic) }
  }

  gaps = Map.of(book.children.keys(), child => (child, gaps_of(book, child)))
  var groups = List<CatchUp>()
  for topic in book.curriculum.in_teaching_order() {
    behind = gaps.keys().filter(child => gaps[child].has(topic))
    if not behind.is_empty() { groups.push(split_by_readiness(book, topic, behind)) }
  }

  groups.sorted_by(group => (-group.ready.size, -group.waiting.size))
}

fn split_by_readiness(book: Daybook, topic: TopicId, children: [ChildId]) -> CatchUp {
  claim result.topic == topic
  claim every child in children { result.ready.has(child) != result.waiting.has(child) }
  claim every child in result.ready { may_suggest(book, child, topic) }

  ready = children.filter(child => progress.is_ready(book, child, topic))
  CatchUp { topic, ready, waiting: children.filter(child => not ready.has(child)) }
}
