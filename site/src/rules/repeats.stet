// A list of topics has each one once.
import ./ids { TopicId }

// Whether `after` has the same topics once each, and is just as it was if it had no repeat.
pub spec fn keeps_once(before: [TopicId], after: [TopicId]) -> Bool {
  after.all_distinct(topic => topic)
    and (every topic: TopicId { after.has(topic) == before.has(topic) })
    and (after == before or not before.all_distinct(topic => topic))
}

pub fn once_each(topics: [TopicId]) -> List<TopicId> {
  claim keeps_once(topics, result)

  var found = List<TopicId>()
  for topic in topics {
    if not found.has(topic) { found.push(topic) }
  }

  found
}
