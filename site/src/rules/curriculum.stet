// The topics, and what each one builds on.
import json { Json }
import ./ids { TopicId }
import ./names
import ./repeats { keeps_once, once_each }
import ./subject { Subject }

pub data Topic { name: Text, subject: Subject, builds_on: List<TopicId> = [] }

pub type TopicRefusal = unknown_base | circle | is_built_on

// A topic's level is higher than that of everything it builds on, so there can be no circle of
// topics in which each waits for the next.
pub type Curriculum {
  pub readonly topics: Map<TopicId, Topic> = Map(),
  pub readonly levels: Map<TopicId, Size> = Map(),
}
  claim every _, topic in @topics { topic.builds_on.all(base => @topics.has(base)) }
  // allow(slow-guard): The inner loop is over one topic's bases, so each link is visited once.
  claim every id, topic in @topics { is_above(id, topic.builds_on, @levels) }

fn is_above(id: TopicId, bases: [TopicId], levels: Map<TopicId, Size>) -> Bool {
  level = levels.get(id) else return false
  bases.all(base => levels.get(base) is some(lower) and lower < level)
}

Topic is Json
pub Curriculum is Json

pub fn Curriculum.new() -> Curriculum { Curriculum {} }

// Adds a topic, or replaces the one that has this id.
pub fn Curriculum.set(edit self, id: TopicId, topic: Topic) {
  claim if fails { identical(self, old self) } else { @topics.get(id) == topic }
  claim every other: TopicId {
    other == id or @topics.get(other) == (old @topics).get(other)
  }

  var topics = @topics
  topics[id] = topic
  if not topic.builds_on.all(base => topics.has(base)) { fail TopicRefusal.unknown_base }
  levels = find_levels(topics)
  if not topics.all((other, _) => levels.has(other)) { fail TopicRefusal.circle }
  self = Curriculum { topics, levels }
}

pub fn Curriculum.remove(edit self, id: TopicId) {
  claim fails == (old @topics).any((_, topic) => topic.builds_on.has(id))
  claim if fails { identical(self, old self) } else { not @topics.has(id) }
  claim every other: TopicId {
    other == id or @topics.get(other) == (old @topics).get(other)
  }

  if @topics.any((_, topic) => topic.builds_on.has(id)) { fail TopicRefusal.is_built_on }
  @topics.retain((other, _) => other != id)
  @levels.retain((other, _) => other != id)
}

pub fn Curriculum.drop_repeats(edit self) {
  claim @topics.keys() == (old @topics).keys()
  claim every id, topic in old @topics {
    @topics.get(id) is some(kept)
      and kept == Topic { ..topic, builds_on: kept.builds_on }
      and keeps_once(topic.builds_on, kept.builds_on)
  }

  for _, edit topic in @topics { topic.builds_on = once_each(topic.builds_on) }
}

// A file may have any levels that are in order, but the map of topics needs the lowest.
pub fn Curriculum.lower_levels(edit self) {
  claim identical(@topics, old @topics)

  levels = find_levels(@topics)
  if not @topics.all((id, _) => levels.has(id)) { panic("a curriculum has a circle") }
  @levels = levels
}

// Gives each topic the lowest level that's above all of its bases. One that's in a circle, or that
// builds on a circle, gets none.
fn find_levels(topics: Map<TopicId, Topic>) -> Map<TopicId, Size> {
  claim every id, topic in topics {
    if result.has(id) { is_above(id, topic.builds_on, result) }
  }

  var levels = Map<TopicId, Size>()
  for level in 0..topics.size {
    if levels.size == topics.size { break }
    for id, topic in topics {
      if levels.has(id) { continue }
      if topic.builds_on.all(base => levels.get(base) is some(lower) and lower < level) {
        levels[id] = level
      }
    }
  }

  levels
}

pub fn Curriculum.bases_of(self, id: TopicId) -> List<TopicId> {
  claim if @topics.has(id) { result == @topics[id].builds_on }

  @topics.get(id)?.builds_on else []
}

// Finds a topic by its name, whatever the capitals and spaces.
pub fn Curriculum.named(self, name: Str) -> TopicId? {
  claim match result {
    some(id) => @topics.has(id) and names.is_same(@topics[id].name, name)
    none => every _, topic in @topics { not names.is_same(topic.name, name) }
  }

  @topics.keys().first_where(id => names.is_same(@topics[id].name, name))
}

// The topics that build directly on this one.
pub fn Curriculum.built_on(self, base: TopicId) -> List<TopicId> {
  @in_teaching_order().filter(id => @topics[id].builds_on.has(base))
}

// The topics by subject, and within a subject from the first to be taught to the last.
pub fn Curriculum.in_teaching_order(self) -> List<TopicId> {
  claim is_permutation(result, @topics.keys())
  claim every id: TopicId { result.has(id) == @topics.has(id) }
  claim result.all_distinct(id => id)

  @topics.keys().sorted_by(id => (Int(@topics[id].subject), @levels[id]))
}
