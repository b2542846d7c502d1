import json

fn Curriculum.put(edit self, id: Int, bases: [Int], subject: Subject = :maths) {
  @set(TopicId(id), Topic { name: "Topic {id}", subject, builds_on: bases.map(n => TopicId(n)) })
}

// Topic 3 builds on 2, which builds on 1.
fn ladder() -> Curriculum {
  var curriculum = Curriculum()
  curriculum.put(1, [])
  curriculum.put(2, [1])
  curriculum.put(3, [2])
  curriculum
}

test "an old topic can be made to build on a newer one" {
  var curriculum = ladder()
  curriculum.put(4, [])
  curriculum.put(1, [4])
  expect curriculum.in_teaching_order().map(id => Int(id)) == [4, 1, 2, 3]
  expect curriculum.levels[TopicId(3)] == 3
}

test "a topic can't build on itself, on what follows it, or on one that's gone" {
  var curriculum = ladder()
  expect curriculum.put(1, [1]) fails TopicRefusal.circle
  expect curriculum.put(1, [3]) fails TopicRefusal.circle
  expect curriculum.put(1, [9]) fails TopicRefusal.unknown_base
}

test "a topic can be removed once nothing builds on it" {
  var curriculum = ladder()
  expect curriculum.remove(TopicId(2)) fails TopicRefusal.is_built_on
  curriculum.remove(TopicId(3))
  curriculum.remove(TopicId(2))
  expect curriculum.topics.keys() == [TopicId(1)]
}

test "a saved curriculum that has a circle isn't read" {
  saved = json.encode(ladder())
  expect json.try_decode<Curriculum>(saved) == ladder()
  expect json.try_decode<Curriculum>(saved.replace(`"builds_on":[]`, `"builds_on":[3]`)) is none
}

type Few = Int where 0 <= it < 6

fn leads_to(curriculum: Curriculum, from: TopicId, to: TopicId) -> Bool {
  from == to or curriculum.topics[from].builds_on.any(base => leads_to(curriculum, base, to))
}

test "a change is refused only if it would make a circle" (changes: List<(Few, List<Few>)>) {
  var curriculum = Curriculum()
  for id in 0..6 { curriculum.put(id, []) }
  for (id, bases) in changes {
    if bases.any(base => leads_to(curriculum, TopicId(base), TopicId(id))) {
      expect curriculum.put(id, bases) fails TopicRefusal.circle
    } else {
      curriculum.put(id, bases)
    }
  }
}
