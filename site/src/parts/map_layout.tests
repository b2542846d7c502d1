import ../rules/curriculum { Topic }

type Few = Int where 0 <= it < 8

test "each topic has its own place, in its lane and after its bases" (
  changes: List<(Few, Subject, List<Few>)>,
) {
  var curriculum = Curriculum()
  for (id, subject, bases) in changes {
    builds_on =
      bases.filter(it => it < id).map(it => TopicId(it)).filter(it => curriculum.topics.has(it))
    curriculum.set(TopicId(id), Topic { name: "{id}", subject, builds_on })
  }

  layout = lay_out(curriculum)
  expect Set.of(layout.places.values()).size == curriculum.topics.size
  for id, topic in curriculum.topics {
    place = layout.places[id]
    lanes = layout.lanes.filter(lane => lane.first_row <= place.row < lane.first_row + lane.rows)
    expect lanes.map(lane => lane.subject) == [topic.subject]
    expect topic.builds_on.all(base => layout.places[base].column < place.column)
  }
}
