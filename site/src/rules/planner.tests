import ./child { Child }
import ./curriculum { Topic }
import ./fixtures { ada, adding, bo, counting, cy, fractions, maps, teach, troupe, winter }

fn plain(lessons: [Suggestion]) -> List<(TopicId, List<ChildId>)> {
  lessons.map(lesson => (lesson.topic, lesson.children))
}

test "the lessons are ranked by how many children are ready for them" {
  book = troupe()
  expect plain(suggestions(book, [])) == [(counting, [ada, cy]), (maps, [ada, cy]), (adding, [bo])]
  expect plain(suggestions(book, [ada, cy])) == [(adding, [bo])]
  expect suggestions(book, [ada, bo, cy]).is_empty()
}

test "a child who only came to a lesson isn't moved on from it" {
  var book = troupe()
  teach(edit book, 4, counting, came: [cy], understood: [ada])
  expect next_topics(book, ada) == [adding, maps]
  expect next_topics(book, cy) == [counting, maps]
}

test "a tie goes to the lesson that mends a gap" {
  var book = troupe()
  teach(edit book, 4, maps, came: [bo])
  expect suggestions(book, [])[0].topic == maps
}

test "a lesson that came before a child was ready for it doesn't win a tie" {
  var book = troupe()
  teach(edit book, 4, adding, understood: [bo])
  teach(edit book, 5, counting, understood: [ada])
  teach(edit book, 6, maps, understood: [cy])

  // Ada could start Adding, which leads on to more, but it's Maps that she missed.
  expect suggestions(book, [bo, cy]).map(it => it.topic) == [maps, adding]
}

test "with as many gaps, a tie goes to the lesson that leads on to more" {
  var book = troupe()
  for (id, name) in [(5, "Routes"), (6, "Rivers")] {
    book.set_topic(TopicId(id), Topic { name, subject: :geography, builds_on: [maps] })
  }

  expect suggestions(book, []).map(it => it.topic) == [maps, counting, adding]
  teach(edit book, 4, counting, came: [bo])
  expect suggestions(book, []).map(it => it.topic) == [counting, maps, adding]
}

test "the running order gives each child one lesson" {
  expect plain(running_order(troupe(), [])) == [(counting, [ada, cy]), (adding, [bo])]
  expect plain(running_order(troupe(), [bo])) == [(counting, [ada, cy])]
}

type TopicNumber = Int where 0 <= it < 6
type ChildNumber = Int where 0 <= it < 4

type Step =
  | build(topic: TopicNumber, base: TopicNumber)
  | assign(ChildNumber, TopicNumber)
  | attend(ChildNumber, TopicNumber)
  | understand(ChildNumber, TopicNumber)

// A slow model of the same rules, which shares no code with them.
type Model { steps: List<Step> }

fn Model.has_grasped(self, child: ChildNumber, topic: TopicNumber) -> Bool {
  @steps.has(:understand(child, topic))
}

fn Model.builds(self, topic: TopicNumber, base: TopicNumber) -> Bool {
  base < topic and @steps.has(:build(topic, base))
}

fn Model.needs(self, child: ChildNumber, topic: TopicNumber) -> Bool {
  if @has_grasped(child, topic) { return false }
  for later in 0..6 {
    if @builds(later, topic) and @needs(child, later) { return true }
  }

  @steps.has(:assign(child, topic))
}

fn Model.helps(self, child: ChildNumber, topic: TopicNumber) -> Bool {
  for base in 0..6 {
    if @builds(topic, base) and not @has_grasped(child, base) { return false }
  }

  @needs(child, topic)
}

fn book_of(model: Model) -> Daybook {
  var book = Daybook(winter, troupe().term)
  for topic in 0..6 {
    var builds_on = List<TopicId>()
    for base in 0..6 {
      if model.builds(topic, base) { builds_on.push(TopicId(base)) }
    }

    book.set_topic(TopicId(topic), Topic { name: "{topic}", subject: :maths, builds_on })
  }

  for n in 0..4 {
    book.set_child(ChildId(n), Child { name: "{n}", school: "", target_hours: 1 })
  }

  for step in model.steps {
    match step {
      :build(_, _) => {}
      :assign(n, topic) => {
        child = book.children[ChildId(n)]
        book.set_child(ChildId(n), Child { ..child, list: child.list + [TopicId(topic)] })
      }
      :attend(n, topic) => teach(edit book, 4, TopicId(topic), came: [ChildId(n)])
      :understand(n, topic) => teach(edit book, 4, TopicId(topic), understood: [ChildId(n)])
    }
  }

  book
}

test "the suggestions match a slow model" (steps: List<Step>) {
  model = Model { steps }
  book = book_of(model)
  found = suggestions(book, [])
  planned = running_order(book, []).flat_map(lesson => lesson.children)
  for child in 0..4 {
    var has_lesson = false
    for topic in 0..6 {
      places = found.count(it => it.topic == TopicId(topic) and it.children.has(ChildId(child)))
      expect places == (if model.helps(child, topic) { 1 } else { 0 })
      if model.needs(child, topic) { has_lesson = true }
    }

    expect planned.count(it => it == ChildId(child)) == (if has_lesson { 1 } else { 0 })
  }
}
