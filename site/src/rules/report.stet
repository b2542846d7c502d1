// What each home school is told about its own children.
import ./daybook { Daybook }
import ./hours { Tally }
import ./ids { ChildId, TopicId }
import ./names
import ./progress { Standing }

// "Hill School" and "hill school" are one school, which is spelled as its first child has it.
pub fn schools(book: Daybook) -> List<Text> {
  claim every _, child in book.children { result.any(name => names.is_same(name, child.school)) }

  var found = List<Text>()
  for _, child in book.children {
    invariant every id, done in book.children {
      _rest.has(id) or found.any(name => names.is_same(name, done.school))
    }

    if not found.any(name => names.is_same(name, child.school)) { found.push(child.school) }
  }

  found
}

pub fn pupils_of(book: Daybook, school: Str) -> List<ChildId> {
  claim every id, child in book.children { result.has(id) == names.is_same(school, child.school) }
  claim every id in result { book.children.has(id) }

  book.children.keys().filter(id => names.is_same(school, book.children[id].school))
}

pub data Report {
  lessons: Size,
  minutes: Int,
  tally: Tally,
  // The topics on the school's list, by where the child stood on them when the term ended.
  grasped: List<TopicId>,
  unsure: List<TopicId>,
  missed: List<TopicId>,
  untaught: List<TopicId>,
  // The other topics that the child grasped during the term.
  beyond: List<TopicId>,
}

pub fn report_on(book: Daybook, child: ChildId) -> Report {
  claim result.minutes == hours.minutes(book, child)

  // A school is never told that a child has grasped what they've only sat through.
  claim every topic in result.grasped { book.has_grasped(child, topic) }
  claim every topic in result.beyond { book.has_grasped(child, topic) }

  at_end = book.until(book.term.last)
  Report {
    lessons: hours.attended(book, child).size,
    minutes: hours.minutes(book, child),
    tally: hours.tally(book, child),
    grasped: listed(at_end, child, :grasped),
    unsure: listed(at_end, child, :unsure),
    missed: listed(at_end, child, :missed),
    untaught: listed(at_end, child, :untaught),
    beyond: beyond_list(at_end, child),
  }
}

fn listed(book: Daybook, child: ChildId, standing: Standing) -> List<TopicId> {
  claim every topic in result { book.has_grasped(child, topic) == (standing == :grasped) }

  list = book.list_of(child)
  book.curriculum.in_teaching_order().filter(topic => {
    list.has(topic) and progress.standing(book, child, topic) == standing
  })
}

fn beyond_list(book: Daybook, child: ChildId) -> List<TopicId> {
  claim every topic in result { book.has_grasped(child, topic) }

  list = book.list_of(child)
  book.curriculum.in_teaching_order()
    .filter(topic => not list.has(topic))
    .filter(topic => progress.standing_date(book, child, topic) is some(day) and book.term.has(day))
    .filter(topic => book.has_grasped(child, topic))
}
