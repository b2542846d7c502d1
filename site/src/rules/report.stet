// What each home school is told about its own children.
import ./daybook { Daybook }
import ./hours { Tally }
import ./ids { ChildId, TopicId }
import ./names
import ./progress { Standing }
import ./subject { Subject }

// "Hill School" and "hill school" are one school, which is spelled as its first child has it.
pub fn schools(book: Daybook) -> List<Text> {
  claim every _, child in book.children { result.any(name => names.is_same(name, child.school)) }
  claim every name in result { book.children.any((_, child) => child.school == name) }

  // No child is written about to two schools.
  claim every _, child in book.children {
    every i in 0..result.size {
      every j in 0..i {
        not (names.is_same(result[i], child.school) and names.is_same(result[j], child.school))
      }
    }
  }

  var found = List<Text>()
  for _, child in book.children {
    // No two schools that have been found are the same, so no child can match two.
    invariant every i in 0..found.size {
      every j in 0..i { not names.is_same(found[j], found[i]) }
    }

    if not found.any(name => names.is_same(name, child.school)) { found.push(child.school) }
  }

  found
}

pub fn pupils_of(book: Daybook, school: Str) -> List<ChildId> {
  claim every id, child in book.children { result.has(id) == names.is_same(school, child.school) }
  claim every id in result { book.children.has(id) }
  claim result.all_distinct(id => id)

  book.children.keys().filter(id => names.is_same(school, book.children[id].school))
}

pub data Report {
  lessons: Size,
  minutes: Int,
  tally: Tally,
  // The topics on the school's list, by where the child stood on them when the term ended.
  grasped: List<TopicId>,
  unsure: List<TopicId>,
  missed: List<TopicId>,
  untaught: List<TopicId>,
  // The other topics that the child grasped during the term.
  beyond: List<TopicId>,
}

pub fn report_on(book: Daybook, child: ChildId) -> Report {
  claim result.lessons == book.lessons.values().count(it => hours.counts_for(book, child, it))
  claim result.minutes == hours.minutes(book, child)
  claim every subject: Subject {
    result.tally.minutes_in(subject) == hours.earned_in(book, child, subject)
  }

  claim Subject.all.sum(subject => result.tally.minutes_in(subject)) == result.minutes
  claim is_part(result.grasped, book, child, :grasped)
  claim is_part(result.unsure, book, child, :unsure)
  claim is_part(result.missed, book, child, :missed)
  claim is_part(result.untaught, book, child, :untaught)
  claim every topic: TopicId { result.beyond.has(topic) == is_beyond(book, child, topic) }
  claim result.beyond.all_distinct(topic => topic)

  // A school hears about each topic that it asked for, and is never told two things about one.
  claim every topic in book.list_of(child) {
    Int(result.grasped.has(topic))
          + Int(result.unsure.has(topic))
          + Int(result.missed.has(topic))
          + Int(result.untaught.has(topic))
        == 1
      and not result.beyond.has(topic)
  }

  // A school is never told that a child has grasped what they've only sat through.
  claim every topic in result.grasped { book.has_grasped(child, topic) }
  claim every topic in result.beyond { book.has_grasped(child, topic) }

  at_end = book.until(book.term.last)
  prove every topic: TopicId {
    progress.standing(at_end, child, topic) == final_standing(book, child, topic)
      and is_beyond(at_end, child, topic) == is_beyond(book, child, topic)
  } by {
    later_lessons_are_ignored(at_end, book, child, topic)
  }

  Report {
    lessons: hours.attended(book, child).size,
    minutes: hours.minutes(book, child),
    tally: hours.tally(book, child),
    grasped: listed(at_end, child, :grasped),
    unsure: listed(at_end, child, :unsure),
    missed: listed(at_end, child, :missed),
    untaught: listed(at_end, child, :untaught),
    beyond: beyond_list(at_end, child),
  }
}

// Whether these are just the listed topics on which the child ended the term with that standing.
spec fn is_part(topics: [TopicId], book: Daybook, child: ChildId, standing: Standing) -> Bool {
  topics.all_distinct(topic => topic)
    and (every topic: TopicId {
      topics.has(topic)
        == (book.list_of(child).has(topic) and final_standing(book, child, topic) == standing)
    })
}

// Where the child stood on the term's last day, read straight from the lessons.
spec fn final_standing(book: Daybook, child: ChildId, topic: TopicId) -> Standing {
  found = book.children.get(child) else return :untaught
  understood = any _, it in book.lessons {
    it.topic == topic and it.date <= book.term.last and it.marks.get(child) == some(:understood)
  }

  came = any _, it in book.lessons {
    it.topic == topic and it.date <= book.term.last and it.marks.has(child)
  }

  was_taught = any _, it in book.lessons {
    it.topic == topic
      and it.date <= book.term.last
      and progress.was_ready_on(book, child, topic, it.date)
  }

  if understood or found.knew.has(topic) { return :grasped }
  if came { :unsure } else if was_taught { :missed } else { :untaught }
}

// Whether the topic isn't on the list, and the child grasped it for the first time in this term.
spec fn is_beyond(book: Daybook, child: ChildId, topic: TopicId) -> Bool {
  in_term = any _, it in book.lessons {
    it.topic == topic
      and book.term.first <= it.date
      and it.date <= book.term.last
      and it.marks.get(child) == some(:understood)
  }

  earlier = any _, it in book.lessons {
    it.topic == topic and it.date < book.term.first and it.marks.get(child) == some(:understood)
  }

  in_term and not earlier and not book.knew(child, topic) and not book.list_of(child).has(topic)
}

proof fn later_lessons_are_ignored(at_end: Daybook, book: Daybook, child: ChildId, topic: TopicId) {
  require daybook.is_as_of(at_end, book, book.term.last)
  claim progress.standing(at_end, child, topic) == final_standing(book, child, topic)
  claim is_beyond(at_end, child, topic) == is_beyond(book, child, topic)
}

fn listed(book: Daybook, child: ChildId, standing: Standing) -> List<TopicId> {
  claim result.all_distinct(topic => topic)
  claim every topic: TopicId {
    result.has(topic)
      == (book.list_of(child).has(topic) and progress.standing(book, child, topic) == standing)
  }

  list = book.list_of(child)
  book.curriculum.in_teaching_order().filter(topic => {
    list.has(topic) and progress.standing(book, child, topic) == standing
  })
}

fn beyond_list(book: Daybook, child: ChildId) -> List<TopicId> {
  claim every topic: TopicId { result.has(topic) == is_beyond(book, child, topic) }
  claim result.all_distinct(topic => topic)

  list = book.list_of(child)
  book.curriculum.in_teaching_order().filter(topic => {
    not list.has(topic) and was_grasped_this_term(book, child, topic)
  })
}

fn was_grasped_this_term(book: Daybook, child: ChildId, topic: TopicId) -> Bool {
  claim if result { book.has_grasped(child, topic) }
  claim if not book.list_of(child).has(topic) { result == is_beyond(book, child, topic) }

  book.has_grasped(child, topic)
    and progress.standing_date(book, child, topic) is some(day)
    and book.term.has(day)
}
