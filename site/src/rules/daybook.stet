// Everything that the teacher has written down. All else is worked out from this.
import json { Json }
import time { Date }
import ./child { Child, Enrollment, is_relisted }
import ./curriculum { Curriculum, Topic }
import ./hours
import ./ids { ChildId, LessonId, TermId, TopicId }
import ./lesson { Lesson }
import ./names
import ./progress
import ./repeats { keeps_once, once_each }
import ./subject { Subject }
import ./term { Term }

part daybook/queries, daybook/terms
part daybook/child_edits, daybook/lesson_edits, daybook/topic_edits, daybook/keeps
part daybook/tidying
part proofs/daybook

pub type Refusal =
  | unknown_topic
  | unknown_child
  | topic_was_taught
  | name_is_taken
  | came_after_leaving
  | topic_was_listed

// An older daybook's first term has this id, even if it was saved before terms had any. Every other
// term's is drawn at random.
const older_first_term_id = TermId(0)

// A term that another has followed, with the children who were in it.
pub data EarlierTerm { term: Term, enrolled: Map<ChildId, Enrollment> }

EarlierTerm is Json

// No lesson, list or term names a topic or a child that has gone.
pub type Daybook {
  // The newest term. Every child is in it, and `children` has their details for it.
  pub readonly term: Term,
  pub readonly term_id: TermId = older_first_term_id,
  pub readonly earlier: Map<TermId, EarlierTerm> = Map(),
  pub teacher: Text = "",
  pub is_sample: Bool = false,
  pub readonly curriculum: Curriculum = Curriculum(),
  pub readonly children: Map<ChildId, Child> = Map(),
  pub readonly lessons: Map<LessonId, Lesson> = Map(),
}
  claim every _, lesson in @lessons { @curriculum.topics.has(lesson.topic) }
  claim every _, lesson in @lessons { lesson.marks.all((child, _) => @children.has(child)) }
  // Nobody is marked at a lesson after their last day.
  // allow(slow-guard): The inner loop is over one lesson's marks, so each is visited once.
  claim every _, lesson in @lessons {
    every id, _ in lesson.marks {
      not (@children.has(id) and @children[id].had_left_before(lesson.date))
    }
  }
  // allow(slow-guard): The inner loop is over one child's lists, so each entry is visited once.
  claim every _, child in @children { names_only(child, @curriculum.topics) }
  // allow(slow-guard): The inner loops are over one term's lists, so each entry is visited once.
  claim every _, past in @earlier {
    every id, enrollment in past.enrolled {
      @children.has(id) and are_topics(enrollment.list, @curriculum.topics)
    }
  }
  // Terms never overlap.
  claim every id, past in @earlier { id != @term_id and past.term.is_before(@term) }
  // allow(slow-guard): There are only a few terms to a year.
  claim every i, a in @earlier {
    every j, b in @earlier {
      i == j or a.term.is_before(b.term) or b.term.is_before(a.term)
    }
  }
  // No change removes a term, so a daybook can always be known by its terms.
  claim every method {
    every id: TermId {
      if id == old @term_id or (old @earlier).has(id) { id == @term_id or @earlier.has(id) }
    }
  }
  // No change makes a repeat. But a backup or a saved daybook that has one has to be readable, so
  // these aren't claimed of every daybook.
  claim every method {
    if children_differ(old @children) { children_differ(@children) }
  }
  claim every method {
    if topics_differ((old @curriculum).topics) { topics_differ(@curriculum.topics) }
  }
  claim every method {
    if newest_lists_have_no_repeats(old @children) { newest_lists_have_no_repeats(@children) }
  }
  claim every method {
    if earlier_lists_have_no_repeats(old @earlier) and newest_lists_have_no_repeats(old @children) {
      earlier_lists_have_no_repeats(@earlier)
    }
  }

pub Daybook is Json

// No two children or topics share a name, and no list has a topic twice.
pub spec fn has_no_repeats(book: Daybook) -> Bool {
  children_differ(book.children)
    and topics_differ(book.curriculum.topics)
    and newest_lists_have_no_repeats(book.children)
    and earlier_lists_have_no_repeats(book.earlier)
}

pub spec fn children_differ(children: Map<ChildId, Child>) -> Bool {
  every i, a in children {
    every j, b in children { i == j or not names.is_same(a.name, b.name) }
  }
}

pub spec fn topics_differ(topics: Map<TopicId, Topic>) -> Bool {
  every i, a in topics {
    every j, b in topics { i == j or not names.is_same(a.name, b.name) }
  }
}

pub spec fn newest_lists_have_no_repeats(children: Map<ChildId, Child>) -> Bool {
  every _, child in children { child.list.all_distinct(topic => topic) }
}

spec fn earlier_lists_have_no_repeats(earlier: Map<TermId, EarlierTerm>) -> Bool {
  every _, past in earlier {
    every _, enrollment in past.enrolled { enrollment.list.all_distinct(topic => topic) }
  }
}

fn are_topics(list: [TopicId], topics: Map<TopicId, Topic>) -> Bool {
  list.all(topic => topics.has(topic))
}

fn names_only(child: Child, topics: Map<TopicId, Topic>) -> Bool {
  child.list.all(topic => topics.has(topic)) and child.knew.all(topic => topics.has(topic))
}

pub fn Daybook.new(term_id: TermId, term: Term) -> Daybook {
  claim has_no_repeats(result)

  Daybook { term, term_id }
}

// A new daybook that starts with this one's topics.
pub fn Daybook.with_only_topics(self, term_id: TermId, term: Term) -> Daybook {
  claim identical(result.curriculum, @curriculum) and result.term == term
  claim result.children.is_empty() and result.lessons.is_empty() and result.earlier.is_empty()
  claim if has_no_repeats(self) { has_no_repeats(result) }

  Daybook { term, term_id, earlier: Map(), curriculum: copy @curriculum }
}

// Whether these are one daybook, at any two times. Older ones all share their first term's id, so
// of those only a sample can be told from the rest.
pub fn Daybook.is_same_as(self, other: Daybook) -> Bool {
  @is_sample == other.is_sample
    and ([@term_id] + @earlier.keys()).any(id => other.find_term(id) is not none)
}
