import json { Json }
import time { Date }
import ./ids { TopicId }
import ./repeats { once_each }
import ./term { Term }

pub const max_target_hours = 9999

pub type Hours = Int where 0 <= it <= max_target_hours

pub data Child {
  name: Text,
  school: Text,
  target_hours: Hours,
  // The topics that the home school has asked for.
  list: List<TopicId> = [],
  // The topics that the child had grasped before the daybook began.
  knew: List<TopicId> = [],
  age: u8? = none,
  // A lesson before this day isn't one that the child missed.
  joined: Date? = none,
  // The child's last day with the troupe.
  left: Date? = none,
  // The teacher's own words, for the term report.
  remark: Text = "",
} where are_in_order(joined, left)

Child is Json

// The part of a child's details that belongs to one term.
pub data Enrollment {
  school: Text,
  target_hours: Hours,
  list: List<TopicId> = [],
  age: u8? = none,
  remark: Text = "",
}

Enrollment is Json

pub fn Child.enrollment(self) -> Enrollment {
  Enrollment {
    school: @school,
    target_hours: @target_hours,
    list: @list,
    age: @age,
    remark: @remark,
  }
}

pub fn Child.enrolled_as(self, enrollment: Enrollment) -> Child {
  claim identical(result.enrollment(), enrollment)
  claim result.name == @name
    and result.knew == @knew
    and result.joined == @joined
    and result.left == @left

  Enrollment { school, target_hours, list, age, remark } = enrollment
  Child { ..self, school, target_hours, list, age, remark }
}

pub fn are_in_order(joined: Date?, left: Date?) -> Bool {
  (some(first), some(last)) = (joined, left) else return true
  first <= last
}

pub fn Child.without(self, gone: TopicId) -> Child {
  Child {
    ..self,
    list: @list.filter(topic => topic != gone),
    knew: @knew.filter(topic => topic != gone),
  }
}

pub fn Child.with_listed(take self, topic: TopicId, is_listed: Bool) -> Child {
  claim is_relisted(old self, result, topic, is_listed)

  Child { ..self, list: relisted(@list, topic, is_listed) }
}

// Like any correction of an earlier term's list, this keeps a repeated topic once.
pub fn Enrollment.with_listed(take self, topic: TopicId, is_listed: Bool) -> Enrollment {
  claim result.is_relisted_from(old self, topic, is_listed)

  Enrollment { ..self, list: once_each(relisted(@list, topic, is_listed)) }
}

fn relisted(list: [TopicId], topic: TopicId, is_listed: Bool) -> List<TopicId> {
  if is_listed == list.has(topic) { return list }
  if is_listed { list + [topic] } else { list.filter(it => it != topic) }
}

// Whether the topic has been put on the child's list or taken off it, and nothing else has changed.
pub spec fn is_relisted(before: Child, after: Child, topic: TopicId, is_listed: Bool) -> Bool {
  identical(after, Child { ..before, list: after.list })
    and (every it: TopicId {
      after.list.has(it) == (if it == topic { is_listed } else { before.list.has(it) })
    })
    and (after.list.all_distinct(it => it) or not before.list.all_distinct(it => it))
}

pub spec fn Enrollment.is_relisted_from(
  self,
  before: Enrollment,
  topic: TopicId,
  is_listed: Bool,
) -> Bool {
  identical(self, Enrollment { ..before, list: @list })
    and (every it: TopicId {
      @list.has(it) == (if it == topic { is_listed } else { before.list.has(it) })
    })
    and @list.all_distinct(it => it)
}

pub fn Child.had_joined_by(self, day: Date) -> Bool { (@joined else day) <= day }

// A child is still with the troupe on their last day.
pub fn Child.had_left_before(self, day: Date) -> Bool {
  claim result == (@left is some(last) and last < day)

  (@left else day) < day
}

pub fn Child.was_with_troupe_in(self, term: Term) -> Bool {
  claim result == (any day: Date {
    term.has(day) and @had_joined_by(day) and not @had_left_before(day)
  })

  @had_joined_by(term.last) and not @had_left_before(term.first)
}

// The part of the term in which the child can earn their hours. It's none if they left before it,
// and just its last day if they join after it.
pub fn Child.part_of(self, term: Term) -> Term? {
  claim (result is none) == @had_left_before(term.first)
  claim if result is some(part) {
    part.last == (if @left is some(left) and left < term.last { left } else { term.last })
  }

  claim if result is some(part) {
    if @joined is some(joined) and joined > term.first {
      part.first == (if joined < term.last { joined } else { term.last })
    } else {
      part.first == term.first
    }
  }

  if @had_left_before(term.first) { return none }
  last = if @left is some(left) and left < term.last { left } else { term.last }
  first = if @joined is some(joined) and joined > term.first { joined } else { term.first }
  Term { ..term, first: if first <= last { first } else { last }, last }
}
