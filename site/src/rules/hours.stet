// The minutes that each child has earned this term, which come from attending and nothing else.
import time { Date }
import ./child { Hours }
import ./daybook { Daybook, is_record_of }
import ./ids { ChildId, TermId }
import ./lesson { Lesson }
import ./subject { Subject }
import ./term { Term }

part proofs/hours

// Whether the child came to the lesson, and it was in the term.
pub spec fn counts_for(book: Daybook, child: ChildId, lesson: Lesson) -> Bool {
  book.term.first <= lesson.date and lesson.date <= book.term.last and lesson.marks.has(child)
}

// How long a child who came was there: the minutes that were given, or else the whole lesson.
spec fn stay_of(lesson: Lesson, child: ChildId) -> Int {
  lesson.stays.get(child) else lesson.minutes
}

// A lesson earns minutes in the term that has its date, and never in two.
pub proof fn no_minute_counts_in_two_terms(
  book: Daybook,
  a: TermId,
  in_a: Daybook,
  b: TermId,
  in_b: Daybook,
) {
  require a != b and is_record_of(in_a, book, a) and is_record_of(in_b, book, b)
  claim every id, lesson in book.lessons {
    every child, _ in in_a.children {
      (in_a.lessons.has(id) and counts_for(in_a, child, in_a.lessons[id]))
        == (lesson.marks.has(child) and in_a.term.has(lesson.date))
    }
  }

  claim every id, lesson in in_a.lessons {
    every child: ChildId {
      not (counts_for(in_a, child, lesson)
        and in_b.lessons.has(id)
        and counts_for(in_b, child, in_b.lessons[id]))
    }
  }
}

// This term's lessons that the child came to, whether or not they understood them.
pub fn attended(book: Daybook, child: ChildId) -> List<Lesson> {
  claim every lesson in result { book.curriculum.topics.has(lesson.topic) }
  claim identical(result, book.lessons.values().filter(lesson => counts_for(book, child, lesson)))

  // Filtering `values()` would first copy every lesson, for each child.
  var found = List<Lesson>()
  for _, lesson in book.lessons {
    if book.term.has(lesson.date) and lesson.was_attended_by(child) { found.push(lesson) }
  }

  found
}

pub fn minutes(book: Daybook, child: ChildId) -> Int {
  claim result == book.lessons.values().sum(lesson => {
    is_in_term = book.term.first <= lesson.date and lesson.date <= book.term.last
    if is_in_term and lesson.marks.has(child) { stay_of(lesson, child) } else { 0 }
  })

  // A school is never told of more minutes than were taught at the lessons that its child came to.
  claim result <= book.lessons.values().sum(lesson => {
    if lesson.marks.has(child) { Int(lesson.minutes) } else { 0 }
  })

  attended(book, child).sum(lesson => lesson.minutes_of(child))
}

// A child's minutes in each subject.
pub type Tally { by_subject: [Int; Subject.all.size] = [0; Subject.all.size] }

pub fn Tally.minutes_in(self, subject: Subject) -> Int { @by_subject[Int(subject)] }

// The part of a child's stay that belongs to a subject. The second subject has the same fraction of
// it as of the lesson, rounded down, and the topic's subject has the rest.
pub spec fn part_in(book: Daybook, lesson: Lesson, child: ChildId, subject: Subject) -> Int {
  stayed = stay_of(lesson, child)
  is_main = book.curriculum.topics.get(lesson.topic)?.subject == subject
  share = lesson.share else return if is_main { stayed } else { 0 }
  second = share.minutes * stayed / lesson.minutes
  (if is_main { stayed - second } else { 0 }) + (if share.subject == subject { second } else { 0 })
}

pub spec fn earned_in(book: Daybook, child: ChildId, subject: Subject) -> Int {
  book.lessons.values()
    .filter(lesson => counts_for(book, child, lesson))
    .sum(lesson => part_in(book, lesson, child, subject))
}

pub fn tally(book: Daybook, child: ChildId) -> Tally {
  claim every subject: Subject {
    result.minutes_in(subject) == earned_in(book, child, subject)
  }

  claim Subject.all.sum(subject => result.minutes_in(subject)) == minutes(book, child)

  lessons = attended(book, child)
  var found = Tally {}
  for at, lesson in lessons {
    invariant Subject.all.sum(subject => found.minutes_in(subject))
      == lessons[..at].sum(done => done.minutes_of(child))
    invariant every subject: Subject {
      found.minutes_in(subject) == lessons[..at].sum(done => part_in(book, done, child, subject))
    }

    found.add(lesson, child, book.curriculum.topics[lesson.topic].subject)
  }

  found
}

fn Tally.add(edit self, lesson: Lesson, child: ChildId, main: Subject) {
  claim every subject: Subject {
    @minutes_in(subject)
      == (old self).minutes_in(subject) + lesson.part_of(lesson.minutes_of(child), subject, main)
  }

  claim Subject.all.sum(subject => @minutes_in(subject))
    == Subject.all.sum(subject => (old self).minutes_in(subject)) + lesson.minutes_of(child)

  stayed = lesson.minutes_of(child)
  for subject in Subject.all {
    @by_subject[Int(subject)] += lesson.part_of(stayed, subject, main)
  }
}

// The minutes that a child would have by the start of `day`, at an even pace toward their target.
pub fn minutes_due(target: Hours, term: Term, day: Date) -> Int {
  claim 0 <= result <= target * 60
  claim if day <= term.first { result == 0 }
  claim if day > term.last { result == target * 60 }

  target * 60 * term.days_before(day) / term.days()
}

// The child's total at the end of each day on which they had a lesson, from the earliest.
pub fn running_totals(book: Daybook, child: ChildId) -> List<(Date, Int)> {
  var totals = Map<Date, Int>(), total = 0
  for lesson in attended(book, child).sorted_by(it => it.date) {
    total += lesson.minutes_of(child)
    totals[lesson.date] = total
  }

  totals.map((day, so_far) => (day, so_far))
}
