import messages
import ./rules/child { Child }
import ./rules/curriculum { Topic }
import ./rules/fixtures {
  ada, after_winter, counting, february, january, march, teach, teach_on, troupe, winter,
}
import ./rules/hours
import ./rules/ids { TermId }
import ./rules/term { Term }

with Intl = messages.English {}

test "a letter that's up to today counts no lesson after today" {
  var book = troupe()
  teach(edit book, 20, counting, understood: [ada], minutes: 120)
  expect letter_to(book, "Hill School", january(10)).parts[0].summary
    == "Ada came to 0 lessons, for 0 min in all. That is 2 h short of your target of 2 h. Of the 3 topics on your list, Ada has grasped 0."
}

type Day = Int where 1 <= it <= 31
type Few = Int where 1 <= it <= 3
type Taught { day: Day, topic: Few, child: Few, was_understood: Bool }

test "a letter reads as it would have on its own day" (lessons: List<Taught>, today: Day) {
  var whole = troupe(), so_far = troupe()
  for it in lessons {
    came: List<ChildId> = [ChildId(it.child)]
    understood = came.filter(_ => it.was_understood)
    teach(edit whole, it.day, TopicId(it.topic), came, understood)
    if it.day <= today {
      teach(edit so_far, it.day, TopicId(it.topic), came, understood)
    }
  }

  for school in report.schools(whole) {
    expect letter_to(whole, school, january(today)) == letter_to(so_far, school, january(today))
  }

  // The term runs from the 4th to the 23rd, and Ada is the first child.
  count = lessons.count(it => it.child == 1 and 4 <= it.day <= min(today, 23))
  expect letter_to(whole, "Hill School", january(today)).parts[0].summary
    .starts_with("Ada came to {count.with_commas()} lesson")
}

fn letters_of(book: Daybook, term: TermId, today: Date) -> List<Letter> {
  record = book.record_of(term) else panic("there's no such term")
  report.schools(record).map(school => letter_to(record, school, today))
}

type Pupil = Int where 1 <= it <= 5
type Offset = Int where 0 <= it <= 3

// Children 4 and 5 are added when they're first enrolled. Each term lasts three days, and may begin
// a day or more after the last.
type Work =
  | start_term(pause: Offset)
  | teach(Offset, topic: Few, Pupil, was_understood: Bool)
  | teach_something_new(Offset)
  | enroll(Pupil, school: Few, topic: Few)
  | leave(Pupil, Offset)

fn after(day: Date, days: Int) -> Date { day.plus_days(days) else panic("that's too far off") }

fn do_work(edit book: Daybook, work: Work, number: Int) {
  first = book.term.first
  match work {
    :start_term(pause) => {
      begins = after(book.term.last, 1 + pause)
      term = Term { name: "Term {number}", first: begins, last: after(begins, 2) }
      book.start_term(TermId(number), term, book.term.last)
    }
    :teach(offset, topic, pupil, was_understood) => {
      day = after(first, min(offset, 2))
      came = book.remaining_on(day).filter(it => it == ChildId(pupil))
      teach_on(edit book, day, TopicId(topic), came, came.filter(_ => was_understood))
    }
    :teach_something_new(offset) => {
      (topic, day) = (TopicId(number + 9), after(first, min(offset, 2)))
      book.set_topic(topic, Topic { name: "Topic {number}", subject: :maths })
      teach_on(edit book, day, topic, understood: book.remaining_on(day))
    }
    :enroll(pupil, school, topic) => {
      child = book.children.get(ChildId(pupil))
        else Child { name: "Child {pupil}", school: "", target_hours: 0 }
      book.set_child(ChildId(pupil), Child {
        ..child,
        school: ["HILL SCHOOL", "Lake School", "Dale School"][school - 1],
        target_hours: school,
        age: u8(topic),
        list: [TopicId(topic)],
        remark: "Remark {number}",
      })
    }
    :leave(pupil, offset) => {
      child = book.children.get(ChildId(pupil)) else return
      left = after(first, offset)
      if child.left is none and (book.last_came(ChildId(pupil)) else left) <= left {
        book.set_child(ChildId(pupil), Child { ..child, left })
      }
    }
  }
}

test "however many terms follow, each one's letters stay as they were, and no minute counts twice" (
  drawn: List<Work>,
) {
  today = Date { year: 2030, month: 1, day: 1 }
  var book = after_winter(), sent = Map<TermId, List<Letter>>()
  steps: List<Work> = [Work.start_term(0)] + drawn[..min(drawn.size, 25)]
  for at, work in steps {
    if work is :start_term(_) { sent[book.term_id] = letters_of(book, book.term_id, today) }
    do_work(edit book, work, at + 1)
  }

  for term, letters in sent { expect letters_of(book, term, today) == letters }

  // Every lesson here is in some term.
  records = book.terms_from_newest().filter_map(it => book.record_of(it.0))
  for child, _ in book.children {
    expect records.sum(record => hours.minutes(record, child))
      == 30 * book.lessons.count((_, it) => it.marks.has(child))
  }
}
