// A troupe that's small enough to work out by hand, for the tests to share.
import time { Date }
import ./child { Child }
import ./curriculum { Topic }
import ./daybook { Daybook }
import ./ids { ChildId, LessonId, TermId, TopicId }
import ./lesson { Lesson, Mark, Minutes, Share }
import ./term { Term }

pub const ada = ChildId(1)
pub const bo = ChildId(2)
pub const cy = ChildId(3)

pub const counting = TopicId(1)
pub const adding = TopicId(2)
pub const fractions = TopicId(3)
pub const maps = TopicId(4)

pub const winter = TermId(0)
pub const spring = TermId(1)

pub fn january(day: Int) -> Date { Date.of(2027, 1, day) else panic("January has no such day") }

pub fn february(day: Int) -> Date { Date.of(2027, 2, day) else panic("February has no such day") }

pub fn march(day: Int) -> Date { Date.of(2027, 3, day) else panic("March has no such day") }

// Fractions builds on Adding, which builds on Counting. No lesson has been taught.
pub fn troupe() -> Daybook {
  var book = Daybook(winter, Term { name: "Winter term", first: january(4), last: january(23) })
  book.set_topic(counting, Topic { name: "Counting", subject: :maths })
  book.set_topic(adding, Topic { name: "Adding", subject: :maths, builds_on: [counting] })
  book.set_topic(fractions, Topic { name: "Fractions", subject: :maths, builds_on: [adding] })
  book.set_topic(maps, Topic { name: "Maps", subject: :geography })
  book.set_child(ada, Child {
    name: "Ada",
    school: "Hill School",
    target_hours: 2,
    list: [counting, adding, maps],
  })

  book.set_child(bo, Child {
    name: "Bo",
    school: "Hill School",
    target_hours: 4,
    list: [adding, fractions],
    knew: [counting],
  })

  book.set_child(cy, Child {
    name: "Cy",
    school: "Lake School",
    target_hours: 1,
    list: [fractions, maps],
  })

  book
}

// The troupe after a term that ended on February 26. Ada has one gap, and Cy has two.
pub fn after_winter() -> Daybook {
  var book = troupe()
  end_on(edit book, february(26))
  book.set_child(ada, Child { ..book.children[ada], age: 7, remark: "A fine winter." })
  teach(edit book, 5, counting, understood: [ada])
  teach(edit book, 12, adding, came: [ada], understood: [bo])
  teach_on(edit book, february(16), maps, understood: [ada])
  book
}

pub fn spring_term() -> Term {
  Term { name: "Spring term", first: march(1), last: Date { year: 2027, month: 5, day: 23 } }
}

pub fn in_spring() -> Daybook {
  var book = after_winter()
  book.start_term(spring, spring_term(), march(1))
  book
}

pub fn end_on(edit book: Daybook, last: Date) {
  book.set_term(book.term_id, Term { ..book.term, last })
}

pub fn leave(edit book: Daybook, child: ChildId, last_day: Date) {
  book.set_child(child, Child { ..book.children[child], left: last_day })
}

// Logs a lesson on a day in January.
pub fn teach(
  edit book: Daybook,
  day: Int,
  topic: TopicId,
  came: [ChildId] = [],
  understood: [ChildId] = [],
  minutes: Minutes = 30,
  share: Share? = none,
) {
  teach_on(edit book, january(day), topic, came, understood, minutes, share)
}

// The lessons' ids count up from 1.
pub fn teach_on(
  edit book: Daybook,
  date: Date,
  topic: TopicId,
  came: [ChildId] = [],
  understood: [ChildId] = [],
  minutes: Minutes = 30,
  share: Share? = none,
) {
  var marks = Map.of(came, child => (child, Mark.came))
  for child in understood { marks[child] = :understood }
  lesson = Lesson { date, topic, minutes, marks, share }
  book.set_lesson(LessonId(book.lessons.size + 1), lesson)
}

// Gives the minutes that a child was there, at the latest lesson to be logged.
pub fn stay(edit book: Daybook, child: ChildId, minutes: Minutes) {
  id = LessonId(book.lessons.size)
  var lesson = copy book.lessons[id]
  lesson.stays[child] = minutes
  book.set_lesson(id, lesson)
}
