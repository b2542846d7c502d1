// How names, times and dates are written on the page.
import locale
import time { Date }
import ./rules/daybook { Daybook }
import ./rules/ids { ChildId, TermId, TopicId }
import ./rules/progress
import ./rules/status { Status }
import ./rules/term { Term }

// A view may be drawn once more after its child or topic has gone, so these don't panic.
pub fn child_name(book: Daybook, id: ChildId) -> Text { book.children.get(id)?.name else "" }

pub fn topic_name(book: Daybook, id: TopicId) -> Text {
  book.curriculum.topics.get(id)?.name else ""
}

// A name such as "Winter term" may come round each year.
pub fn term_name(book: Daybook, id: TermId) -> Text {
  term = book.find_term(id) else return ""
  is_shared = book.terms_from_newest().any(it => it.0 != id and it.1.name == term.name)
  if is_shared { "{term.name}, from {locale.date(term.first, :medium)}" } else { term.name }
}

pub fn child_names(book: Daybook, ids: [ChildId]) -> Text {
  locale.list(ids.map(id => child_name(book, id)))
}

pub fn topic_names(book: Daybook, ids: [TopicId]) -> Text {
  locale.list(ids.map(id => topic_name(book, id)))
}

pub fn children(count: Int) -> Text { count.with_noun("child", "children") }

pub fn duration(minutes: Int) -> Text {
  if minutes < 60 { return "{minutes} min" }
  if minutes % 60 == 0 { "{minutes / 60} h" } else { "{minutes / 60} h {minutes % 60} min" }
}

expect [0, 59, 60, 135].map(duration) == ["0 min", "59 min", "1 h", "2 h 15 min"]

pub fn short_date(day: Date) -> Text { locale.date(day, :month_and_day) }

pub fn weekday_and_date(day: Date) -> Text { "{locale.date(day, :weekday)}, {short_date(day)}" }

pub fn dates_of(term: Term) -> Text {
  "{locale.date(term.first, :long)} to {locale.date(term.last, :long)}"
}

// What has happened between a child and a topic, in a few words.
pub fn history(book: Daybook, child: ChildId, topic: TopicId) -> Text {
  day = progress.standing_date(book, child, topic).map(short_date) else ""
  match progress.standing(book, child, topic) {
    :grasped if book.knew(child, topic) => "knew it already"
    :grasped => "grasped it {day}"
    :unsure => "unsure on {day}"
    :missed => "missed it {day}"
    :untaught => "new to it"
  }
}

pub fn describe(book: Daybook, child: ChildId, topic: TopicId, found: Status) -> Text {
  if found is :grasped | :unsure | :missed {
    history(book, child, topic)
  } else {
    found.label.lower_ascii()
  }
}
