// The words of a term report, which the screen and the downloaded file share.
import locale
import time { Date }
import ./rules/child { Child }
import ./rules/daybook { Daybook }
import ./rules/ids { ChildId, TopicId }
import ./rules/report { Report }
import ./rules/subject { Subject }
import ./words

pub data Letter { title: Text, dates: Text, opening: Text, parts: List<Part>, signature: Text }

// What the letter says about one child.
pub data Part { key child: ChildId, heading: Text, summary: Text, facts: List<Fact>, remark: Text }
pub data Fact { key label: Text, text: Text }

// The daybook is one term's record, as `Daybook.record_of` gives it.
pub fn letter_to(book: Daybook, school: Str, today: Date) -> Letter {
  // A school reads about all of its own children, and nobody else's.
  claim result.parts.map(part => part.child) == report.pupils_of(book, school)

  // A lesson may have been logged while the device's date was ahead.
  so_far = book.until(today)
  term = book.term
  pupils = report.pupils_of(book, school)
  when = if today > term.last {
    "this term"
  } else if today < term.first {
    "up to {locale.date(today, :long)}. The term hasn't begun"
  } else {
    "so far this term, up to {locale.date(today, :long)}"
  }

  Letter {
    title: "Term report for {school}",
    dates: "{term.name}, {words.dates_of(term)}",
    opening: "This is the record of {words.child_names(book, pupils)} {when}. "
      + "A topic counts as grasped only once I judge it understood, and never for attendance alone. "
      + "A lesson in two subjects has its minutes divided between them.",
    parts: pupils.map(id => part_on(so_far, id, book.children[id])),
    signature: if book.teacher.is_empty() {
      "The traveling teacher"
    } else {
      "{book.teacher}, traveling teacher"
    },
  }
}

fn part_on(book: Daybook, id: ChildId, child: Child) -> Part {
  claim result.child == id

  found = report.report_on(book, id)
  left = if child.left is some(day) and book.term.has(day) { locale.date(day, :long) } else { "" }
  facts: List<Fact> = [
    Fact { label: "Last day with the troupe", text: left },
    Fact { label: "Time by subject", text: by_subject(found) },
    Fact { label: "Grasped", text: topic_list(book, found.grasped) },
    Fact { label: "Attended, not yet grasped", text: topic_list(book, found.unsure) },
    Fact { label: "Missed, to be made up", text: topic_list(book, found.missed) },
    Fact { label: "Not yet taught", text: topic_list(book, found.untaught) },
    Fact { label: "Grasped beyond your list", text: topic_list(book, found.beyond) },
  ]

  Part {
    child: id,
    heading: if child.age is some(age) { "{child.name}, age {age}" } else { child.name },
    summary: "{hours_sentence(child, found)} {list_sentence(child, found)}",
    facts: facts.filter(fact => not fact.text.is_empty()),
    remark: child.remark,
  }
}

fn hours_sentence(child: Child, found: Report) -> Text {
  short = child.target_hours * 60 - found.minutes
  verdict = if short > 0 { "is {words.duration(short)} short of" } else { "meets" }
  "{child.name} came to {found.lessons.with_noun("lesson", "lessons")}, for {words.duration(found.minutes)} in all. "
    + "That {verdict} your target of {child.target_hours} h."
}

fn list_sentence(child: Child, found: Report) -> Text {
  if child.list.is_empty() { return "I have no list of topics from you yet." }
  "Of the {child.list.size.with_noun("topic", "topics")} on your list, {child.name} has grasped {found.grasped.size}."
}

// A topic's own name may have a comma or an "and" in it.
fn topic_list(book: Daybook, topics: [TopicId]) -> Text {
  topics.map(id => words.topic_name(book, id)).join("; ")
}

fn by_subject(found: Report) -> Text {
  Subject.all
    .filter(subject => found.tally.minutes_in(subject) > 0)
    .map(subject => "{subject.label} {words.duration(found.tally.minutes_in(subject))}")
    .join("; ")
}

pub fn Letter.plain_text(self) -> Text {
  var paragraphs: List<Text> = ["{@title}\n{@dates}", @opening]
  for part in @parts {
    paragraphs.push(
      "{part.heading}\n{part.summary}" + part.facts.map(it => "\n- {it.label}: {it.text}").join("")
    )
    if not part.remark.is_empty() { paragraphs.push(part.remark) }
  }

  paragraphs.push(@signature)
  paragraphs.join("\n\n") + "\n"
}
