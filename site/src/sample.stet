// An invented troupe, five weeks into its term, for a first visit to look around in.
import time { Date }
import ./rules/child { Child, Hours }
import ./rules/curriculum { Topic }
import ./rules/daybook { Daybook }
import ./rules/ids { ChildId, LessonId, TermId, TopicId }
import ./rules/lesson { Lesson, Mark, Minutes, Share }
import ./rules/subject { Subject }
import ./rules/term { Term }

pub fn daybook(term_id: TermId, today: Date) -> Daybook {
  first = today.plus_days(-35) else today
  last = today.plus_days(48) else today
  var book = Daybook(term_id, Term { name: "The northern tour", first, last })
  book.teacher = "Marguerite Vale"
  book.is_sample = true
  _ = fill(edit book) catch _ { panic("the sample breaks one of the daybook's rules") }
  book
}

fn fill(edit book: Daybook) {
  for (subject, name, bases) in topics {
    topic = Topic { name, subject, builds_on: topic_ids(bases) }
    book.set_topic(topic_id(name), topic)
  }

  for pupil in pupils { book.set_child(child_id(pupil.name), pupil.child()) }
  for at, entry in entries { book.set_lesson(LessonId(at + 1), entry.lesson(book.term)) }
}

// Each has its subject, its name and what it builds on.
const topics: List<(Subject, Text, Text)> = [
  (:maths, "Place value", ""),
  (:maths, "Adding up", "Place value"),
  (:maths, "Measuring", "Place value"),
  (:maths, "Times tables", "Adding up"),
  (:maths, "Angles", "Measuring"),
  (:maths, "Area", "Measuring, Times tables"),
  (:maths, "Fractions", "Times tables"),
  (:maths, "Percentages", "Fractions"),
  (:maths, "Ratios", "Fractions"),
  (:english, "Letter sounds", ""),
  (:english, "Sentences", "Letter sounds"),
  (:english, "Paragraphs", "Sentences"),
  (:english, "Poems", "Sentences"),
  (:english, "Writing a letter", "Paragraphs"),
  (:english, "Persuasion", "Writing a letter"),
  (:science, "Forces", ""),
  (:science, "Balance", "Forces"),
  (:science, "Gravity", "Forces"),
  (:science, "Sound", ""),
  (:science, "Levers", "Balance"),
  (:science, "Pendulums", "Gravity, Measuring"),
  (:geography, "Compass points", ""),
  (:geography, "Reading a map", "Compass points"),
  (:geography, "Planning a route", "Reading a map, Angles"),
  (:geography, "Rivers", "Reading a map"),
  (:history, "Timelines", ""),
  (:history, "The Romans", "Timelines"),
  (:languages, "French greetings", ""),
  (:languages, "French shopping", "French greetings"),
]

type Pupil {
  name: Text,
  age: u8,
  school: Text,
  hours: Hours,
  knew: Text,
  list: Text,
  remark: Text = "",
}

const pupils: List<Pupil> = [
  Pupil {
    name: "Pip",
    age: 6,
    school: "Millbrook Primary",
    hours: 14,
    knew: "",
    list: "Place value, Adding up, Measuring, Letter sounds, Sentences, Forces, Sound, Compass points",
    remark: "Pip now reads the names on the trailers aloud, whether or not anyone has asked.",
  },
  Pupil {
    name: "Yara",
    age: 7,
    school: "Scuola San Marco",
    hours: 18,
    knew: "Letter sounds",
    list: "Adding up, Measuring, Times tables, Sentences, Poems, Balance, Reading a map, Rivers, French greetings",
  },
  Pupil {
    name: "Mateo",
    age: 9,
    school: "Millbrook Primary",
    hours: 20,
    knew: "Place value, Adding up, Letter sounds, Sentences",
    list: "Measuring, Times tables, Fractions, Area, Paragraphs, Poems, Balance, Gravity, Sound, Reading a map, The Romans",
    remark: "Mateo learns fastest with something in his hands. Extra trapeze calls cost him a week.",
  },
  Pupil {
    name: "Lina",
    age: 10,
    school: "Scuola San Marco",
    hours: 24,
    knew: "Place value, Adding up, Measuring, Letter sounds, Sentences, Forces",
    list: "Times tables, Fractions, Angles, Paragraphs, Writing a letter, Balance, Gravity, Pendulums, Reading a map, Rivers, French shopping",
  },
  Pupil {
    name: "Otto",
    age: 11,
    school: "Millbrook Primary",
    hours: 26,
    knew: "Place value, Adding up, Times tables, Letter sounds, Sentences, Forces, Compass points",
    list: "Fractions, Percentages, Angles, Area, Paragraphs, Writing a letter, Gravity, Levers, Reading a map, The Romans",
  },
  Pupil {
    name: "Suki",
    age: 12,
    school: "Harbour Academy",
    hours: 26,
    knew: "Place value, Adding up, Measuring, Times tables, Letter sounds, Sentences, Paragraphs, Forces, Compass points, Timelines",
    list: "Fractions, Percentages, Ratios, Angles, Persuasion, Levers, Pendulums, Planning a route, French shopping",
    remark: "Suki explains things to the younger ones, and understands them better for it.",
  },
  Pupil {
    name: "Remy",
    age: 14,
    school: "Harbour Academy",
    hours: 26,
    knew: "Place value, Adding up, Measuring, Times tables, Fractions, Letter sounds, Sentences, Paragraphs, Forces, Compass points, Timelines, French greetings",
    list: "Percentages, Ratios, Angles, Persuasion, Levers, Pendulums, Planning a route, The Romans",
  },
]

fn Pupil.child(self) -> Child {
  Child {
    name: @name,
    age: @age,
    school: @school,
    target_hours: @hours,
    list: topic_ids(@list),
    knew: topic_ids(@knew),
    remark: @remark,
  }
}

// `day` counts from the start of the term. In `roll`, a child who understood has a "!".
type Entry { day: Int, topic: Text, minutes: Minutes, roll: Text, note: Text, share: Share? }

fn entry(
  day: Int,
  topic: Str,
  minutes: Minutes,
  roll: Str,
  note: Str = "",
  share: Share? = none,
) -> Entry {
  Entry { day, topic, minutes, roll, note, share }
}

fn with_some(subject: Subject, minutes: Minutes) -> Share { Share { subject, minutes } }

const entries: List<Entry> = [
  entry(0, "Place value", 30, "Pip Yara!", "Bundled the raffle tickets into tens."),
  entry(0, "Times tables", 40, "Mateo Lina! Otto!"),
  entry(1, "Forces", 40, "Pip! Yara! Mateo! Lina Otto", "Watched the king poles go up."),
  entry(2, "Letter sounds", 25, "Pip Yara"),
  entry(
    3,
    "Compass points",
    45,
    "Pip Yara! Mateo! Lina! Otto Suki Remy",
    "A treasure hunt around the lot.",
    with_some(:health, 15),
  ),
  entry(4, "Writing a letter", 45, "Suki! Remy!", "Letters home to Harbour Academy."),
  entry(7, "Place value", 25, "Pip! Yara"),
  entry(
    7,
    "Measuring",
    45,
    "Yara Mateo! Lina Otto! Suki Remy",
    "The ring really is 13 metres across.",
  ),
  entry(8, "Paragraphs", 40, "Mateo Lina! Otto!"),
  entry(
    9,
    "Balance",
    50,
    "Yara! Mateo! Lina! Otto! Suki! Remy!",
    "On the low wire, with and without the pole.",
    with_some(:health, 20),
  ),
  entry(10, "French greetings", 30, "Pip Yara! Lina! Suki! Remy"),
  entry(11, "Times tables", 35, "Mateo! Lina Otto", "Counted the seats by rows."),
  entry(14, "Letter sounds", 30, "Pip!"),
  entry(
    14,
    "Angles",
    45,
    "Lina! Otto Suki! Remy!",
    "Guy ropes and a cardboard protractor.",
    with_some(:science, 15),
  ),
  entry(15, "Adding up", 30, "Pip Yara!", "Took the popcorn money."),
  entry(
    16,
    "Timelines",
    40,
    "Mateo! Lina! Otto! Suki Remy",
    "Five generations of the Bellini family.",
  ),
  entry(17, "Reading a map", 50, "Yara Lina! Suki! Remy!", "In the cab, on the way over the moor."),
  entry(18, "Sentences", 30, "Pip Yara!"),
  entry(21, "Fractions", 45, "Lina Suki! Remy", "Cut the interval cake three different ways."),
  entry(
    22,
    "Levers",
    50,
    "Otto! Suki! Remy!",
    "The teeterboard, with sandbags.",
    with_some(:maths, 20),
  ),
  entry(23, "Poems", 35, "Pip Yara! Lina! Otto"),
  entry(24, "Gravity", 40, "Lina! Suki! Remy!", "Dropped clubs and scarves from the platform."),
  entry(25, "Adding up", 30, "Pip! Yara"),
  entry(
    28,
    "The Romans",
    60,
    "Mateo! Lina Otto! Suki Remy!",
    "Walked along the wall before the matinee.",
    with_some(:geography, 20),
  ),
  entry(29, "Percentages", 40, "Otto Suki Remy!", "How full was Saturday's house?"),
  entry(30, "Writing a letter", 40, "Lina! Otto! Suki"),
  entry(31, "Sentences", 25, "Pip! Yara"),
  entry(
    32,
    "Persuasion",
    50,
    "Otto Suki! Remy",
    "Wrote and painted next week's poster.",
    with_some(:arts, 25),
  ),
  entry(
    34,
    "French shopping",
    35,
    "Yara Lina! Suki! Remy",
    "Madame Dufresne kept a stall for us.",
    with_some(:maths, 10),
  ),
]

// The show moves on each week.
const towns: List<Text> = ["Skipton", "Ripon", "Whitby", "Durham", "Hexham"]

fn Entry.lesson(self, term: Term) -> Lesson {
  var marks = Map<ChildId, Mark>()
  for word in @roll.words() {
    (name, rest) = word.cut('!')
    marks[child_id(name)] = if rest is none { :came } else { :understood }
  }

  Lesson {
    date: term.first.plus_days(@day) else term.first,
    topic: topic_id(@topic),
    minutes: @minutes,
    marks,
    share: @share,
    town: towns[@day / 7],
    note: @note,
  }
}

fn topic_id(name: Str) -> TopicId {
  TopicId(1 + (topics.find_where(topic => topic.1 == name) else panic("no such sample topic")))
}

fn topic_ids(names: Str) -> List<TopicId> {
  if names.is_empty() { [] } else { names.split(',').list().map(name => topic_id(name.trim())) }
}

fn child_id(name: Str) -> ChildId {
  ChildId(1 + (pupils.find_where(pupil => pupil.name == name) else panic("no such sample child")))
}
