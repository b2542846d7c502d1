// One lesson as the teacher logged it, and how its minutes are divided between subjects.
import json { Json }
import time { Date }
import ./ids { ChildId, TopicId }
import ./subject { Subject }

pub const max_minutes = 24 * 60

pub type Minutes = Int where 1 <= it <= max_minutes

// A child who wasn't there has no mark, so nobody can understand a lesson without coming to it.
pub type Mark = came | understood

// The part of a lesson that counts toward a second subject. The rest goes to its topic's subject.
pub data Share { subject: Subject, minutes: Minutes }

pub data Lesson {
  date: Date,
  topic: TopicId,
  minutes: Minutes,
  marks: Map<ChildId, Mark>,
  // The minutes of each child who came for less than the whole lesson.
  stays: Map<ChildId, Minutes> = Map(),
  share: Share? = none,
  town: Text = "",
  note: Text = "",
}
  where (share?.minutes else 0) < minutes
    and stays.all((child, stayed) => marks.has(child) and stayed < minutes)

Mark is Json
Share is Json
Lesson is Json

pub fn Lesson.was_attended_by(self, child: ChildId) -> Bool { @marks.has(child) }

pub fn Lesson.was_understood_by(self, child: ChildId) -> Bool {
  @marks.get(child) is some(:understood)
}

// All that the lesson says, apart from who was there and for how long.
pub spec fn Lesson.without_roll(self) -> Lesson { Lesson { ..self, marks: Map(), stays: Map() } }

// The minutes that the child was there.
pub fn Lesson.minutes_of(self, child: ChildId) -> Int {
  claim if @stays.get(child) is some(stayed) { result == stayed }
  claim if @marks.has(child) and not @stays.has(child) { result == @minutes }

  // A child never earns more than the lesson lasted, and earns none just if they were away.
  claim 0 <= result <= @minutes
  claim (result == 0) == not @marks.has(child)

  if @was_attended_by(child) { @stays.get(child) else @minutes } else { 0 }
}

// The minutes that count toward `subject`, given that the lesson's topic belongs to `main`.
pub fn Lesson.minutes_in(self, subject: Subject, main: Subject) -> Int {
  claim 0 <= result <= @minutes
  claim (result > 0) == (subject == main or @share?.subject == subject)
  claim if @share is some(share) and subject == share.subject and subject != main {
    result == share.minutes
  }

  @part_of(@minutes, subject, main)
}

// The part of a stay that counts toward `subject`. Nothing says when the child came or went, so
// their minutes are divided in the lesson's own proportions.
pub fn Lesson.part_of(self, stayed: Int, subject: Subject, main: Subject) -> Int {
  require 0 <= stayed <= @minutes

  shared = Int(@share?.minutes else 0) * stayed / @minutes
  as_main = if subject == main { stayed - shared } else { 0 }
  as_second = if @share?.subject == subject { shared } else { 0 }
  as_main + as_second
}

// This holds even if the topic has since been moved into the lesson's second subject.
pub proof fn no_minute_is_doubled_or_lost(lesson: Lesson, main: Subject) {
  claim Subject.all.sum(subject => lesson.minutes_in(subject, main)) == lesson.minutes
}

// A child's parts add up to their stay, and no subject gives them more than was taught in it.
pub proof fn a_stay_is_divided_fairly(lesson: Lesson, child: ChildId, main: Subject) {
  spec stayed = lesson.minutes_of(child)
  claim Subject.all.sum(subject => lesson.part_of(stayed, subject, main)) == stayed
  claim every subject: Subject {
    0 <= lesson.part_of(stayed, subject, main) <= lesson.minutes_in(subject, main)
  }
}
