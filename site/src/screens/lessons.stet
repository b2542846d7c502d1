// The daybook itself: every lesson, day by day, with the latest first.
import icons { Icon }
import locale
import text_search
import time { Date }
import ../calendar
import ../forms/lesson_form
import ../frame { Frame }
import ../parts/tags { SubjectTag }
import ../rules/daybook { Daybook }
import ../rules/ids { ChildId, LessonId }
import ../rules/lesson { Lesson, Mark }
import ../rules/subject { Subject }
import ../store
import ../words

const days_at_a_time = 30

data Entry { key id: LessonId, lesson: Lesson }
data Day { key date: Date, entries: List<Entry> }

fn days_matching(book: Daybook, search: Str) -> List<Day> {
  var by_date = Map<Date, List<Entry>>()
  for id, lesson in book.lessons {
    if mentions(book, lesson, search) {
      by_date.get_or_insert(lesson.date, []).push(Entry { id, lesson })
    }
  }

  by_date.map((date, entries) => Day { date, entries }).sorted_by(day => day.date).reversed()
}

fn mentions(book: Daybook, lesson: Lesson, search: Str) -> Bool {
  if search.is_empty() { return true }
  texts = [words.topic_name(book, lesson.topic), lesson.town, lesson.note]
  texts.any(text => text_search.contains(text, search))
    or lesson.marks.any((child, _) => text_search.contains(words.child_name(book, child), search))
}

view Lessons(edit search: Text = "") at "/lessons" in Frame {
  var days_shown = days_at_a_time
  live days = days_matching(store.book, @search.trim())
  live this_term = store.book.lessons.values().filter(lesson => store.book.term.has(lesson.date))
  live taught = words.duration(@this_term.sum(lesson => Int(lesson.minutes)))

  <title>"Lessons · Circus School Daybook"</title>
  <header>
    <hgroup>
      <h1>"Lessons"</h1>
      <p>"{@this_term.size.with_noun("lesson", "lessons")} this term, {@taught} in all"</p>
    </hgroup>
    <input
      type="search"
      aria-label="Search"
      placeholder="Topic, child, town or note"
      value={edit @search}
    />
  </header>
  if @days.is_empty() {
    <div class="empty">
      <Icon name={icons.notebook_pen}/>
      if store.book.lessons.is_empty() {
        <p>"No lessons yet. Log the first one when you've taught it."</p>
      } else {
        <p>"No lesson mentions “{@search.trim()}”."</p>
      }
    </div>
  }
  <div class="journal">
    for day in @days[..min(@days.size, @days_shown)] { <DayPage day={day}/> }
  </div>
  if @days.size > @days_shown {
    <button on.click={@days_shown += days_at_a_time}>"Show earlier lessons"</button>
  }
}

view DayPage(day: Day) {
  <section class="day">
    <h2>
      {locale.date(
        day.date,
        if day.date.year == calendar.today.year { :month_and_day } else { :medium },
      )}
      <small>
        {locale.date(day.date, :weekday)}
        if not store.book.term.has(day.date) { ", outside the term" }
      </small>
    </h2>
    <div class="entries">
      for entry in day.entries { <LessonCard id={entry.id} lesson={entry.lesson}/> }
    </div>
  </section>
}

view LessonCard(id: LessonId, lesson: Lesson) {
  topic = store.book.curriculum.topics.get(lesson.topic) else return

  <article class="lesson" data-subject={topic.subject.name}>
    <header>
      <h3>{topic.name}</h3>
      for subject in Subject.all.sorted_by(it => it != topic.subject) {
        minutes = lesson.minutes_in(subject, topic.subject)
        if minutes > 0 {
          <SubjectTag subject={subject} detail={words.duration(minutes)}/>
        }
      }
      <button
        class="ghost icon end"
        aria-label="Correct {topic.name} on {words.short_date(lesson.date)}"
        on.click={lesson_form.correct(id)}
      >
        <Icon name={icons.pencil}/>
      </button>
    </header>
    if not lesson.note.is_empty() { <p class="note">{lesson.note}</p> }
    <footer>
      <Marked lesson={lesson} mark={:understood} label="Understood" icon={icons.check}/>
      <Marked lesson={lesson} mark={:came} label="Came" icon={icons.armchair}/>
      if not lesson.town.is_empty() {
        <p class="town end"><Icon name={icons.map_pin}/>{lesson.town}</p>
      }
    </footer>
  </article>
}

view Marked(lesson: Lesson, mark: Mark, label: Str, icon: icons.Drawing) {
  children = store.book.children.keys().filter(child => lesson.marks.get(child) == mark)
  names = children.map(child => name_and_stay(store.book, lesson, child))

  if children.is_empty() { return }
  <p class={mark.name}><Icon name={icon}/>"{label}: {locale.list(names)}"</p>
}

fn name_and_stay(book: Daybook, lesson: Lesson, child: ChildId) -> Text {
  name = words.child_name(book, child)
  stayed = lesson.stays.get(child) else return name
  "{name} ({words.duration(stayed)})"
}
