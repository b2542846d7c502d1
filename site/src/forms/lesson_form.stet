// The form that logs a lesson, or corrects one. Any screen can open it.
import text_search
import time { Date }
import widgets/combobox { Combobox }
import ../calendar
import ../parts/tags { ChildTag, SubjectOf, SubjectTag }
import ../random_ids
import ../rehearsals
import ../rules/daybook { Daybook }
import ../rules/ids { ChildId, LessonId, TopicId }
import ../rules/lesson { Mark }
import ../rules/progress
import ../store
import ../words
import ./form_dialog { FormDialog, SubjectOptions }
import ./lesson_draft { LessonDraft, Proportion }
import ./open_form { open_form }

var opened: LessonDraft? = none

pub fn start(topic: TopicId? = none, expected: [ChildId] = []) {
  today = calendar.read_today()
  @opened = LessonDraft {
    id: LessonId(random_ids.draw()),
    date: today,
    topic_name: topic.map(id => words.topic_name(store.book, id)) else "",
    named: topic,
    marks: lesson_draft.first_marks(expected, rehearsals.away_on(today)),
    town: store.book.lessons.values().sorted_by(it => it.date).last()?.town else "",
  }
}

pub fn correct(id: LessonId) {
  @opened = store.book.lessons.get(id).map(lesson => LessonDraft.of(store.book, id, lesson))
}

pub view LessonDialog() {
  if @opened is some(initial) { <LessonForm key={initial.id} initial={initial}/> }
}

view LessonForm(initial: LessonDraft) {
  var draft = initial
  live form = open_form(on.close: @opened = none)
  live is_logged = @form.own_book.lessons.has(initial.id)

  // Unlike the other forms, this one's fields all read `store.book`. So once the daybook has been
  // replaced, its roll has the new one's children, though it can't be saved.
  live topic = @draft.topic(store.book)

  fn save() {
    (spare, today) = (TopicId(random_ids.draw()), calendar.read_today())
    _ = @form.save("Lesson saved.", initial, @draft, (merged, book) => {
      merged.save_in(edit book, spare, today)
    })
  }

  fn delete() {
    id = initial.id
    _ = @form.change("Lesson deleted.", book => book.remove_lesson(id))
  }

  <FormDialog
    title={if @is_logged { "Correct a lesson" } else { "Log a lesson" }}
    is_changed={@draft != initial}
    problem={@form.problem}
    on.save={save()}
    on.close={@opened = none}
  >
    <TopicField draft={edit @draft} topic={@topic}/>
    <div class="fields">
      <label>"Date" <input type="date" value={edit @draft.date}/></label>
      <label>"Minutes" <input inputmode="numeric" value={edit @draft.minutes}/></label>
      <label>"Town" <input value={edit @draft.town}/></label>
    </div>
    if @draft.date is some(day) and not store.book.term.has(day) {
      <p class="warning">
        "That day is outside the term, so it won't count toward this term's hours."
      </p>
    }
    <Roll draft={edit @draft} topic={@topic} day={@draft.date else calendar.today}/>
    <ShareFields draft={edit @draft}/>
    <label>
      "Note"
      <textarea placeholder="What you did, and how it went" value={edit @draft.note}></textarea>
    </label>
    view buttons() {
      if @is_logged {
        <button type="button" class="ghost danger" on.click={delete()}>"Delete"</button>
      }
    }
  </FormDialog>
}

view TopicField(edit draft: LessonDraft, topic: TopicId?) {
  live matches = store.book.curriculum.in_teaching_order().filter(id => {
    text_search.contains(words.topic_name(store.book, id), @draft.topic_name.trim())
  })

  <label>
    "Topic"
    <Combobox
      placeholder="Choose a topic, or name a new one"
      text={@draft.topic_name}
      options={@matches}
      on.input={@draft.name_topic(store.book, value)}
      on.pick={@draft.pick_topic(store.book, value)}
    >
      view row(id) {
        <span>{words.topic_name(store.book, id)}</span> <SubjectOf topic={id}/>
      }
    </Combobox>
  </label>
  if topic is none and not @draft.topic_name.is_blank() {
    <label>
      "Subject of this new topic"
      <select value={edit @draft.new_subject}><SubjectOptions/></select>
    </label>
  }
}

view Roll(edit draft: LessonDraft, topic: TopicId?, day: Date) {
  <div class="roll" role="group" aria-label="Who came">
    <p>
      <b>"Who came? "</b>
      <span class="muted">
        "Coming earns minutes. Only “Understood” marks the topic as grasped. "
        "Leave a child's minutes blank if they were there for all of it."
      </span>
    </p>
    for id, child in store.book.children {
      // A child who had left is only here if their mark has to be taken off.
      has_left = child.had_left_before(day)
      if has_left and not @draft.marks.has(id) { continue }
      detail = if has_left {
        "had left by then"
      } else {
        topic.map(it => hint(store.book, id, it)) else ""
      }
      <div class="pupil">
        <ChildTag id={id} detail={detail}/>
        <div class="segmented">
          for (label, mark) in choices key label {
            <button
              type="button"
              data-mark={mark?.name}
              aria-label="{child.name}: {label}"
              aria-pressed={@draft.marks.get(id) == mark}
              disabled={has_left and mark is not none}
              on.click={@draft.set_mark(id, mark)}
            >
              {label}
            </button>
          }
        </div>
        if @draft.marks.has(id) {
          <input
            inputmode="numeric"
            aria-label="{child.name}: Minutes there"
            placeholder="min"
            value={@draft.typed_stay(id)}
            on.input={@draft.type_stay(id, value)}
          />
        }
      </div>
    }
  </div>
}

const choices: List<(Text, Mark?)> = [("Away", none), ("Came", :came), ("Understood", :understood)]

fn hint(book: Daybook, child: ChildId, topic: TopicId) -> Text {
  if book.has_grasped(child, topic) { return "has grasped it" }
  missing = progress.waits_for(book, child, topic)
  if not missing.is_empty() { return "hasn't grasped {words.topic_names(book, missing)}" }
  if progress.needs(book, child).has(topic) {
    "needs it, and is ready"
  } else {
    "not on their list"
  }
}

view ShareFields(edit draft: LessonDraft) {
  live main = @draft.main_subject(store.book)

  <label>
    "Second subject"
    <select value={edit @draft.second_subject}>
      <option value="">"None"</option>
      <SubjectOptions/>
    </select>
  </label>
  if @draft.second_subject == @main {
    <p class="muted">"That's the topic's own subject, so it gets all the minutes."</p>
  } else if @draft.share(store.book) is some(share) and @draft.minutes is some(minutes) {
    <div class="division">
      <SubjectTag subject={share.subject} detail={words.duration(share.minutes)}/>
      <input
        type="range"
        aria-label="Minutes for {share.subject.label}"
        min="1"
        max={minutes - 1}
        value={Int(share.minutes)}
        on.input={@draft.proportion = Proportion { part: value, whole: minutes }}
      />
      <SubjectTag subject={@main} detail={words.duration(minutes - share.minutes)}/>
    </div>
  }
}
