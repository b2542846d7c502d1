// The form that corrects a term or starts the next. It also begins a new daybook, which needs a
// term first.
import locale
import router
import time { Date }
import ../calendar
import ../random_ids
import ../rules/daybook { Daybook, TermRefusal }
import ../rules/ids { TermId }
import ../rules/term { Term }
import ../store
import ./form_dialog { FormDialog }
import ./merge { Draft }
import ./open_form { open_form }
import ./problem { Problem, out_of_date }

table Purpose | title: Str            | when_saved: Str {
  correct     | "The term"            | "Term saved."
  start_next  | "Start the next term" | "The next term is ready."
  start_over  | "Start a new daybook" | "Your daybook is ready."
}

data TermDraft {
  purpose: Purpose,
  // The term that the form was opened for, which is the one to correct or to follow.
  id: TermId,
  name: Text = "",
  first: Date?,
  last: Date? = none,
  teacher: Text = "",
  keeps_topics: Bool = true,
}

fn TermDraft.of(book: Daybook, id: TermId) -> TermDraft? {
  Term { name, first, last } = try book.find_term(id)
  TermDraft { purpose: :correct, id, name, first, last, teacher: book.teacher }
}

TermDraft is Draft {
  fn merged(self, opened: TermDraft, book: Daybook) -> TermDraft {
    if @purpose != :correct { return self }
    latest = TermDraft.of(book, @id) else return self
    TermDraft {
      ..self,
      name: merge.field(opened.name, @name, latest.name),
      first: merge.field(opened.first, @first, latest.first),
      last: merge.field(opened.last, @last, latest.last),
      teacher: merge.field(opened.teacher, @teacher, latest.teacher),
    }
  }
}

fn TermDraft.term(self) -> Term {
  if @name.is_blank() { fail Problem { message: "Give the term a name." } }
  (some(first), some(last)) = (@first, @last)
    else fail Problem { message: "Give both of the term's dates." }
  if last < first {
    fail Problem { message: "The term can't end before it begins." }
  }

  Term { name: @name.trim(), first, last }
}

// A term that's started, or a new daybook's first, gets the id `spare`.
fn TermDraft.save_in(self, edit book: Daybook, spare: TermId, today: Date) {
  match @purpose {
    :correct => @correct_in(edit book)
    :start_next => @start_next_in(edit book, spare, today)
    :start_over => book = @new_daybook(book, spare)
  }
}

fn TermDraft.correct_in(self, edit book: Daybook) {
  book.set_term(@id, @term()) catch TermRefusal(refusal) { fail @explain(refusal, book) }
  book.teacher = @teacher.trim()
}

// The form for the next term doesn't ask for the teacher's name, so that stays as it is.
fn TermDraft.start_next_in(self, edit book: Daybook, spare: TermId, today: Date) {
  term = @term()
  if book.term_id != @id {
    fail Problem {
      message: "The terms have changed since this form was opened. Cancel, and look at them.",
    }
  }

  book.start_term(spare, term, today) catch refusal { fail @explain(refusal, book) }
}

fn TermDraft.new_daybook(self, replaced: Daybook, spare: TermId) -> Daybook {
  term = @term()
  var book = if @keeps_topics {
    replaced.with_only_topics(spare, term)
  } else {
    Daybook(spare, term)
  }

  book.teacher = @teacher.trim()
  book
}

fn TermDraft.explain(self, refusal: TermRefusal, book: Daybook) -> Problem {
  Problem {
    message: match refusal {
      :too_soon => too_soon(book.term)
      :out_of_order => out_of_order(book, self)
      :unknown_term | :id_is_taken => out_of_date
    },
  }
}

fn too_soon(current: Term) -> Text {
  "The next term can't be started until the last day of {current.name}, {locale.date(current.last, :long)}."
}

// Says where the terms on either side end and begin.
fn out_of_order(book: Daybook, draft: TermDraft) -> Text {
  own = book.find_term(draft.id) else return out_of_date
  terms = book.terms_from_newest().map(it => it.1)
  previous = if draft.purpose == :start_next {
    some(own)
  } else {
    terms.first_where(it => it.is_before(own))
  }

  var text = "Terms can't overlap or change order."
  if previous is some(it) {
    text.add(" This one has to begin after {locale.date(it.last, :long)}.")
  }

  if terms.last_where(it => own.is_before(it)) is some(next) {
    text.add(" It has to end before {locale.date(next.first, :long)}.")
  }

  text
}

var opened: TermDraft? = none

pub fn change(id: TermId) { @opened = TermDraft.of(store.book, id) }

pub fn start_next() {
  @opened = TermDraft {
    purpose: :start_next,
    id: store.book.term_id,
    first: store.book.term.last.plus_days(1),
  }
}

pub fn start_over() {
  today = calendar.read_today()
  twelve_weeks_on = today.plus_days(12 * 7 - 1)
  @opened = TermDraft {
    purpose: :start_over,
    id: store.book.term_id,
    name: "First term",
    first: today,
    last: twelve_weeks_on,
  }
}

pub view TermDialog() {
  if @opened is some(initial) { <TermForm initial={initial}/> }
}

view TermForm(initial: TermDraft) {
  var draft = initial
  live form = open_form(on.close: @opened = none)

  fn save() {
    purpose = initial.purpose
    (spare, today) = (TermId(random_ids.draw()), calendar.read_today())
    is_saved = @form.save(purpose.when_saved, initial, @draft, (merged, book) => {
      merged.save_in(edit book, spare, today)
    })

    if is_saved and purpose == :start_over { router.push("/") }
  }

  <FormDialog
    title={initial.purpose.title}
    is_changed={@draft != initial}
    problem={@form.problem}
    on.save={save()}
    on.close={@opened = none}
  >
    if initial.purpose != :start_next {
      <label>"Your name, to sign the reports" <input value={edit @draft.teacher}/></label>
    } else if calendar.today < store.book.term.last and @form.problem.is_empty() {
      <p class="alert warning">{too_soon(store.book.term)}</p>
    }
    <div class="fields">
      <label>"Term" <input value={edit @draft.name}/></label>
      <label>"First day" <input type="date" value={edit @draft.first}/></label>
      <label>"Last day" <input type="date" value={edit @draft.last}/></label>
    </div>
    match initial.purpose {
      :correct => <p class="muted">
        "Only lessons between these days count toward this term's hours. Correcting them changes no list, target or remark."
      </p>
      :start_next => <p class="muted">
        "Each child keeps their school, age and target, and their remark starts blank. Their list starts as those of its topics that they hadn't grasped by the old term's last day. Lessons, grasp and gaps carry on, and the old letters stay under Reports."
      </p>
      :start_over => {
        <label>
          <input type="checkbox" checked={edit @draft.keeps_topics}/>"Keep the topics, as a start"
        </label>
        <p class="alert warning">
          "Saving clears all the children, lessons and terms that are here now."
        </p>
      }
    }
  </FormDialog>
}
