// The form that sets the term's dates. It also begins a new daybook, which needs a term first.
import router
import time { Date }
import ../rules/daybook { Daybook }
import ../rules/term { Term }
import ../store
import ./form_dialog { FormDialog, Problem }
import ./merge

data TermDraft {
  name: Text,
  first: Date?,
  last: Date?,
  teacher: Text = "",
  starts_over: Bool = false,
  keeps_topics: Bool = true,
}

fn TermDraft.of(book: Daybook) -> TermDraft {
  Term { name, first, last } = book.term
  TermDraft { name, first, last, teacher: book.teacher }
}

fn TermDraft.merged(self, opened: TermDraft, book: Daybook) -> TermDraft {
  if @starts_over { return self }
  latest = TermDraft.of(book)
  TermDraft {
    name: merge.field(opened.name, @name, latest.name),
    first: merge.field(opened.first, @first, latest.first),
    last: merge.field(opened.last, @last, latest.last),
    teacher: merge.field(opened.teacher, @teacher, latest.teacher),
  }
}

fn TermDraft.save_in(self, edit book: Daybook) {
  if @name.is_blank() { fail Problem { message: "Give the term a name." } }
  (some(first), some(last)) = (@first, @last)
    else fail Problem { message: "Give both of the term's dates." }
  if last < first {
    fail Problem { message: "The term can't end before it begins." }
  }

  term = Term { name: @name.trim(), first, last }
  if @starts_over {
    book = if @keeps_topics { book.with_only_topics() } else { Daybook(term) }
  }

  book.set_term(book.term_id, term) catch _ {
    fail Problem { message: "Terms can't overlap or change order." }
  }

  book.teacher = @teacher.trim()
}

var opened: TermDraft? = none

pub fn change() { @opened = TermDraft.of(store.book) }

pub fn start_over() {
  twelve_weeks_on = store.today.plus_days(12 * 7 - 1)
  @opened = TermDraft {
    name: "First term",
    first: store.today,
    last: twelve_weeks_on,
    starts_over: true,
  }
}

pub view TermDialog() {
  if @opened is some(initial) { <TermForm initial={initial}/> }
}

view TermForm(initial: TermDraft) {
  var draft = initial
  var problem = ""

  fn save() {
    (entered, at_first) = (copy @draft, copy initial)
    message = if entered.starts_over { "Your daybook is ready." } else { "Term saved." }
    store.change(message, book => entered.merged(at_first, book).save_in(edit book)) catch found {
      @problem = found.message
      return
    }

    @opened = none
    if entered.starts_over { router.push("/") }
  }

  <FormDialog
    title={if initial.starts_over { "Start a new daybook" } else { "The term" }}
    is_changed={@draft != initial}
    problem={@problem}
    on.save={save()}
    on.close={@opened = none}
  >
    <label>"Your name, to sign the reports" <input value={edit @draft.teacher}/></label>
    <div class="fields">
      <label>"Term" <input value={edit @draft.name}/></label>
      <label>"First day" <input type="date" value={edit @draft.first}/></label>
      <label>"Last day" <input type="date" value={edit @draft.last}/></label>
    </div>
    if initial.starts_over {
      <label>
        <input type="checkbox" checked={edit @draft.keeps_topics}/>"Keep the topics, as a start"
      </label>
      <p class="alert warning">"Saving clears all the children and lessons that are here now."</p>
    } else {
      <p class="muted">
        "Only lessons between these days count toward the hours. Lessons, lists, targets and remarks are all kept, and what a child has grasped carries over."
      </p>
    }
  </FormDialog>
}
