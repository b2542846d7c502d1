// The form that adds a child, or changes their details and their list.
import locale
import router
import text_search
import time { Date }
import unicode
import widgets/combobox { Combobox }
import widgets/dialog
import ../parts/topic_picker { TopicPicker }
import ../random_ids
import ../rules/child { Child, Enrollment, Hours, are_in_order, max_target_hours }
import ../rules/daybook { Daybook }
import ../rules/ids { ChildId, TermId }
import ../store
import ./form_dialog { EarlierTermNote, FormDialog }
import ./merge { Draft }
import ./open_form { open_form }
import ./picks { Picks }
import ./problem { Problem, out_of_date }

// The form for an earlier term only has the child's details for that term.
type Scope = new_child | whole | enrollment

data ChildDraft {
  id: ChildId,
  // The term that the form was opened for. Another may have been started since.
  term: TermId,
  scope: Scope,
  name: Text = "",
  age: u8? = none,
  school: Text = "",
  target_hours: Int? = none,
  joined: Date? = none,
  left: Date? = none,
  list: Picks = Picks {},
  knew: Picks = Picks {},
  remark: Text = "",
}

fn ChildDraft.of(book: Daybook, term: TermId, id: ChildId) -> ChildDraft? {
  Child { name, joined, left, knew, .. } = try book.children.get(id)
  Enrollment { age, school, target_hours, list, remark } = try book.enrollment(term, id)
  ChildDraft {
    id,
    term,
    scope: if term == book.term_id { :whole } else { :enrollment },
    name,
    age,
    school,
    target_hours,
    joined,
    left,
    list: Picks { chosen: list },
    knew: Picks { chosen: knew },
    remark,
  }
}

ChildDraft is Draft {
  fn merged(self, opened: ChildDraft, book: Daybook) -> ChildDraft {
    latest = ChildDraft.of(book, @term, @id) else return self
    ChildDraft {
      ..self,
      name: merge.field(opened.name, @name, latest.name),
      age: merge.field(opened.age, @age, latest.age),
      school: merge.field(opened.school, @school, latest.school),
      target_hours: merge.field(opened.target_hours, @target_hours, latest.target_hours),
      joined: merge.field(opened.joined, @joined, latest.joined),
      left: merge.field(opened.left, @left, latest.left),
      list: @list.merged(opened.list, latest.list),
      knew: @knew.merged(opened.knew, latest.knew),
      remark: merge.field(opened.remark, @remark, latest.remark),
    }
  }
}

fn ChildDraft.child(self, book: Daybook) -> Child {
  name = unicode.trim(@name)
  if name.is_empty() { fail Problem { message: "Give the child's name." } }
  if book.has_other_child_named(@id, name) {
    fail Problem { message: "Another child has that name. Add an initial to tell them apart." }
  }

  if not are_in_order(@joined, @left) {
    fail Problem { message: "A child can't leave before they've joined." }
  }

  if @left is some(left) and book.last_came(@id) is some(day) and left < day {
    fail Problem {
      message: "{name} came to a lesson on {locale.date(day, :long)}, so can't have left before that.",
    }
  }

  Enrollment { age, school, target_hours, list, remark } = @enrollment(book)
  Child {
    name,
    school,
    target_hours,
    age,
    joined: @joined,
    left: @left,
    list,
    knew: @knew.topics(book.curriculum),
    remark,
  }
}

fn ChildDraft.enrollment(self, book: Daybook) -> Enrollment {
  school = unicode.trim(@school)
  if school.is_empty() {
    fail Problem { message: "Name the home school that gets the report." }
  }

  target_hours = Hours.of(@target_hours else -1) else fail Problem {
    message: "Give the hours that the school asks for this term, from 0 to {max_target_hours}.",
  }

  Enrollment {
    school,
    target_hours,
    age: @age,
    list: @list.topics(book.curriculum),
    remark: @remark.trim(),
  }
}

fn ChildDraft.save_in(self, edit book: Daybook) {
  if book.find_term(@term) is none { fail Problem { message: out_of_date } }
  match @scope {
    // A child who's added is never in an earlier term.
    :new_child => book.set_child(@id, @child(book))
    :whole => book.set_child_in(@term, @id, @child(book))
    :enrollment => book.set_enrollment(@term, @id, @enrollment(book))
  }
}

fn schools_like(book: Daybook, typed: Str) -> List<Text> {
  var found = List<Text>()
  for _, child in book.children {
    if text_search.contains(child.school, typed) { _ = found.push_unique(child.school) }
  }

  found
}

var opened: ChildDraft? = none

pub fn add() {
  @opened = ChildDraft {
    id: ChildId(random_ids.draw()),
    term: store.book.term_id,
    scope: :new_child,
  }
}

pub fn change(term: TermId, id: ChildId) { @opened = ChildDraft.of(store.book, term, id) }

data NeedsAsking {}

fn confirm_removal(name: Str) -> Bool {
  await dialog.confirm(
    "Remove {name} from every term?",
    "That erases {name} from earlier terms' letters too. If they've left the troupe, give their last day under Left instead.",
    accept: "Remove from every term",
    is_destructive: true,
  )
}

pub view ChildDialog() {
  if @opened is some(initial) { <ChildForm key={initial.id} initial={initial}/> }
}

view ChildForm(initial: ChildDraft) {
  var draft = initial
  live form = open_form(on.close: @opened = none)
  live is_new = not @form.own_book.children.has(initial.id)
  live is_whole = initial.scope != :enrollment
  live schools = schools_like(store.book, @draft.school)

  fn save() {
    message = "{unicode.trim(@draft.name)} has been saved."
    _ = @form.save(message, initial, @draft, (merged, book) => merged.save_in(edit book))
  }

  action remove() {
    skip if running

    (id, message) = (initial.id, "{initial.name} has been removed.")

    // The saved daybook decides whether to ask, since this tab may not have heard of a new term.
    is_removed = @form.change(message, book => {
      if book.is_in_earlier_term(id) { fail NeedsAsking {} }
      book.remove_child(id)
    }) catch NeedsAsking(_) {
      if not await confirm_removal(initial.name) { return }
      @form.change(message, book => book.remove_child(id))
    }

    if is_removed { router.push("/children") }
  }

  <FormDialog
    title={if @is_new and @is_whole { "Add a child" } else { "Edit {initial.name}" }}
    is_changed={@draft != initial}
    problem={@form.problem}
    on.save={save()}
    on.close={@opened = none}
  >
    if initial.scope != :new_child {
      <EarlierTermNote term={initial.term} what="The age, school, hours, list and remark"/>
    }
    <div class="fields">
      if @is_whole { <label>"Name" <input value={edit @draft.name}/></label> }
      <label>"Age (optional)" <input inputmode="numeric" value={edit @draft.age}/></label>
    </div>
    if @is_whole {
      <div class="fields">
        <label>"Joined (optional)" <input type="date" value={edit @draft.joined}/></label>
        <label>"Left (optional)" <input type="date" value={edit @draft.left}/></label>
      </div>
    }
    <div class="fields">
      <label>
        "Home school"
        <Combobox
          text={@draft.school}
          options={@schools}
          on.input={@draft.school = value}
          on.pick={@draft.school = value}
        >
          view row(school) { {school} }
        </Combobox>
      </label>
      <label>"Hours this term" <input inputmode="numeric" value={edit @draft.target_hours}/></label>
    </div>
    <TopicPicker
      book={@form.own_book}
      label="The school's list"
      hint={
        if @is_whole {
          "Anything that these build on will be suggested too."
        } else {
          "Later terms keep their own lists."
        }
      }
      picks={edit @draft.list}
    />
    if @is_whole {
      <TopicPicker
        book={@form.own_book}
        label="Already knew"
        hint="Topics that were grasped before this daybook began."
        picks={edit @draft.knew}
      />
    }
    <label>
      "Your remark, for the term report" <textarea value={edit @draft.remark}></textarea>
    </label>
    view buttons() {
      if @is_whole and not @is_new {
        <button type="button" class="ghost danger" on.click={remove()}>"Remove"</button>
      }
    }
  </FormDialog>
}
