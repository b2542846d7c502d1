// The form that adds a child, or changes their details and their list.
import locale
import router
import text_search
import time { Date }
import unicode
import widgets/combobox { Combobox }
import ../parts/topic_picker { TopicPicker }
import ../rules/child { Child, Hours, are_in_order, max_target_hours }
import ../rules/daybook { Daybook }
import ../rules/ids { ChildId }
import ../store
import ./form_dialog { FormDialog, Problem }
import ./merge
import ./picks { Picks }

data ChildDraft {
  id: ChildId,
  name: Text = "",
  age: u8? = none,
  school: Text = "",
  target_hours: Int? = none,
  joined: Date? = none,
  left: Date? = none,
  list: Picks = Picks {},
  knew: Picks = Picks {},
  remark: Text = "",
}

fn ChildDraft.of(book: Daybook, id: ChildId) -> ChildDraft? {
  Child { name, age, school, target_hours, joined, left, list, knew, remark } =
    try book.children.get(id)
  ChildDraft {
    id,
    name,
    age,
    school,
    target_hours,
    joined,
    left,
    list: Picks { chosen: list },
    knew: Picks { chosen: knew },
    remark,
  }
}

fn ChildDraft.merged(self, opened: ChildDraft, book: Daybook) -> ChildDraft {
  latest = ChildDraft.of(book, @id) else return self
  ChildDraft {
    id: @id,
    name: merge.field(opened.name, @name, latest.name),
    age: merge.field(opened.age, @age, latest.age),
    school: merge.field(opened.school, @school, latest.school),
    target_hours: merge.field(opened.target_hours, @target_hours, latest.target_hours),
    joined: merge.field(opened.joined, @joined, latest.joined),
    left: merge.field(opened.left, @left, latest.left),
    list: @list.merged(opened.list, latest.list),
    knew: @knew.merged(opened.knew, latest.knew),
    remark: merge.field(opened.remark, @remark, latest.remark),
  }
}

fn ChildDraft.child(self, book: Daybook) -> Child {
  (name, school) = (unicode.trim(@name), unicode.trim(@school))
  if name.is_empty() { fail Problem { message: "Give the child's name." } }
  if book.has_other_child_named(@id, name) {
    fail Problem { message: "Another child has that name. Add an initial to tell them apart." }
  }

  if not are_in_order(@joined, @left) {
    fail Problem { message: "A child can't leave before they've joined." }
  }

  if @left is some(left) and book.last_came(@id) is some(day) and left < day {
    fail Problem {
      message: "{name} came to a lesson on {locale.date(day, :long)}, so can't have left before that.",
    }
  }

  if school.is_empty() {
    fail Problem { message: "Name the home school that gets the report." }
  }

  target_hours = Hours.of(@target_hours else -1) else fail Problem {
    message: "Give the hours that the school asks for this term, from 0 to {max_target_hours}.",
  }

  Child {
    name,
    school,
    target_hours,
    age: @age,
    joined: @joined,
    left: @left,
    list: @list.topics(book.curriculum),
    knew: @knew.topics(book.curriculum),
    remark: @remark.trim(),
  }
}

fn schools_like(book: Daybook, typed: Str) -> List<Text> {
  var found = List<Text>()
  for _, child in book.children {
    if text_search.contains(child.school, typed) { _ = found.push_unique(child.school) }
  }

  found
}

var opened: ChildDraft? = none

pub fn add() { @opened = ChildDraft { id: ChildId(store.new_id()) } }

pub fn change(id: ChildId) { @opened = ChildDraft.of(store.book, id) }

fn remove(id: ChildId, name: Str) {
  store.change("{name} has been removed.", book => book.remove_child(id))
  @opened = none
  router.push("/children")
}

pub view ChildDialog() {
  if @opened is some(initial) { <ChildForm key={initial.id} initial={initial}/> }
}

view ChildForm(initial: ChildDraft) {
  var draft = initial
  var problem = ""
  live is_new = not store.book.children.has(initial.id)
  live schools = schools_like(store.book, @draft.school)

  fn save() {
    (entered, at_first) = (copy @draft, copy initial)
    store.change("{unicode.trim(entered.name)} has been saved.", book => {
      child = entered.merged(at_first, book).child(book)
      book.set_child(entered.id, child)
    }) catch e {
      @problem = match e {
        Problem(found) => found.message
        else => form_dialog.out_of_date
      }

      return
    }

    @opened = none
  }

  <FormDialog
    title={if @is_new { "Add a child" } else { "Edit {initial.name}" }}
    is_changed={@draft != initial}
    problem={@problem}
    on.save={save()}
    on.close={@opened = none}
  >
    <div class="fields">
      <label>"Name" <input value={edit @draft.name}/></label>
      <label>"Age (optional)" <input inputmode="numeric" value={edit @draft.age}/></label>
    </div>
    <div class="fields">
      <label>"Joined (optional)" <input type="date" value={edit @draft.joined}/></label>
      <label>"Left (optional)" <input type="date" value={edit @draft.left}/></label>
    </div>
    <div class="fields">
      <label>
        "Home school"
        <Combobox
          text={@draft.school}
          options={@schools}
          on.input={@draft.school = value}
          on.pick={@draft.school = value}
        >
          view row(school) { {school} }
        </Combobox>
      </label>
      <label>"Hours this term" <input inputmode="numeric" value={edit @draft.target_hours}/></label>
    </div>
    <TopicPicker
      label="The school's list"
      hint="Anything that these build on will be suggested too."
      picks={edit @draft.list}
    />
    <TopicPicker
      label="Already knew"
      hint="Topics that were grasped before this daybook began."
      picks={edit @draft.knew}
    />
    <label>
      "Your remark, for the term report" <textarea value={edit @draft.remark}></textarea>
    </label>
    view buttons() {
      if not @is_new {
        <button type="button" class="ghost danger" on.click={remove(initial.id, initial.name)}>
          "Remove"
        </button>
      }
    }
  </FormDialog>
}
