// The form that adds a topic or changes one, and says whose lists it's on.
import unicode
import ../parts/topic_picker { TopicPicker }
import ../random_ids
import ../rules/curriculum { Topic, TopicRefusal }
import ../rules/daybook { Daybook, Refusal }
import ../rules/ids { ChildId, TermId, TopicId }
import ../rules/subject { Subject }
import ../store
import ../words
import ./form_dialog { EarlierTermNote, FormDialog, SubjectOptions }
import ./merge { Draft }
import ./open_form { open_form }
import ./picks { Picks }
import ./problem { Problem, out_of_date }

data TopicDraft {
  id: TopicId,
  // The term whose lists the form was opened for. Another may have been started since.
  term: TermId,
  name: Text = "",
  subject: Subject = :maths,
  bases: Picks = Picks {},
  listed_for: Set<ChildId> = Set(),
}

fn TopicDraft.of(book: Daybook, term: TermId, id: TopicId) -> TopicDraft? {
  Topic { name, subject, builds_on } = try book.curriculum.topics.get(id)
  listed_for = Set.of(
    book.children.keys()
      .filter(child => book.enrollment(term, child) is some(it) and it.list.has(id))
  )
  TopicDraft { id, term, name, subject, bases: Picks { chosen: builds_on }, listed_for }
}

TopicDraft is Draft {
  fn merged(self, opened: TopicDraft, book: Daybook) -> TopicDraft {
    latest = TopicDraft.of(book, @term, @id) else return self
    children = book.children.keys().filter(child => {
      merge.field(
        opened.listed_for.has(child),
        @listed_for.has(child),
        latest.listed_for.has(child),
      )
    })

    TopicDraft {
      id: @id,
      term: @term,
      name: merge.field(opened.name, @name, latest.name),
      subject: merge.field(opened.subject, @subject, latest.subject),
      bases: @bases.merged(opened.bases, latest.bases),
      listed_for: Set.of(children),
    }
  }
}

fn TopicDraft.save_in(self, edit book: Daybook) {
  if book.find_term(@term) is none { fail Problem { message: out_of_date } }
  name = unicode.trim(@name)
  if name.is_empty() { fail Problem { message: "Give the topic a name." } }
  builds_on = @bases.topics(book.curriculum)
  book.set_topic(@id, Topic { name, subject: @subject, builds_on }) catch e {
    fail Problem {
      message: match e {
        Refusal(:name_is_taken) => "Another topic has that name."
        TopicRefusal(:circle) =>
          "That would make a circle, in which this topic has to be grasped before itself."
        else => out_of_date
      },
    }
  }

  book.list_for(@term, @id, @listed_for)
}

fn delete_from(edit book: Daybook, id: TopicId) {
  book.remove_topic(id) catch e {
    later = words.topic_names(book, book.curriculum.built_on(id))
    fail Problem {
      message: match e {
        Refusal(:topic_was_listed) =>
          "This topic is on a list from an earlier term, so it has to stay."
        Refusal(_) =>
          "This topic has been taught. Delete its lessons first, if they were a mistake."
        TopicRefusal(_) => "This topic leads on to {later}, so it has to stay."
      },
    }
  }
}

var opened: TopicDraft? = none

pub fn add() {
  @opened = TopicDraft { id: TopicId(random_ids.draw()), term: store.book.term_id }
}

pub fn change(id: TopicId) { @opened = TopicDraft.of(store.book, store.book.term_id, id) }

pub view TopicDialog() {
  if @opened is some(initial) { <TopicForm key={initial.id} initial={initial}/> }
}

view TopicForm(initial: TopicDraft) {
  var draft = initial
  live form = open_form(on.close: @opened = none)
  live is_new = not @form.own_book.curriculum.topics.has(initial.id)

  fn save() {
    _ = @form.save("Topic saved.", initial, @draft, (merged, book) => merged.save_in(edit book))
  }

  fn delete() {
    id = initial.id
    _ = @form.change("Topic deleted.", book => delete_from(edit book, id))
  }

  <FormDialog
    title={if @is_new { "Add a topic" } else { "Edit {initial.name}" }}
    is_changed={@draft != initial}
    problem={@form.problem}
    on.save={save()}
    on.close={@opened = none}
  >
    <div class="fields">
      <label>"Name" <input value={edit @draft.name}/></label>
      <label>"Subject" <select value={edit @draft.subject}><SubjectOptions/></select></label>
    </div>
    <TopicPicker
      book={@form.own_book}
      label="Builds on"
      hint="A child is only suggested for this topic once they've grasped all of these."
      picks={edit @draft.bases}
      except={initial.id}
    />
    if not @form.own_book.children.is_empty() {
      <ListedFor book={@form.own_book} term={initial.term} children={edit @draft.listed_for}/>
    }
    view buttons() {
      if not @is_new {
        <button type="button" class="ghost danger" on.click={delete()}>"Delete"</button>
      }
    }
  </FormDialog>
}

view ListedFor(book: Daybook, term: TermId, edit children: Set<ChildId>) {
  <EarlierTermNote term={term} what="The lists"/>
  <fieldset>
    <legend>"On the list of"</legend>
    <div class="row">
      for id, child in book.children {
        if book.enrollment(term, id) is none { continue }
        <label>
          <input
            type="checkbox"
            checked={@children.has(id)}
            on.change={if checked { _ = @children.add(id) } else { _ = @children.swap_remove(id) }}
          />
          {child.name}
        </label>
      }
    </div>
  </fieldset>
}
