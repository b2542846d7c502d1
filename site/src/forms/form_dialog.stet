// The dialog around each form. It asks before it throws away anything that has been entered.
import widgets/dialog
import ../parts/unsaved_work { UnsavedWork }
import ../rules/ids { TermId }
import ../rules/subject { Subject }
import ../store
import ../words

pub view FormDialog(
  title: Str,
  is_changed: Bool,
  problem: Str,
  on.save,
  on.close,
  children: view(),
  buttons: view(),
) {
  action close() {
    skip if running

    if is_changed and not await confirm_discard() { return }
    await on.close()
  }

  if is_changed { <UnsavedWork/> }
  <dialog.AlertDialog role="dialog" class="form-dialog" aria-label={title} on.close={close()}>
    <form on.submit={on.save()}>
      <h2>{title}</h2>
      children()
      <div class="ending">
        if not problem.is_empty() { <p class="alert danger" role="alert">{problem}</p> }
        <footer>
          buttons()
          <button type="button" class="end" on.click={close()}>"Cancel"</button>
          <button class="primary">"Save"</button>
        </footer>
      </div>
    </form>
  </dialog.AlertDialog>
}

fn confirm_discard() -> Bool {
  await dialog.confirm(
    "Discard what you've entered?",
    accept: "Discard",
    decline: "Keep editing",
    is_destructive: true,
  )
}

pub view EarlierTermNote(term: TermId, what: Str) {
  if store.book.earlier.has(term) {
    <p class="alert">"{what} here are for {words.term_name(store.book, term)} alone."</p>
  }
}

pub view SubjectOptions() {
  for subject in Subject.all {
    <option value={subject.name}>{subject.label}</option>
  }
}
