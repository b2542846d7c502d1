// The daybook, which is kept in the browser, and the Undo of its latest change.
import storage
import widgets/toasts
import ./calendar
import ./random_ids
import ./rules/daybook { Daybook }
import ./rules/ids { TermId }
import ./sample

const storage_key = "daybook"

// The sample that a first visit opens on isn't saved until it's changed. Its term's id is, so that
// it's one daybook in all of this browser's tabs, and another in any other browser.
var sample_term = TermId(random_ids.kept("sample-term"))

// An Undo would erase what another tab has done since, so the offer ends when one saves.
live saved = storage.slot(
  storage_key,
  sample.daybook(@sample_term, calendar.today),
  area: :unsent,
  on.outside_change: offer_undo.stop(),
)

pub live book: Daybook = @saved.value

// The children whose last day hasn't passed.
pub live remaining = @book.remaining_on(calendar.today)
pub live is_unreadable = @saved.is_unreadable
pub live has_save_failed = @saved.has_failed

// What's in the browser, even if it can't be read as a daybook.
pub fn saved_text() -> Text { Storage.get(:unsent, storage_key) else "" }

// When a save replaces text that couldn't be read, the slot keeps that text under this key.
live set_aside = storage.slot<Text>("{storage_key}.unread", "", from_text: as_is, area: :unsent)
pub live unreadable_text: Text? = @set_aside.found

fn as_is(text: Str) -> Text? { text }

// Every change to the daybook goes through here, and can be undone until the next one.
pub fn change<E>(message: Str, make_change: pure fn(edit Daybook) fails E) fails E {
  (before, after) = @saved.change(latest => {
    earlier = copy latest
    make_change(edit latest)
    (earlier, copy latest)
  })

  offer_undo(if @saved.has_failed { "Changed, but not saved." } else { message }, before, after)
}

action offer_undo(message: Text, before: Daybook, after: Daybook) {
  restart if running

  if not await toasts.show_with_button(message, "Undo") { return }

  // A tab that has been frozen may not have heard of another's save.
  is_undone = @saved.change(latest => {
    if latest != after { return false }
    latest = copy before
    true
  })

  if not is_undone {
    toasts.show(
      "That can't be undone, since the daybook has changed in another tab.",
      kind: :warning,
    )
  }
}
