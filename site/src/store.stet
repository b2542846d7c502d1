// The page's state: the daybook, which is kept in the browser, and today's date.
import storage
import time { Date }
import widgets/toasts
import ./calendar { Calendar }
import ./rules/daybook { Daybook }
import ./rules/ids { TermId }
import ./sample

const storage_key = "daybook"

// This is for drawing, and may be behind just after the device wakes. A handler calls `read_today`.
pub var today = Calendar.today()

// The sample that a first visit opens on isn't saved until it's changed. Its term's id is, so that
// it's one daybook in all of this browser's tabs, and another in any other browser.
var sample_term = TermId(kept_id("sample-term"))

fn kept_id(key: Str) -> Int {
  if Storage.get(:local, key)?.to_int() is some(kept) { return kept }
  id = new_id()
  _ = Storage.set(:local, key, "{id}")
  id
}

// An Undo would erase what another tab has done since, so the offer ends when one saves.
live saved = storage.slot(
  storage_key,
  sample.daybook(@sample_term, @today),
  area: :unsent,
  on.outside_change: offer_undo.stop(),
)

pub live book: Daybook = @saved.value

// The children whose last day hasn't passed.
pub live remaining = @book.remaining_on(@today)
pub live is_unreadable = @saved.is_unreadable
pub live has_save_failed = @saved.has_failed

// What's in the browser, even if it can't be read as a daybook.
pub fn saved_text() -> Text { Storage.get(:unsent, storage_key) else "" }

// When a save replaces text that couldn't be read, the slot keeps that text under this key.
live set_aside = storage.slot<Text>("{storage_key}.unread", "", from_text: as_is, area: :unsent)
pub live unreadable_text: Text? = @set_aside.found

fn as_is(text: Str) -> Text? { text }

// Every change to the daybook goes through here, and can be undone until the next one.
pub fn change<E>(message: Str, make_change: pure fn(edit Daybook) fails E) fails E {
  (before, after) = @saved.change(latest => {
    earlier = copy latest
    make_change(edit latest)
    (earlier, copy latest)
  })

  offer_undo(if @saved.has_failed { "Changed, but not saved." } else { message }, before, after)
}

action offer_undo(message: Text, before: Daybook, after: Daybook) {
  restart if running

  if not await toasts.show_with_button(message, "Undo") { return }

  // A tab that has been frozen may not have heard of another's save.
  is_undone = @saved.change(latest => {
    if latest != after { return false }
    latest = copy before
    true
  })

  if not is_undone {
    toasts.show(
      "That can't be undone, since the daybook has changed in another tab.",
      kind: :warning,
    )
  }
}

// Ids are drawn at random, so that two tabs can each add a record without agreeing on a number.
pub fn new_id() -> Int { Random.below(1_000_000_000_000) }

// The device's date at this moment. The screens move to it too.
pub fn read_today() -> Date {
  day = Calendar.today()
  @today = day
  day
}

// The page may be left open overnight. In every time zone, a day begins on the minute.
task follow_the_date {
  loop {
    await sleep(1m - Duration.from_ms(Clock.now().ms().floor_mod(1m.ms())))
    @today = Calendar.today()
  }
}

// No timer runs while the device sleeps, and some devices sleep without hiding the page.
task notice_waking {
  loop {
    await Window.wait_for(["visibilitychange", "pageshow", "focus", "click"])
    if not Window.is_visible() { continue }
    @today = Calendar.today()
  }
}
