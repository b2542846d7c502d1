// Ties a form to the daybook that it was opened on, which another tab may replace. The ids of its
// children and topics can't do that, since every sample has the same ones, and a new daybook may
// keep the old one's topics.
import ../rules/daybook { Daybook }
import ../store
import ./form_dialog { Problem }

pub helper own_daybook() {
  var last_seen = store.book

  // What the form's ids are to be looked up in, even after another daybook has replaced it.
  pub live book: Daybook = if store.book.is_same_as(@last_seen) { store.book } else { @last_seen }

  task keep_up {
    restart on store.book

    if store.book.is_same_as(@last_seen) { @last_seen = store.book }
  }

  pub fn change<E>(message: Str, make_change: pure fn(edit Daybook) fails E | Problem)
      fails E | Problem {
    change_if_same(copy @last_seen, message, make_change)
  }
}

// The saved daybook decides, since this tab may not have heard that it was replaced.
pub fn change_if_same<E>(
  own: Daybook,
  message: Str,
  make_change: pure fn(edit Daybook) fails E | Problem,
) fails E | Problem {
  store.change(message, latest => {
    if not latest.is_same_as(own) {
      fail Problem {
        message: "The daybook has been replaced since this form was opened, so nothing has been changed. Copy anything that you need, and cancel.",
      }
    }

    make_change(edit latest)
  })
}
