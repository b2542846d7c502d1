// What every form does with the daybook while it's open.
//
// A form belongs to the daybook that it was opened on, which another tab may replace. The ids of
// its children and topics can't tie it to that one, since every sample has the same ones, and a new
// daybook may keep the old one's topics. So a form has three daybooks to tell apart:
// - `store.book` is whichever is showing. Read it to open a form, and for suggestions and warnings.
// - `own_book` is the same until that's replaced. Look up the form's own ids in it, so that a
//   refused form keeps its title and what was picked. The lesson's fields are the one exception.
// - The `book` that a change is given is the one that's saved, which this tab may not have heard
//   of. Judge a change by that one alone.
import ../rules/daybook { Daybook }
import ../store
import ./merge { Draft }
import ./problem { Problem, out_of_date }

pub helper open_form(on.close) {
  var last_seen = store.book

  pub live own_book: Daybook = if store.book.is_same_as(@last_seen) {
    store.book
  } else {
    @last_seen
  }

  // Why the last change was refused, or else blank.
  pub var problem = ""

  task keep_up {
    restart on store.book

    if store.book.is_same_as(@last_seen) { @last_seen = store.book }
  }

  // Saves what was changed in the form, by calling `save_in` with the merged draft. A refusal that
  // isn't a Problem means that the draft names something which has gone.
  pub fn save<D: Draft + Copy + Owned, E>(
    message: Str,
    take opened: D,
    take entered: D,
    save_in: pure fn(D, edit Daybook) fails E | Problem,
  ) -> Bool {
    change(message, book => { save_in(entered.merged(opened, book), edit book) }) catch _ {
      @problem = out_of_date
      false
    }
  }

  // Makes the change and closes the form, or else shows the Problem and returns false.
  pub fn change<E>(message: Str, make_change: pure fn(edit Daybook) fails E | Problem) -> Bool
      fails E {
    change_if_same(copy @last_seen, message, make_change) catch Problem(found) {
      @problem = found.message
      return false
    }

    on.close()
    true
  }
}

// The saved daybook decides, since this tab may not have heard that it was replaced.
pub fn change_if_same<E>(
  own: Daybook,
  message: Str,
  make_change: pure fn(edit Daybook) fails E | Problem,
) fails E | Problem {
  store.change(message, latest => {
    if not latest.is_same_as(own) {
      fail Problem {
        message: "The daybook has been replaced since this form was opened, so nothing has been changed. Copy anything that you need, and cancel.",
      }
    }

    make_change(edit latest)
  })
}
