// The daybook may change while a form is open, in another tab or by an Undo. So a form saves only
// what was changed in it. Each function here takes what the form `opened` with, what has been
// `entered` in it, and the `latest` that's been saved.
import ../rules/daybook { Daybook }

// What a form holds.
pub trait Draft {
  // This draft's changes since `opened`, on top of the latest that's in the daybook.
  merged(self, opened: Self, book: Daybook) -> Self uses nothing
}

pub fn field<T: Equal + Copy>(opened: T, entered: T, latest: T) -> T {
  if entered == opened { latest } else { entered }
}

pub fn items<T: Equal + Copy>(opened: [T], entered: [T], latest: [T]) -> List<T> {
  latest.filter(item => entered.has(item) or not opened.has(item))
    + entered.filter(item => not opened.has(item) and not latest.has(item))
}

expect items([1, 2, 3], [2, 3, 4, 6], [1, 3, 5, 6]) == [3, 5, 6, 4]
