import ./fixtures { ada, cy, january, maps, teach, troupe }
import ./lesson { Share }

fn taught_troupe() -> Daybook {
  var book = troupe()
  share = Share { subject: :maths, minutes: 10 }
  teach(edit book, 8, maps, came: [ada], understood: [cy], minutes: 25, share: share)
  book
}

test "a backup is read on the day of its last lesson, and not before" {
  text = json.encode(taught_troupe())
  expect read(text, january(8)) == taught_troupe()
  expect read(text, january(7)) fails Fault.future_lesson(_)
}

test "a backup is read even if a lesson's children have all left" {
  var book = taught_troupe()
  for child in [ada, cy] { book.remove_child(child) }
  expect read(json.encode(book), january(8)) == book
}

test "a level that would put a topic far off the map is worked out again" {
  text = json.encode(taught_troupe()).replace("[3,2]]", "[3,70000000000000000]]")
  expect json.decode<Daybook>(text) != taught_troupe()
  expect read(text, january(8)) == taught_troupe()
}

// What's wrong with the backup once `from` has been changed to `to` in it.
fn fault_after(from: Str, to: Str) -> Fault? {
  text = json.encode(taught_troupe())
  expect text.contains(from)
  _ = read(text.replace(from, to), january(8)) catch fault { return fault }
  none
}

test fault_after {
  // These changes break no rule.
  `"builds_on":[2]`, `"builds_on":[1]` => none
  `[1,"came"]`, `[2,"came"]`           => none
  `"minutes":10`, `"minutes":24`       => none
  `"list":[2,3]`, `"list":[2,3,4]`     => none

  // A circle, a second subject that takes the whole lesson, and a term that ends before it begins.
  `"builds_on":[1]`, `"builds_on":[3]` => :unreadable
  `"minutes":10`, `"minutes":25`       => :unreadable
  `"2027-01-23"`, `"2027-01-03"`       => :unreadable

  // Each of these names a child or a topic that isn't there.
  `[1,"came"]`, `[9,"came"]`           => :unreadable
  `"topic":4`, `"topic":9`             => :unreadable
  `"list":[2,3]`, `"list":[2,9]`       => :unreadable
  `"knew":[1]`, `"knew":[9]`           => :unreadable
  `"builds_on":[2]`, `"builds_on":[9]` => :unreadable

  `"Cy"`, `" ADA"`                     => :two_children("Ada")
  `"Maps"`, `"adding"`                 => :two_topics("Adding")
  `"list":[2,3]`, `"list":[2,3,2]`     => :listed_twice("Bo")
  `"2027-01-08"`, `"9999-01-08"`       => :future_lesson(Date { year: 9999, month: 1, day: 8 })
}
