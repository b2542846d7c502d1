import ./fixtures { ada, cy, january, maps, stay, teach, troupe }
import ./lesson { Share }

fn with_one_lesson() -> Daybook {
  var book = troupe()
  share = Share { subject: :maths, minutes: 10 }
  teach(edit book, 8, maps, came: [ada], understood: [cy], minutes: 25, share: share)
  stay(edit book, cy, 15)
  book
}

test "a lesson is a fault until its day" {
  expect read(json.encode(with_one_lesson())) == with_one_lesson()
  expect future_day(with_one_lesson(), january(8)) is none
  expect future_day(with_one_lesson(), january(7)) == january(8)
}

test "a backup is read even if a lesson's children have all been removed" {
  var book = with_one_lesson()
  for child in [ada, cy] { book.remove_child(child) }
  expect read(json.encode(book)) == book
}

test "a level that would put a topic far off the map is worked out again" {
  text = json.encode(with_one_lesson()).replace("[3,2]]", "[3,70000000000000000]]")
  expect json.decode<Daybook>(text) != with_one_lesson()
  expect read(text) == with_one_lesson()
}

test "a topic that's repeated is kept in its first place" {
  text = json.encode(with_one_lesson())
    .replace(`"list":[1,2,4]`, `"list":[1,2,1,4,2]`)
    .replace(`"knew":[1]`, `"knew":[1,1]`)
    .replace(`"builds_on":[2]`, `"builds_on":[2,2]`)
  expect read(text) == with_one_lesson()
}

// The shared names and the future year that the backup has, once `from` has been changed to `to` in
// it. It's none if the backup is refused.
fn faults_after(from: Str, to: Str) -> (Text?, Text?, Int?)? {
  text = json.encode(with_one_lesson())
  expect text.contains(from)
  book = try read(text.replace(from, to))
  year = future_day(book, january(8)).map(day => Int(day.year))
  (shared_child_name(book), shared_topic_name(book), year)
}

test faults_after {
  // These changes break no rule.
  `"builds_on":[2]`, `"builds_on":[1]`                     => some((none, none, none))
  `[1,"came"]`, `[2,"came"]`                               => some((none, none, none))
  `"minutes":10`, `"minutes":24`                           => some((none, none, none))
  `"list":[2,3]`, `"list":[2,3,4]`                         => some((none, none, none))
  `"list":[2,3]`, `"list":[2,3,2]`                         => some((none, none, none))

  // A circle, a second subject that takes the whole lesson, and a term that ends before it begins.
  `"builds_on":[1]`, `"builds_on":[3]`                     => none
  `"minutes":10`, `"minutes":25`                           => none
  `"2027-01-23"`, `"2027-01-03"`                           => none

  // Bo may leave on any day, but not before joining, and Ada came to a lesson on the 8th.
  `"Bo"`, `"Bo","left":"2027-01-07"`                       => some((none, none, none))
  `"Bo"`, `"Bo","left":"2027-01-07","joined":"2027-01-08"` => none
  `"Ada"`, `"Ada","left":"2027-01-08"`                     => some((none, none, none))
  `"Ada"`, `"Ada","left":"2027-01-07"`                     => none

  // Cy may stay for any part of the 25 minutes, but Bo was away.
  `[3,15]`, `[3,24]`                                       => some((none, none, none))
  `[3,15]`, `[3,25]`                                       => none
  `[3,15]`, `[3,26]`                                       => none
  `[3,15]`, `[3,0]`                                        => none
  `[3,15]`, `[2,15]`                                       => none

  // Each of these names a child or a topic that isn't there.
  `[1,"came"]`, `[9,"came"]`                               => none
  `"topic":4`, `"topic":9`                                 => none
  `"list":[2,3]`, `"list":[2,9]`                           => none
  `"knew":[1]`, `"knew":[9]`                               => none
  `"builds_on":[2]`, `"builds_on":[9]`                     => none

  `"Cy"`, `" ADA"`                                         => some((some("Ada"), none, none))
  `"Maps"`, `"adding"`                                     => some((none, some("Adding"), none))
  `"2027-01-08"`, `"9999-01-08"`                           => some((none, none, some(9999)))
}
