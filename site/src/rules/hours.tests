import ./curriculum { Topic }
import ./fixtures { ada, bo, counting, cy, january, maps, stay, teach, troupe }
import ./lesson { Minutes, Share }

test "attending earns the same minutes as understanding, and being away earns none" {
  var book = troupe()
  teach(edit book, 4, counting, came: [ada], understood: [bo], minutes: 25)
  teach(edit book, 4, counting, came: [ada], minutes: 10)
  expect [ada, bo, cy].map(child => minutes(book, child)) == [35, 25, 0]
}

test "the term's first and last days count, and the days on either side don't" {
  var book = troupe()
  for (day, length) in [(3, 1), (4, 2), (23, 4), (24, 8)] {
    teach(edit book, day, counting, came: [ada], minutes: length)
  }

  expect minutes(book, ada) == 6
}

test "a lesson in two subjects adds its part to each" {
  var book = troupe()
  teach(edit book, 4, counting, came: [ada], minutes: 20)
  teach(edit book, 5, maps, came: [ada], minutes: 45, share: Share { subject: :maths, minutes: 15 })
  found = tally(book, ada)
  expect Subject.all.map(subject => found.minutes_in(subject)) == [35, 0, 0, 30, 0, 0, 0, 0]
}

test "the minutes that are due grow evenly over the term's twenty days" {
  term = troupe().term
  expect [1, 4, 5, 14, 23, 24].map(day => minutes_due(2, term, january(day)))
    == [0, 0, 6, 60, 114, 120]
}

test "a topic that's moved to another subject takes its minutes with it, and doubles none" {
  var book = troupe()
  teach(edit book, 5, maps, came: [ada], minutes: 45, share: Share { subject: :maths, minutes: 15 })
  book.set_topic(maps, Topic { name: "Maps", subject: :maths })
  found = tally(book, ada)
  expect Subject.all.map(subject => found.minutes_in(subject)) == [45, 0, 0, 0, 0, 0, 0, 0]
}

test "a child earns just the minutes that they stayed, in their total and day by day" {
  var book = troupe()
  teach(edit book, 6, maps, came: [cy], understood: [ada], minutes: 40)
  stay(edit book, cy, 15)
  teach(edit book, 5, counting, came: [ada, cy], minutes: 20)
  stay(edit book, ada, 1)
  expect [ada, bo, cy].map(child => minutes(book, child)) == [41, 0, 35]
  expect running_totals(book, cy) == [(january(5), 20), (january(6), 35)]
}

// A child's minutes of Geography and of Maths, from a lesson that had 30 and 10.
fn divided(stayed: Minutes) -> (Int, Int) {
  var book = troupe()
  teach(edit book, 5, maps, came: [cy], minutes: 40, share: Share { subject: :maths, minutes: 10 })
  stay(edit book, cy, stayed)
  found = tally(book, cy)
  (found.minutes_in(:geography), found.minutes_in(:maths))
}

test divided {
  1  => (1, 0)
  4  => (3, 1)
  15 => (12, 3)
  20 => (15, 5)
  39 => (30, 9)
}
