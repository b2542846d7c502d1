import ./curriculum { Topic }
import ./fixtures { ada, bo, counting, cy, january, maps, teach, troupe }
import ./lesson { Share }

test "attending earns the same minutes as understanding, and being away earns none" {
  var book = troupe()
  teach(edit book, 4, counting, came: [ada], understood: [bo], minutes: 25)
  teach(edit book, 4, counting, came: [ada], minutes: 10)
  expect [ada, bo, cy].map(child => minutes(book, child)) == [35, 25, 0]
}

test "the term's first and last days count, and the days on either side don't" {
  var book = troupe()
  for (day, length) in [(3, 1), (4, 2), (23, 4), (24, 8)] {
    teach(edit book, day, counting, came: [ada], minutes: length)
  }

  expect minutes(book, ada) == 6
}

test "a lesson in two subjects adds its part to each" {
  var book = troupe()
  teach(edit book, 4, counting, came: [ada], minutes: 20)
  teach(edit book, 5, maps, came: [ada], minutes: 45, share: Share { subject: :maths, minutes: 15 })
  found = tally(book, ada)
  expect Subject.all.map(subject => found.minutes_in(subject)) == [35, 0, 0, 30, 0, 0, 0, 0]
}

test "the minutes that are due grow evenly over the term's twenty days" {
  term = troupe().term
  expect [1, 4, 5, 14, 23, 24].map(day => minutes_due(2, term, january(day)))
    == [0, 0, 6, 60, 114, 120]
}

test "a topic that's moved to another subject takes its minutes with it, and doubles none" {
  var book = troupe()
  teach(edit book, 5, maps, came: [ada], minutes: 45, share: Share { subject: :maths, minutes: 15 })
  book.set_topic(maps, Topic { name: "Maps", subject: :maths })
  found = tally(book, ada)
  expect Subject.all.map(subject => found.minutes_in(subject)) == [45, 0, 0, 0, 0, 0, 0, 0]
}
