import ./child { Child }
import ./fixtures { ada, adding, bo, counting, cy, fractions, january, maps, teach, troupe }

test "one lesson leaves one child sure, one unsure and one with a gap" {
  var book = troupe()
  teach(edit book, 5, maps, came: [bo], understood: [ada])
  expect [ada, bo, cy].map(child => standing(book, child, maps)) == [:grasped, :unsure, :missed]
  expect standing(book, cy, fractions) == :untaught
}

test "a lesson from before a child joined isn't one that they missed" {
  var book = troupe()
  book.set_child(cy, Child { ..book.children[cy], joined: january(6) })
  teach(edit book, 5, maps, understood: [ada])
  expect standing(book, cy, maps) == :untaught
  teach(edit book, 6, maps, came: [bo])
  expect standing(book, cy, maps) == :missed
}

test "the dates don't depend on the order in which lessons were logged" {
  var book = troupe()
  teach(edit book, 9, maps, came: [bo], understood: [ada])
  teach(edit book, 12, maps, came: [ada])
  teach(edit book, 7, maps, came: [bo], understood: [ada])
  teach(edit book, 5, maps, came: [ada])
  expect standing_date(book, ada, maps) == january(7)
  expect standing_date(book, bo, maps) == january(9)
  expect standing_date(book, cy, maps) == january(12)
  expect standing_date(book, bo, counting) is none and standing_date(book, cy, adding) is none
}

test "a child needs the steps that their list skips, down to what they've grasped" {
  var book = troupe()
  expect needs(book, cy) == Set.of([counting, adding, fractions, maps])
  expect waits_for(book, cy, fractions) == [adding]
  teach(edit book, 5, adding, understood: [cy])
  expect needs(book, cy) == Set.of([fractions, maps])
  expect waits_for(book, cy, fractions) == []
}
