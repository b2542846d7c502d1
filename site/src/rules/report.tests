import ./child { Child }
import ./fixtures { ada, adding, bo, counting, cy, fractions, maps, teach, troupe }

test "a school is one school however it's capitalized" {
  var book = troupe()
  book.set_child(bo, Child { ..book.children[bo], school: "HILL  school" })
  expect schools(book) == ["Hill School", "Lake School"]
  expect pupils_of(book, "Hill School") == [ada, bo] and pupils_of(book, "Lake School") == [cy]
}

test "a school is one school whichever spaces its name was pasted with" {
  var book = troupe()
  space = each("\u{a0}", " \u{a0}", "\u{202f}", "\u{3000}")
  book.set_child(bo, Child { ..book.children[bo], school: "Hill{space}School" })
  expect schools(book) == ["Hill School", "Lake School"]
}

test "a report counts what was grasped before the term, and nothing after it" {
  var book = troupe()
  teach(edit book, 2, counting, understood: [ada, cy])
  teach(edit book, 23, adding, came: [ada], understood: [cy])
  teach(edit book, 24, adding, understood: [ada])
  teach(edit book, 24, maps, came: [cy])

  found = report_on(book, ada)
  expect (found.lessons, found.minutes) == (1, 30)
  expect found.grasped == [counting] and found.unsure == [adding]
  expect found.missed == [] and found.untaught == [maps]

  // Cy's Counting is from last term, and Bo knew it already, so neither is news.
  expect report_on(book, cy).beyond == [adding] and report_on(book, bo).beyond == []
  expect report_on(book, bo).missed == [adding]
}
