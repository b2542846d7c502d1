import messages
import ./rules/fixtures { ada, counting, january, teach, troupe }

with Intl = messages.English {}

test "a letter that's up to today counts no lesson after today" {
  var book = troupe()
  teach(edit book, 20, counting, understood: [ada], minutes: 120)
  expect letter_to(book, "Hill School", january(10)).parts[0].summary
    == "Ada came to 0 lessons, for 0 min in all. That is 2 h short of your target of 2 h. Of the 3 topics on your list, Ada has grasped 0."
}
