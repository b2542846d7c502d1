import messages
import ./rules/fixtures { ada, counting, january, teach, troupe }

with Intl = messages.English {}

test "a letter that's up to today counts no lesson after today" {
  var book = troupe()
  teach(edit book, 20, counting, understood: [ada], minutes: 120)
  expect letter_to(book, "Hill School", january(10)).parts[0].summary
    == "Ada came to 0 lessons, for 0 min in all. That is 2 h short of your target of 2 h. Of the 3 topics on your list, Ada has grasped 0."
}

type Day = Int where 1 <= it <= 31
type Few = Int where 1 <= it <= 3
type Taught { day: Day, topic: Few, child: Few, was_understood: Bool }

test "a letter reads as it would have on its own day" (lessons: List<Taught>, today: Day) {
  var whole = troupe(), so_far = troupe()
  for it in lessons {
    came: List<ChildId> = [ChildId(it.child)]
    understood = came.filter(_ => it.was_understood)
    teach(edit whole, it.day, TopicId(it.topic), came, understood)
    if it.day <= today {
      teach(edit so_far, it.day, TopicId(it.topic), came, understood)
    }
  }

  for school in report.schools(whole) {
    expect letter_to(whole, school, january(today)) == letter_to(so_far, school, january(today))
  }

  // The term runs from the 4th to the 23rd, and Ada is the first child.
  count = lessons.count(it => it.child == 1 and 4 <= it.day <= min(today, 23))
  expect letter_to(whole, "Hill School", january(today)).parts[0].summary
    .starts_with("Ada came to {count.with_commas()} lesson")
}
