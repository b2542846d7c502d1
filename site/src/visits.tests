// Opens the page on a daybook of the test's own. The page's clock starts on March 1, 2027.
import json
import test_tabs { BrowserTab, open_tab }
import time { Date }
import ./rules/child { Child }
import ./rules/curriculum { Topic }
import ./rules/daybook { Daybook }
import ./rules/fixtures { end_on, teach, troupe, winter }
import ./rules/ids { ChildId, TopicId }
import ./rules/subject { Subject }

// The fixtures' troupe, in a term of 112 days that's exactly half over.
pub fn midterm_troupe() -> Daybook {
  var book = troupe()
  end_on(edit book, Date { year: 2027, month: 4, day: 25 })
  book
}

pub fn open_with(book: Daybook, address: Str = "/", browser: Str = "tab") -> BrowserTab {
  tab = open_tab("/", browser: browser)
  tab.store(:unsent, "daybook", json.encode(book))
  tab.visit(address)
  tab
}

pub fn saved_book(tab: BrowserTab) -> Daybook {
  json.decode<Daybook>(tab.stored(:unsent, "daybook") else panic("nothing has been saved"))
}

// A large troupe after a year or two: 20 children, 150 topics in chains of ten, and 1,500 lessons.
pub fn large_troupe() -> Daybook {
  var book = Daybook(winter, midterm_troupe().term)
  for n in 0..150 {
    builds_on: List<TopicId> = if n % 10 == 0 { [] } else { [TopicId(n - 1)] }
    book.set_topic(TopicId(n), Topic {
      name: "Topic {n}",
      subject: Subject.all[n / 10 % 8],
      builds_on,
    })
  }

  for n in 0..20 {
    list = List.filled_by(40, at => TopicId((n * 7 + at * 3) % 150))
    book.set_child(ChildId(n), Child {
      name: "Child {n}",
      school: "School {n % 4}",
      target_hours: 99,
      list,
    })
  }

  for n in 0..1500 {
    came = List.filled_by(5, at => ChildId((n / 7 + at * 3) % 20))
    teach(edit book, 4 + n % 25, TopicId(n % 150), came: came, understood: came[..1])
  }

  book
}
