// Opens the page on a daybook of the test's own. The page's clock starts on March 1, 2027.
import json
import test_tabs { BrowserTab, open_tab }
import time { Date }
import ./rules/daybook { Daybook }
import ./rules/fixtures { troupe }

// The fixtures' troupe, in a term of 112 days that's exactly half over.
pub fn midterm_troupe() -> Daybook {
  var book = troupe()
  book.term.last = Date { year: 2027, month: 4, day: 25 }
  book
}

pub fn open_with(book: Daybook, address: Str = "/") -> BrowserTab {
  tab = open_tab("/")
  tab.store(:unsent, "daybook", json.encode(book))
  tab.visit(address)
  tab
}

pub fn saved_book(tab: BrowserTab) -> Daybook {
  json.decode<Daybook>(tab.stored(:unsent, "daybook") else panic("nothing has been saved"))
}
