import test_tabs { BrowserTab, css }
import ./visits { midterm_troupe, open_with }

with test_tabs

fn rehearsing(tab: BrowserTab, day: Str) -> List<Text> {
  tab.click(day)
  tab.texts(css(".availability [aria-pressed=false] b"))
}

test "planning tomorrow keeps today's rehearsals" {
  tab = open_with(midterm_troupe())
  for button in ["Today", "Ada is free", "Tomorrow", "Bo is free"] { tab.click(button) }
  expect rehearsing(tab, "Tomorrow") == ["Bo"]
  expect rehearsing(tab, "Today") == ["Ada"]
}

test "whichever tap follows whichever, each changes just that child on that day" {
  set_time_limit(2m)

  names: List<Text> = ["Ada", "Bo", "Cy"]
  days: List<Text> = ["Today", "Tomorrow"]
  choices = days.flat_map(day => names.map(name => (day, name)))
  tab = open_with(midterm_troupe())
  var away = Set<(Text, Text)>()
  for (day, name) in choices.flat_map(first => choices.flat_map(second => [first, second])) {
    tab.click(day)
    tab.click("{name} is free")
    if away.has((day, name)) { _ = away.swap_remove((day, name)) } else { away.add((day, name)) }
    for shown in days {
      expect rehearsing(tab, shown) == names.filter(it => away.has((shown, it)))
    }
  }
}
