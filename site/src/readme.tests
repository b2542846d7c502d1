// The example in README.md.
import clock { FakeClock }
import test_tabs { BrowserTab, css, open_tab }
import ./readings { roll, section_on }
import ./steps { perform_and_save }

with test_tabs

fn top_of_the_bill(tab: BrowserTab) -> List<Text> {
  tab.click("Plan")
  tab.texts(css(".poster :is(h2, b)"))
}

// A child's summary, and the heading that their letter has Fractions under.
fn word_on(tab: BrowserTab, school: Str, child: Str) -> (Text, Text) {
  for button in ["Reports", school] { tab.click(button) }
  facts = tab.texts(css(section_on(child, "dl > *"))).chunks(2)
  fact = facts.first_where(it => it[1].contains("Fractions")) else panic("Fractions isn't there")
  (tab.texts(css(section_on(child, ".summary")))[0].cut('.').0, fact[0])
}

test "a first lesson goes as README.md says, on any date" with Clock = FakeClock.new() {
  set_time_limit(2m)

  // These reach the last day of a year, a leap day, and a day ten years on.
  Clock.ms += (24h * each(0, 305, 365, 3700)).ms()
  tab = open_tab("/")
  expect top_of_the_bill(tab) == ["Fractions", "Mateo", "Lina", "Otto"]
  expect word_on(tab, "Millbrook Primary", "Mateo")
    == ("Mateo came to 9 lessons, for 6 h 35 min in all", "Missed, to be made up")

  for button in ["Plan", "Log this lesson"] { tab.click(button) }
  expect tab.value("Minutes") == "30"
  expect roll(tab) == ["Away", "Away", "Came", "Came", "Came", "Away", "Away"]
  perform_and_save(tab, [:click("Mateo: Understood"), :click("Otto: Understood")])

  expect top_of_the_bill(tab) == ["Reading a map", "Yara", "Mateo", "Otto"]
  expect word_on(tab, "Millbrook Primary", "Mateo")
    == ("Mateo came to 10 lessons, for 7 h 5 min in all", "Grasped")
  expect word_on(tab, "Scuola San Marco", "Lina").1 == "Attended, not yet grasped"
}
