// What the page says, for the tests to share.
import test_tabs { BrowserTab, css }

// Why the open form wasn't saved.
pub fn refusal(tab: BrowserTab) -> Text { tab.texts(css("form [role=alert]")).join(" ") }

// Each child's mark in the lesson form that's open.
pub fn roll(tab: BrowserTab) -> List<Text> { tab.texts(css(".pupil [aria-pressed=true]")) }

pub fn gap_count(tab: BrowserTab) -> Text {
  tab.click(css("nav a", text: "Gaps"))
  tab.texts(css("hgroup p"))[0].cut(',').0
}

// The marks in one row of the chart that's showing, for Ada, Bo and Cy.
pub fn chart_row(tab: BrowserTab, topic: Str) -> List<Text> {
  tab.type(css("input[type=search]"), topic)
  [2, 3, 4].map(column => tab.name_of(css("tbody :nth-child({column}) > .mark")))
}

// The rest go to Reports. They take a term as "Winter", and a school as "Hill".
pub fn schools_in(tab: BrowserTab, term: Str) -> List<Text> {
  show_term(tab, term)
  tab.texts(css("[role=tab]"))
}

fn show_term(tab: BrowserTab, term: Str) {
  tab.click("Reports")
  tab.type("Term to report on", "{term} term")
}

pub fn show_letter(tab: BrowserTab, term: Str, school: Str) {
  show_term(tab, term)
  tab.click("{school} School")
}

// Each line about the children in a letter.
pub fn letter_lines(tab: BrowserTab, term: Str, school: Str) -> List<Text> {
  show_letter(tab, term, school)
  tab.texts(css(".letter :is(h3, .summary, dt, dd, .remark)"))
}

// The sentences on a child's hours and list, in their school's Winter letter.
pub fn summary_of(tab: BrowserTab, school: Str, child: Str) -> Text {
  show_letter(tab, "Winter", school)
  tab.texts(css(section_on(child, ".summary")))[0]
}

// What follows the summary, as "Grasped: Counting / Not yet taught: Adding; Maps".
pub fn facts_of(tab: BrowserTab, school: Str, child: Str) -> Text {
  show_letter(tab, "Winter", school)
  tab.texts(css(section_on(child, "dl > *"))).chunks(2).map(it => it.join(": ")).join(" / ")
}

// A selector for something in one child's part of a letter.
pub fn section_on(child: Str, inside: Str) -> Text {
  ".letter section:has([aria-label^='Write a remark on {child}']) {inside}"
}

// Every letter of a term, each as it's on the screen and then as it's downloaded.
pub fn whole_letters(tab: BrowserTab, term: Str) -> List<Text> {
  schools_in(tab, term).flat_map(school => {
    tab.click(school)
    tab.click("Download as text")
    tab.texts(css(".letter")) + [tab.downloads().last()?.text() else ""]
  })
}
