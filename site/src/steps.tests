// What the teacher does on the page, for the tests to share.
import test_tabs { BrowserTab, css }
import ./rules/ids { ChildId }

pub const remark = "Your remark, for the term report"

pub type Step = click(target: Text) | fill(field: Text, entry: Text)

pub fn perform(tab: BrowserTab, steps: [Step]) {
  for step in steps {
    match step {
      :click(target) => tab.click(target)
      :fill(field, entry) => tab.type(field, entry)
    }
  }
}

pub fn perform_and_save(tab: BrowserTab, steps: [Step]) {
  perform(tab, steps)
  tab.click("Save")
}

// For a child, a topic and a lesson, `open_` opens its form from any screen. `edit_` then takes the
// steps in that form, and saves it.
pub fn open_child(tab: BrowserTab, child: ChildId) {
  tab.visit("/children/{Int(child)}")
  tab.click("Edit details and list")
}

pub fn edit_child(tab: BrowserTab, child: ChildId, steps: [Step]) {
  open_child(tab, child)
  perform_and_save(tab, steps)
}

pub fn opening_topic(name: Str) -> List<Step> {
  [:click(css("nav a", text: "Topics")), :click(css(".box", showing: name)), :click("Edit")]
}

pub fn open_topic(tab: BrowserTab, name: Str) { perform(tab, opening_topic(name)) }

pub fn edit_topic(tab: BrowserTab, name: Str, steps: [Step]) {
  open_topic(tab, name)
  perform_and_save(tab, steps)
}

// A lesson is named as in "Maps on Feb 16".
pub fn open_lesson(tab: BrowserTab, lesson: Str) {
  tab.click(css("nav a", text: "Lessons"))
  tab.click("Correct {lesson}")
}

pub fn edit_lesson(tab: BrowserTab, lesson: Str, steps: [Step]) {
  open_lesson(tab, lesson)
  perform_and_save(tab, steps)
}

// Types in a field that offers options, and taps the one that shows these words.
pub fn pick(tab: BrowserTab, field: Str, typed: Str, showing: Str) {
  tab.type(field, typed)
  tab.click(css("[role=option]", showing: showing))
}

pub fn open_next_term(tab: BrowserTab) {
  tab.click("Term and backups")
  tab.click(css(".settings button", text: "Start the next term"))
}

pub fn start_spring(tab: BrowserTab) {
  open_next_term(tab)
  perform_and_save(tab, [
    :fill("Term", "Spring term"), :fill("First day", "2027-03-01"), :fill("Last day", "2027-05-23"),
  ])
}

pub fn download_backup(tab: BrowserTab) -> List<u8> {
  tab.click("Download a backup")
  tab.downloads().last()?.body else panic("nothing was downloaded")
}

pub fn restore(tab: BrowserTab, contents: [u8]) {
  tab.add_file("backup.json", "application/json", contents)
  tab.click("Restore one")
  tab.type(css("input[type=file]"), "backup.json")
}
