// What the teacher does on the page, for the tests to share.
import test_tabs { BrowserTab, css }
import ./rules/ids { ChildId }

pub type Step = click(target: Text) | fill(field: Text, entry: Text)

pub fn perform(tab: BrowserTab, steps: [Step]) {
  for step in steps {
    match step {
      :click(target) => tab.click(target)
      :fill(field, entry) => tab.type(field, entry)
    }
  }
}

pub fn perform_and_save(tab: BrowserTab, steps: [Step]) {
  perform(tab, steps)
  tab.click("Save")
}

// Opens a child's form from their page, types in its fields, and saves it.
pub fn edit_child(tab: BrowserTab, child: ChildId, steps: [Step]) {
  tab.visit("/children/{Int(child)}")
  tab.click("Edit details and list")
  perform_and_save(tab, steps)
}

pub fn open_next_term(tab: BrowserTab) {
  tab.click("Term and backups")
  tab.click(css(".settings button", text: "Start the next term"))
}

pub fn start_spring(tab: BrowserTab) {
  open_next_term(tab)
  perform_and_save(tab, [
    :fill("Term", "Spring term"), :fill("First day", "2027-03-01"), :fill("Last day", "2027-05-23"),
  ])
}

pub fn restore(tab: BrowserTab, contents: [u8]) {
  tab.add_file("backup.json", "application/json", contents)
  tab.click("Restore one")
  tab.type(css("input[type=file]"), "backup.json")
}
