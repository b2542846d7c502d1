// What the page saved and wrote in earlier versions, taken from those versions.
import test_tabs { BrowserTab, css, open_tab }
import ./rules/fixtures { after_winter }
import ./steps { restore }
import ./visits { saved_book }

with test_tabs

fn open_older(text: Str, is_restored: Bool) -> BrowserTab {
  tab = open_tab("/settings")
  if is_restored {
    restore(tab, text)
    tab.click("Replace")
  } else {
    tab.store(:unsent, "daybook", text)
    tab.reload()
  }

  tab
}

// This is from before there were several terms.
const backup: List<Text> = [
  `{"term":{"name":"Winter term","first":"2027-01-04","last":"2027-02-26"},"teacher":"","is_sample":false,`,
  `"curriculum":{"topics":[[1,{"name":"Counting","subject":"maths","builds_on":[]}],`,
  `[2,{"name":"Adding","subject":"maths","builds_on":[1]}],`,
  `[3,{"name":"Fractions","subject":"maths","builds_on":[2]}],`,
  `[4,{"name":"Maps","subject":"geography","builds_on":[]}]],`,
  `"levels":[[1,0],[4,0],[2,1],[3,2]]},`,
  `"children":[[1,{"name":"Ada","school":"Hill School","target_hours":2,"list":[1,2,4],"knew":[],"age":7,"remark":"A fine winter."}],`,
  `[2,{"name":"Bo","school":"Hill School","target_hours":4,"list":[2,3],"knew":[1],"remark":""}],`,
  `[3,{"name":"Cy","school":"Lake School","target_hours":1,"list":[3,4],"knew":[],"remark":""}]],`,
  `"lessons":[[1,{"date":"2027-01-05","topic":1,"minutes":30,"marks":[[1,"understood"]],"town":"","note":""}],`,
  `[2,{"date":"2027-01-12","topic":2,"minutes":30,"marks":[[1,"came"],[2,"understood"]],"town":"","note":""}],`,
  `[3,{"date":"2027-02-16","topic":4,"minutes":30,"marks":[[1,"understood"]],"town":"","note":""}]]}`,
]

const hill_letter = """
  Term report for Hill School
  Winter term, January 4, 2027 to February 26, 2027

  This is the record of Ada and Bo this term. A topic counts as grasped only once I judge it understood, and never for attendance alone. A lesson in two subjects has its minutes divided between them.

  Ada, age 7
  Ada came to 3 lessons, for 1 h 30 min in all. That is 30 min short of your target of 2 h. Of the 3 topics on your list, Ada has grasped 2.
  - Time by subject: Maths 1 h; Geography 30 min
  - Grasped: Counting; Maps
  - Attended, not yet grasped: Adding

  A fine winter.

  Bo
  Bo came to 1 lesson, for 30 min in all. That is 3 h 30 min short of your target of 4 h. Of the 2 topics on your list, Bo has grasped 1.
  - Time by subject: Maths 30 min
  - Grasped: Adding
  - Not yet taught: Fractions

  The traveling teacher

  """

const lake_letter = """
  Term report for Lake School
  Winter term, January 4, 2027 to February 26, 2027

  This is the record of Cy this term. A topic counts as grasped only once I judge it understood, and never for attendance alone. A lesson in two subjects has its minutes divided between them.

  Cy
  Cy came to 0 lessons, for 0 min in all. That is 1 h short of your target of 1 h. Of the 2 topics on your list, Cy has grasped 0.
  - Missed, to be made up: Maps
  - Not yet taught: Fractions

  The traveling teacher

  """

test "an older backup or saved daybook opens with one term, loses nothing, and has the same letters" {
  tab = open_older(backup.join(""), is_restored: each(true, false))
  expect saved_book(tab) == after_winter()
  for button in ["Reports", "Download as text", "Lake School", "Download as text"] {
    tab.click(button)
  }

  expect tab.texts(css("option")) == ["Winter term"]
  expect tab.downloads().map(file => file.text()) == [hill_letter, lake_letter]
}

// This is from before a child could stay for part of a lesson.
const backup_of_whole_lessons: List<Text> = [
  `{"term":{"name":"Winter term","first":"2027-01-04","last":"2027-04-25"},"term_id":0,"earlier":[],"teacher":"","is_sample":false,`,
  `"curriculum":{"topics":[[1,{"name":"Counting","subject":"maths","builds_on":[]}],`,
  `[2,{"name":"Adding","subject":"maths","builds_on":[1]}],`,
  `[3,{"name":"Fractions","subject":"maths","builds_on":[2]}],`,
  `[4,{"name":"Maps","subject":"geography","builds_on":[]}]],`,
  `"levels":[[1,0],[4,0],[2,1],[3,2]]},`,
  `"children":[[1,{"name":"Ada","school":"Hill School","target_hours":2,"list":[1,2,4],"knew":[],"remark":""}],`,
  `[2,{"name":"Bo","school":"Hill School","target_hours":4,"list":[2,3],"knew":[1],"remark":""}],`,
  `[3,{"name":"Cy","school":"Lake School","target_hours":1,"list":[3,4],"knew":[],"remark":""}]],`,
  `"lessons":[[1,{"date":"2027-02-16","topic":4,"minutes":40,"marks":[[3,"came"],[1,"understood"]],"town":"","note":""}]]}`,
]

test "an older backup or saved daybook has everyone there for the whole of each lesson" {
  tab = open_older(backup_of_whole_lessons.join(""), is_restored: each(true, false))
  tab.click("Children")
  expect tab.texts(css("tbody .hours")) == ["40 min of 2 h", "0 min of 4 h", "40 min of 1 h"]
}
