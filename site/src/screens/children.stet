// The whole troupe, with each child's hours and list.
import fields
import icons { Icon }
import extra/data_table { column }
import ../forms/child_form
import ../frame { Frame }
import ../parts/meters { HoursMeter, Pace }
import ../parts/tags { ChildTag }
import ../rules/daybook { Daybook }
import ../rules/gaps
import ../rules/hours
import ../rules/ids { ChildId }
import ../store
import ../words

data Row { id: Int, name: Text, age: u8?, school: Text, minutes: Int, grasped: Int, gaps: Int }

Row is fields.Fields

fn rows_of(book: Daybook) -> List<Row> {
  book.children.map((id, child) => Row {
    id: Int(id),
    name: child.name,
    age: child.age,
    school: child.school,
    minutes: hours.minutes(book, id),
    grasped: child.list.count(topic => book.has_grasped(id, topic)),
    gaps: gaps.gaps_of(book, id).size,
  })
}

view Children() at "/children" in Frame {
  live rows = rows_of(store.book)
  live columns = [
    column("name", "Name"),
    column("age", "Age"),
    column("school", "Home school"),
    column("minutes", "Hours this term"),
    column("pace", "Pace", has_data: false),
    column("grasped", "List grasped"),
    column("gaps", "Gaps"),
  ]
  live table = data_table.table(@rows, row => "{row.id}", @columns)

  <title>"Children · Circus School Daybook"</title>
  <header>
    <hgroup>
      <h1>"Children"</h1>
      <p>"The tick on each bar shows where an even pace would have reached by today."</p>
    </hgroup>
    <button class="primary" on.click={child_form.add()}>
      <Icon name={icons.user_plus}/>"Add a child"
    </button>
  </header>
  <div class="panel">
    <data_table.Table table={@table} label="Children" empty="There are no children yet.">
      view cell(row, field) {
        child = store.book.children.get(ChildId(row.id)) else return
        match field {
          "name" => <a class="row-link" href="/children/{row.id}">
            <ChildTag id={ChildId(row.id)}/>
          </a>
          "minutes" => <span class="hours">
            <span>"{words.duration(row.minutes)} of {child.target_hours} h"</span>
            <HoursMeter child={child} minutes={row.minutes}/>
          </span>
          "pace" => <Pace child={child} minutes={row.minutes}/>
          "grasped" => "{row.grasped} of {child.list.size}"
          else => "{@table.cell_text(row, field)}"
        }
      }
    </data_table.Table>
    if @table.page_count > 1 { <data_table.Footer table={@table}/> }
  </div>
}
