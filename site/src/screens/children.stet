// The whole troupe, with each child's hours and list.
import fields
import icons { Icon }
import locale
import time { Date }
import extra/data_table { column }
import ../forms/child_form
import ../frame { Frame }
import ../parts/meters { HoursMeter, Pace }
import ../parts/tags { ChildTag }
import ../rules/daybook { Daybook }
import ../rules/gaps
import ../rules/hours
import ../rules/ids { ChildId }
import ../store
import ../words

data Row {
  id: Int,
  name: Text,
  age: u8?,
  school: Text,
  minutes: Int,
  grasped: Int,
  gaps: Int,
  left: Date?,
}

Row is fields.Fields

fn rows_of(book: Daybook) -> List<Row> {
  book.children.map((id, child) => Row {
    id: Int(id),
    name: child.name,
    age: child.age,
    school: child.school,
    minutes: hours.minutes(book, id),
    grasped: child.list.count(topic => book.has_grasped(id, topic)),
    gaps: gaps.gaps_of(book, id).size,
    left: child.left,
  })
}

view Children() at "/children" in Frame {
  live rows = rows_of(store.book)
  live gone = @rows.filter(row => not store.remaining.has(ChildId(row.id)))

  <title>"Children · Circus School Daybook"</title>
  <header>
    <hgroup>
      <h1>"Children"</h1>
      <p>"The tick on each bar shows where an even pace would have reached by today."</p>
    </hgroup>
    <button class="primary" on.click={child_form.add()}>
      <Icon name={icons.user_plus}/>"Add a child"
    </button>
  </header>
  <ChildTable
    label="Children"
    rows={@rows.filter(row => store.remaining.has(ChildId(row.id)))}
    last_column={column("gaps", "Gaps")}
    empty={if @gone.is_empty() { "There are no children yet." } else { "Every child has left." }}
  />
  if not @gone.is_empty() {
    <section class="gone">
      <h2 class="eyebrow">"Left the troupe"</h2>
      <ChildTable label="Left the troupe" rows={@gone} last_column={column("left", "Last day")}/>
    </section>
  }
}

view ChildTable(label: Str, rows: List<Row>, last_column: data_table.Column, empty: Str = "") {
  live columns = [
    column("name", "Name"),
    column("age", "Age"),
    column("school", "Home school"),
    column("minutes", "Hours this term"),
    column("pace", "Pace", has_data: false),
    column("grasped", "List grasped"),
    last_column,
  ]
  live table = data_table.table(rows, row => "{row.id}", @columns)

  <div class="panel">
    <data_table.Table table={@table} label={label} empty={empty}>
      view cell(row, field) {
        child = store.book.children.get(ChildId(row.id)) else return
        match field {
          "name" => <a class="row-link" href="/children/{row.id}">
            <ChildTag id={ChildId(row.id)}/>
          </a>
          "minutes" => <span class="hours">
            <span>"{words.duration(row.minutes)} of {child.target_hours} h"</span>
            <HoursMeter child={child} minutes={row.minutes}/>
          </span>
          "pace" => <Pace child={child} minutes={row.minutes}/>
          "grasped" => "{row.grasped} of {child.list.size}"
          "left" => "{row.left.map(day => locale.date(day, :medium)) else ""}"
          else => "{@table.cell_text(row, field)}"
        }
      }
    </data_table.Table>
    if @table.page_count > 1 { <data_table.Footer table={@table}/> }
  </div>
}
