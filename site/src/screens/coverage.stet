// A chart of every child against every topic.
import fields
import extra/data_table
import ../parts/marks { Legend, StatusMark }
import ../parts/tags { SubjectOf }
import ../rules/daybook { Daybook }
import ../rules/ids { ChildId, TopicId }
import ../rules/status { Status }
import ../store
import ../words

data Row { id: Int, topic: Text, subject: Text }

Row is fields.Fields

fn rows_of(book: Daybook) -> List<Row> {
  book.curriculum.in_teaching_order().map(id => {
    topic = book.curriculum.topics[id]
    Row { id: Int(id), topic: topic.name, subject: topic.subject.label }
  })
}

// A child's column is named by their id.
fn columns_of(book: Daybook, shown: [ChildId]) -> List<data_table.Column> {
  children = shown.map(
    id => data_table.column("{Int(id)}", words.child_name(book, id), width: 72, has_data: false)
  )
  subject = data_table.column("subject", "Subject", filter: true, width: 140)
  [data_table.column("topic", "Topic", width: 140)] + children + [subject]
}

pub view Coverage() {
  live statuses = Map.of(store.remaining, id => (id, status.statuses(store.book, id)))
  live rows = rows_of(store.book)
  live columns = columns_of(store.book, store.remaining)
  live table = data_table.table(@rows, row => "{row.id}", @columns, is_paged: false)

  <div class="panel stack">
    <data_table.Toolbar table={@table}/>
    <Legend/>
    <data_table.Table
      table={@table}
      label="Who has covered what"
      empty="There are no topics yet."
      cards={false}
      class="pin-first"
      style.max-height="70vh"
    >
      view cell(row, field) {
        topic = TopicId(row.id)
        if field.to_int() is some(number) {
          child = ChildId(number)
          found = @statuses.get(child)?.get(topic) else return
          <StatusMark status={found} data-tip={words.describe(store.book, child, topic, found)}/>
        } else if field == "subject" {
          <SubjectOf topic={topic}/>
        } else {
          {row.topic}
        }
      }
    </data_table.Table>
  </div>
}
