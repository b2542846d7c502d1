// Where each topic goes on the map. A subject has a lane, and a topic's level is its column.
import ../rules/curriculum { Curriculum }
import ../rules/ids { TopicId }
import ../rules/subject { Subject }

pub data Place { column: Int, row: Int }
pub data Lane { key subject: Subject, first_row: Int, rows: Int }
pub data Layout { places: Map<TopicId, Place> = Map(), lanes: List<Lane> = [] }

pub fn Layout.rows(self) -> Int { @lanes.sum(lane => lane.rows) }

pub fn Layout.columns(self) -> Int { @places.map((_, place) => place.column + 1).max() else 0 }

pub fn lay_out(curriculum: Curriculum) -> Layout {
  order = curriculum.in_teaching_order()
  var layout = Layout {}
  for subject in Subject.all {
    first_row = layout.rows()
    var end = first_row
    for id in order.filter(it => curriculum.topics[it].subject == subject) {
      place = layout.free_place(curriculum.levels[id], curriculum.bases_of(id), first_row)
      layout.places[id] = place
      end = max(end, place.row + 1)
    }

    if end > first_row {
      layout.lanes.push(Lane { subject, first_row, rows: end - first_row })
    }
  }

  layout
}

// A topic goes beside the highest of its bases in this lane, or as little below that as it can.
fn Layout.free_place(self, column: Int, bases: [TopicId], first_row: Int) -> Place {
  base_rows = bases.filter_map(base => @places.get(base)?.row).filter(row => row >= first_row)
  var place = Place { column, row: base_rows.min() else first_row }
  while @places.any((_, taken) => taken == place) { place.row += 1 }
  place
}
