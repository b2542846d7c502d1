// The topics as a map, with a line from each to those that build on it.
import icons { Icon }
import ../rules/ids { ChildId, TopicId }
import ../rules/status
import ../store
import ./map_layout { Place }
import ./marks { StatusMark }
import ./tags

// These are in pixels. The margin leaves room for each lane's icon.
const margin = 42
const box_width = 132
const gap = 28
const column_width = box_width + gap
const row_height = 60

fn left_of(place: Place) -> Int { margin + place.column * column_width }

fn middle_of(place: Place) -> Int { place.row * row_height + row_height / 2 }

// A line that skips columns runs between two rows, so that it can't seem to join a box on its way.
fn line_between(from: Place, to: Place) -> Text {
  (start, end) = (left_of(from) + box_width, left_of(to))
  (y1, y2) = (middle_of(from), middle_of(to))
  if to.column == from.column + 1 { return "M{start} {y1} {bend(start, y1, y2)}" }
  between = y1 + row_height / 2
  "M{start} {y1} {bend(start, y1, between)} H{end - gap} {bend(end - gap, between, y2)}"
}

// An S-shaped curve across the gap that begins at `x`.
fn bend(x: Int, y1: Int, y2: Int) -> Text {
  "C{x + gap / 2} {y1} {x + gap / 2} {y2} {x + gap} {y2}"
}

// With a `child`, each box has that child's status. Otherwise it has how many have grasped it.
pub view TopicMap(selected: TopicId?, child: ChildId?, on.select: TopicId) {
  live layout = map_layout.lay_out(store.book.curriculum)
  live statuses = child.map(id => status.statuses(store.book, id))
  live width = margin + @layout.columns() * column_width - 20

  <div class="map" style.min-width="{@width}px" style.height="{@layout.rows() * row_height}px">
    for lane in @layout.lanes {
      <div class="lane" data-subject={lane.subject.name} style.height="{lane.rows * row_height}px">
        <span role="img" aria-label={lane.subject.label} data-tip={lane.subject.label}>
          <Icon name={tags.icon_for(lane.subject)}/>
        </span>
      </div>
    }
    <svg class="lines" aria-hidden="true">
      for id, place in @layout.places {
        for base in store.book.curriculum.bases_of(id) {
          from = @layout.places.get(base) else continue
          <path class.lit={selected == id or selected == base} d={line_between(from, place)}/>
        }
      }
    </svg>
    for id, place in @layout.places {
      topic = store.book.curriculum.topics.get(id) else continue
      <button
        class="plain box"
        data-subject={topic.subject.name}
        data-status={@statuses?.get(id)?.name}
        aria-pressed={selected == id}
        style.left="{left_of(place)}px"
        style.top="{middle_of(place)}px"
        style.width="{box_width}px"
        on.click={on.select(id)}
      >
        <span class="name">{topic.name}</span>
        if @statuses?.get(id) is some(found) {
          <StatusMark status={found}/>
        } else {
          <Score topic={id}/>
        }
      </button>
    }
  </div>
}

view Score(topic: TopicId) {
  live children = store.remaining
  live grasped = @children.count(id => store.book.has_grasped(id, topic))

  if not @children.is_empty() { <small>"{@grasped}/{@children.size}"</small> }
}
