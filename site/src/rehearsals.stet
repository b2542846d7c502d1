// Who can't come to lessons today or tomorrow.
import storage
import time { Date }
import ./calendar
import ./rules/ids { ChildId }
import ./rules/planner
import ./store

// Who is at rehearsal is noted by date, so that it's forgotten once the day has passed.
live noted = storage.slot("rehearsals", List<(Date, ChildId)>())

pub fn toggle(day: Date, child: ChildId) {
  today = calendar.read_today()
  @noted.change(all => {
    was_away = all.has((day, child))
    all.retain(it => it.0 >= today and it != (day, child))
    if not was_away { all.push((day, child)) }
  })
}

pub fn away_on(day: Date) -> List<ChildId> { planner.away_on(store.book, @noted.value, day) }
