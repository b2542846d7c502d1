// How a child's hours compare with their target.
import ../calendar
import ../rules/child { Child }
import ../rules/hours
import ../store
import ../words

// A bar of the minutes earned, with a tick where an even pace would have reached.
pub view HoursMeter(child: Child, minutes: Int) {
  live target = child.target_hours * 60

  <span class="meter" aria-hidden="true">
    <span class="earned" style.width="{percent(minutes, @target)}%"></span>
    if due_today(child) is some(due) {
      <span class="due" style.left="{percent(due, @target)}%"></span>
    }
  </span>
}

// A child who left before the term has no pace.
fn due_today(child: Child) -> Int? {
  hours.minutes_due(child.target_hours, try child.part_of(store.book.term), calendar.today)
}

// It's at most 100, and nothing of nothing counts as all of it.
pub fn percent(part: Int, whole: Int) -> Int {
  if part >= whole { 100 } else { part * 100 / whole }
}

pub view Pace(child: Child, minutes: Int) {
  live due = due_today(child)
  live behind = (@due else 0) - minutes

  if @due is none {
    <span class="badge">"Left before this term"</span>
  } else if minutes >= child.target_hours * 60 {
    <span class="badge success">"Target met"</span>
  } else if @behind > 0 {
    <span class="badge warning">"{words.duration(@behind)} behind"</span>
  } else {
    <span class="badge success">"On pace"</span>
  }
}
