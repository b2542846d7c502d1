// A child's hours climbing through the term, against the straight line to their target.
import time { Date }
import ../calendar
import ../rules/child { Child }
import ../rules/hours
import ../rules/ids { ChildId }
import ../rules/term { Term }
import ../store
import ../words
import ./meters { percent }

// The drawing's units are days across and minutes up.
pub view HoursChart(id: ChildId, child: Child) {
  live term = store.book.term
  live totals = hours.running_totals(store.book, id)
  live earned = @totals.last()?.1 else 0
  live target = child.target_hours * 60
  live top = max(max(@target, @earned), 60)
  live now =
    max(end_of(@term, calendar.today), @totals.last().map(it => end_of(@term, it.0)) else 0)
  live steps = staircase(@term, @totals, @now)

  <figure>
    <div class="plot">
      <svg
        viewBox="0 0 {@term.days()} {@top}"
        preserveAspectRatio="none"
        role="img"
        aria-label="{words.duration(@earned)} so far, of {child.target_hours} h"
      >
        <polygon class="area" points="{@steps} {@now},0"/>
        if child.part_of(@term) is some(part) {
          <line
            class="pace"
            x1={@term.days_before(part.first)}
            y1="0"
            x2={end_of(@term, part.last)}
            y2={@target}
          />
        }
        <polyline class="climb" points={@steps}/>
      </svg>
      <span class="goal" style.bottom="{percent(@target, @top)}%">
        "Target {child.target_hours} h"
      </span>
      <span
        class="now"
        style.left="{100.0 * F64(@now) / F64(@term.days())}%"
        style.bottom="{100.0 * F64(@earned) / F64(@top)}%"
      ></span>
    </div>
    <figcaption>
      <span>{words.short_date(@term.first)}</span>
      if child.part_of(@term) is not none { <span>"The dashed line is an even pace."</span> }
      <span>{words.short_date(@term.last)}</span>
    </figcaption>
  </figure>
}

// How many of the term's days are over when `day` ends.
fn end_of(term: Term, day: Date) -> Int {
  if day < term.first { 0 } else { min(term.days_before(day) + 1, term.days()) }
}

fn staircase(term: Term, totals: [(Date, Int)], until: Int) -> Text {
  var points = "0,0", height = 0
  for (day, total) in totals {
    points.add(" {term.days_before(day)},{height} {end_of(term, day)},{total}")
    height = total
  }

  "{points} {until},{height}"
}
