// Each child's mark, and the minutes that are typed for one who stayed for part of the lesson.
part of lesson_draft

// Those who were expected start out as having come, unless they're known to be away. Only the
// teacher can say that they understood.
pub fn first_marks(expected: [ChildId], away: [ChildId]) -> Map<ChildId, Mark> {
  claim every child: ChildId {
    result.get(child)
      == (if expected.has(child) and not away.has(child) { some(Mark.came) } else { none })
  }

  Map.of(expected.filter(child => not away.has(child)), child => (child, Mark.came))
}

// A child who is marked Away loses their minutes.
pub fn LessonDraft.set_mark(edit self, child: ChildId, mark: Mark?) {
  claim @marks.get(child) == mark
  claim @typed_stay(child) == (if mark is none { "" } else { (old self).typed_stay(child) })
  claim every other: ChildId {
    other == child
      or (@marks.get(other) == (old @marks).get(other)
        and @typed_stays.get(other) == (old @typed_stays).get(other))
  }

  if mark is some(given) {
    @marks[child] = given
  } else {
    @marks.retain((id, _) => id != child)
    @type_stay(child, "")
  }
}

// An empty box is left out, so that typing in one and clearing it isn't a change.
pub fn LessonDraft.type_stay(edit self, child: ChildId, typed: Str) {
  claim @typed_stay(child) == typed
    and identical(self, LessonDraft { ..old self, typed_stays: @typed_stays })
  claim every other: ChildId {
    other == child or @typed_stays.get(other) == (old @typed_stays).get(other)
  }

  if typed.is_empty() {
    @typed_stays.retain((id, _) => id != child)
  } else {
    @typed_stays[child] = typed
  }
}

pub fn LessonDraft.typed_stay(self, child: ChildId) -> Text { @typed_stays.get(child) else "" }

// A blank means the whole lesson. It's none unless it's a whole number.
fn LessonDraft.minutes_of(self, child: ChildId) -> Int? {
  typed = @typed_stay(child)
  if typed.is_blank() { @minutes } else { typed.trim().to_int() }
}

// The minutes of those who came for less than the lesson's length.
fn LessonDraft.short_stays(
  self,
  book: Daybook,
  marks: Map<ChildId, Mark>,
  length: Minutes,
) -> Map<ChildId, Minutes> {
  claim succeeds == (every child, _ in marks { 1 <= (@minutes_of(child) else 0) <= length })
  claim if succeeds {
    (every child, stayed in result { marks.has(child) and stayed < length })
      and (every child, _ in marks { @minutes_of(child) == Int(result.get(child) else length) })
  }

  var stays = Map<ChildId, Minutes>()
  for child, _ in marks {
    invariant every done, _ in stays { not _rest.has(done) }
    invariant every done, _ in marks {
      _rest.has(done) or @minutes_of(done) == Int(stays.get(done) else length)
    }

    if @minutes_of(child) is some(stayed) and 1 <= stayed <= length {
      if stayed < length { stays[child] = stayed }
    } else {
      fail Problem {
        message: "{words.child_name(book, child)}'s minutes have to be a whole number from 1 to the lesson's {length}, not “{@typed_stay(child).trim()}”.",
      }
    }
  }

  stays
}

fn as_typed(stays: Map<ChildId, Minutes>) -> Map<ChildId, Text> {
  claim every child: ChildId { result.has(child) == stays.has(child) }
  claim every child, typed in result { typed == "{stays[child]}" }

  var typed = Map<ChildId, Text>()
  for child, stayed in stays { typed[child] = "{stayed}" }
  typed
}

proof fn reads_back(minutes: Minutes) {
  claim not "{minutes}".is_blank()
  claim "{minutes}".trim() == "{minutes}"
  claim "{minutes}".trim().to_int() == Int(minutes)
}
