// Why removing a child, or giving their minutes, costs the others nothing.
part of daybook

proof fn others_lose_nothing(before: Daybook, after: Daybook, gone: ChildId) {
  require differ_only_in(before.lessons, after.lessons, gone)
  require identical(after.term, before.term) and identical(after.curriculum, before.curriculum)
  require every other: ChildId {
    other == gone or after.children.get(other) == before.children.get(other)
  }

  claim every other: ChildId { other == gone or keeps_grasp(before, after, other) }
  claim every other: ChildId { other == gone or keeps_minutes(before, after, other) }

  prove every at, id in before.lessons.keys() {
    identical(before.lessons.values()[at], before.lessons[id])
      and identical(after.lessons.values()[at], after.lessons[id])
  }

  prove every other: ChildId { other == gone or keeps_minutes(before, after, other) } by {
    if other != gone { hours.like_lessons_earn_alike(before, after, other) }
  }
}

proof fn stays_change_nothing_else(before: Daybook, after: Daybook, id: LessonId) {
  require identical(after.term, before.term) and identical(after.curriculum, before.curriculum)
  require identical(after.children, before.children)
  require after.lessons.keys() == before.lessons.keys()
  require before.lessons.has(id) and after.lessons.has(id)
  require differ_only_in_stays(before.lessons[id], after.lessons[id])
  require every other, lesson in before.lessons {
    other == id or (after.lessons.has(other) and identical(after.lessons[other], lesson))
  }

  claim every child: ChildId { keeps_progress(before, after, child) }
  claim every child: ChildId {
    after.lessons[id].stays.get(child) != before.lessons[id].stays.get(child)
      or keeps_minutes(before, after, child)
  }

  prove every child: ChildId { keeps_progress(before, after, child) } by {
    progress.like_marks_give_like_progress(before, after, child)
  }

  prove every at, other in before.lessons.keys() {
    identical(before.lessons.values()[at], before.lessons[other])
      and identical(after.lessons.values()[at], after.lessons[other])
  }

  prove every child: ChildId {
    after.lessons[id].stays.get(child) != before.lessons[id].stays.get(child)
      or keeps_minutes(before, after, child)
  } by {
    if after.lessons[id].stays.get(child) == before.lessons[id].stays.get(child) {
      hours.like_lessons_earn_alike(before, after, child)
    }
  }
}
