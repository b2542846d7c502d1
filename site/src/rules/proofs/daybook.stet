// Why removing a child costs the others nothing.
part of daybook

proof fn others_lose_nothing(before: Daybook, after: Daybook, gone: ChildId) {
  require differ_only_in(before.lessons, after.lessons, gone)
  require identical(after.term, before.term) and identical(after.curriculum, before.curriculum)
  require every other: ChildId {
    other == gone or after.children.get(other) == before.children.get(other)
  }

  claim every other: ChildId { other == gone or keeps_grasp(before, after, other) }
  claim every other: ChildId { other == gone or keeps_minutes(before, after, other) }

  prove every at, id in before.lessons.keys() {
    identical(before.lessons.values()[at], before.lessons[id])
      and identical(after.lessons.values()[at], after.lessons[id])
  }

  prove every other: ChildId { other == gone or keeps_minutes(before, after, other) } by {
    if other != gone { hours.like_lessons_earn_alike(before, after, other) }
  }
}
