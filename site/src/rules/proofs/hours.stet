// The lemmas by which a change to the daybook is shown to leave a child's minutes alone.
part of hours

// A change leaves a child's minutes alone if each lesson counts for them as it did.
pub proof fn like_lessons_earn_alike(before: Daybook, after: Daybook, child: ChildId) {
  require count_alike(before, before.lessons.values(), after, after.lessons.values(), child)
  claim every subject: Subject {
    earned_in(after, child, subject) == earned_in(before, child, subject)
  }
}

spec fn count_alike(
  a: Daybook,
  in_a: [Lesson],
  b: Daybook,
  in_b: [Lesson],
  child: ChildId,
) -> Bool {
  in_a.size == in_b.size
    and (every at in 0..in_a.size {
      counts_for(a, child, in_a[at]) == counts_for(b, child, in_b[at])
        and (every subject: Subject {
          part_in(a, in_a[at], child, subject) == part_in(b, in_b[at], child, subject)
        })
    })
}
