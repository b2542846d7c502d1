// Why a child's progress goes by their marks, and never by anyone's minutes.
part of progress

pub proof fn like_marks_give_like_progress(before: Daybook, after: Daybook, child: ChildId) {
  require identical(after.curriculum, before.curriculum)
  require identical(after.children, before.children)
  require has_marks_of(before, after, child) and has_marks_of(after, before, child)
  claim daybook.keeps_progress(before, after, child)

  prove daybook.keeps_grasp(before, after, child)
  prove every topic: TopicId {
    every day: Date {
      was_ready_on(after, child, topic, day) == was_ready_on(before, child, topic, day)
    }
  }

  prove every topic: TopicId {
    came_to(after, child, topic) == came_to(before, child, topic)
      and was_taught_when_ready(after, child, topic) == was_taught_when_ready(before, child, topic)
  }

  prove every topic: TopicId {
    is_needed(after, child, topic) == is_needed(before, child, topic)
  } by {
    like_grasp_gives_like_needs(before, after, child, topic)
  }
}

// Whether `a` has each of `b`'s lessons, with the same date, topic and mark for the child.
spec fn has_marks_of(a: Daybook, b: Daybook, child: ChildId) -> Bool {
  every id, lesson in b.lessons {
    a.lessons.has(id)
      and a.lessons[id].date == lesson.date
      and a.lessons[id].topic == lesson.topic
      and a.lessons[id].marks.get(child) == lesson.marks.get(child)
  }
}

proof fn like_grasp_gives_like_needs(
  before: Daybook,
  after: Daybook,
  child: ChildId,
  topic: TopicId,
) {
  require identical(after.curriculum, before.curriculum)
  require identical(after.children, before.children)
  require daybook.keeps_grasp(before, after, child)
  decreases height(before, topic)
  claim is_needed(after, child, topic) == is_needed(before, child, topic)

  prove every id, later in before.curriculum.topics {
    if later.builds_on.has(topic) { is_needed(after, child, id) == is_needed(before, child, id) }
  } by {
    if later.builds_on.has(topic) { like_grasp_gives_like_needs(before, after, child, id) }
  }
}
