// What an edit's claims can say that it has left alone for a child.
part of daybook

// Whether a change has left the child with the same topics grasped.
pub spec fn keeps_grasp(before: Daybook, after: Daybook, child: ChildId) -> Bool {
  every topic: TopicId {
    after.has_grasped(child, topic) == before.has_grasped(child, topic)
  }
}

// Whether a change has left the child with the same minutes in every subject.
pub spec fn keeps_minutes(before: Daybook, after: Daybook, child: ChildId) -> Bool {
  every subject: Subject {
    hours.earned_in(after, child, subject) == hours.earned_in(before, child, subject)
  }
}

// Whether a change has left alone what the child has grasped and missed, and all that a suggestion
// goes by: what they need, and what they're ready for.
pub spec fn keeps_progress(before: Daybook, after: Daybook, child: ChildId) -> Bool {
  keeps_grasp(before, after, child)
    and (every topic: TopicId {
      progress.standing(after, child, topic) == progress.standing(before, child, topic)
        and progress.is_needed(after, child, topic) == progress.is_needed(before, child, topic)
        and progress.may_suggest(after, child, topic) == progress.may_suggest(before, child, topic)
    })
}
