// Why removing a child, giving their minutes or deleting a topic costs the others nothing.
part of daybook

proof fn others_lose_nothing(before: Daybook, after: Daybook, gone: ChildId) {
  require differ_only_in(before.lessons, after.lessons, gone)
  require identical(after.term, before.term) and identical(after.curriculum, before.curriculum)
  require every other: ChildId {
    other == gone or after.children.get(other) == before.children.get(other)
  }

  claim every other: ChildId { other == gone or keeps_grasp(before, after, other) }
  claim every other: ChildId { other == gone or keeps_minutes(before, after, other) }

  prove every at, id in before.lessons.keys() {
    identical(before.lessons.values()[at], before.lessons[id])
      and identical(after.lessons.values()[at], after.lessons[id])
  }

  prove every other: ChildId { other == gone or keeps_minutes(before, after, other) } by {
    if other != gone { hours.like_lessons_earn_alike(before, after, other) }
  }
}

proof fn stays_change_nothing_else(before: Daybook, after: Daybook, id: LessonId) {
  require identical(after.term, before.term) and identical(after.curriculum, before.curriculum)
  require identical(after.children, before.children)
  require after.lessons.keys() == before.lessons.keys()
  require before.lessons.has(id) and after.lessons.has(id)
  require differ_only_in_stays(before.lessons[id], after.lessons[id])
  require every other, lesson in before.lessons {
    other == id or (after.lessons.has(other) and identical(after.lessons[other], lesson))
  }

  claim every child: ChildId { keeps_progress(before, after, child) }
  claim every child: ChildId {
    after.lessons[id].stays.get(child) != before.lessons[id].stays.get(child)
      or keeps_minutes(before, after, child)
  }

  prove every child: ChildId { keeps_progress(before, after, child) } by {
    progress.like_marks_give_like_progress(before, after, child)
  }

  prove every at, other in before.lessons.keys() {
    identical(before.lessons.values()[at], before.lessons[other])
      and identical(after.lessons.values()[at], after.lessons[other])
  }

  prove every child: ChildId {
    after.lessons[id].stays.get(child) != before.lessons[id].stays.get(child)
      or keeps_minutes(before, after, child)
  } by {
    if after.lessons[id].stays.get(child) == before.lessons[id].stays.get(child) {
      hours.like_lessons_earn_alike(before, after, child)
    }
  }
}

// This takes the fields, since they aren't known to make a Daybook until it's proved.
proof fn nothing_names_a_deleted_topic(
  before: Daybook,
  children: Map<ChildId, Child>,
  topics: Map<TopicId, Topic>,
  gone: TopicId,
) {
  require lost_only(before.children, children, gone)
  require every other: TopicId {
    other == gone or topics.get(other) == before.curriculum.topics.get(other)
  }

  require not before.earlier.any((_, past) => past.enrolled.any((_, it) => it.list.has(gone)))
  claim every _, child in children { names_only(child, topics) }
  claim every _, past in before.earlier {
    every id, enrollment in past.enrolled {
      children.has(id) and are_topics(enrollment.list, topics)
    }
  }

  prove every _, child in children {
    every topic in child.list { topic != gone and before.curriculum.topics.has(topic) }
  }

  prove every _, child in children {
    every topic in child.knew { topic != gone and before.curriculum.topics.has(topic) }
  }

  prove every _, past in before.earlier {
    every child, enrollment in past.enrolled {
      before.children.has(child)
        and not enrollment.list.has(gone)
        and are_topics(enrollment.list, before.curriculum.topics)
    }
  }

  prove every _, past in before.earlier {
    every _, enrollment in past.enrolled {
      every topic in enrollment.list { topic != gone and topics.has(topic) }
    }
  }
}

proof fn a_deleted_topic_takes_nothing_else(before: Daybook, after: Daybook, gone: TopicId) {
  require lost_only(before.children, after.children, gone)
  require identical(after.term, before.term) and identical(after.lessons, before.lessons)
  require every _, lesson in before.lessons { lesson.topic != gone }
  require every other: TopicId {
    other == gone or after.curriculum.topics.get(other) == before.curriculum.topics.get(other)
  }

  claim every child: ChildId { keeps_minutes(before, after, child) }
  claim every child: ChildId {
    every other: TopicId {
      other == gone
        or (after.list_of(child).has(other) == before.list_of(child).has(other)
          and after.knew(child, other) == before.knew(child, other))
    }
  }

  prove every child: ChildId { keeps_minutes(before, after, child) } by {
    hours.like_lessons_earn_alike(before, after, child)
  }
}

// Whether these are the same children, each without that topic.
spec fn lost_only(before: Map<ChildId, Child>, after: Map<ChildId, Child>, gone: TopicId) -> Bool {
  (every id: ChildId { after.has(id) == before.has(id) })
    and (every id, child in after { identical(child, before[id].without(gone)) })
}
