// Adding, changing and deleting a topic, and putting it on lists.
part of daybook

pub fn Daybook.set_topic(edit self, id: TopicId, topic: Topic) {
  claim if fails { identical(self, old self) } else { @curriculum.topics.get(id) == topic }
  claim identical(self, Daybook { ..old self, curriculum: @curriculum })
  claim every other: TopicId {
    other == id or @curriculum.topics.get(other) == (old @curriculum).topics.get(other)
  }

  if @has_other_topic_named(id, topic.name) { fail Refusal.name_is_taken }
  @curriculum.set(id, topic)
}

// Puts a topic on these children's lists for one term, and takes it off everyone else's.
pub fn Daybook.list_for(edit self, term: TermId, topic: TopicId, chosen: Set<ChildId>) {
  claim succeeds == (@curriculum.topics.has(topic) and (old self).find_term(term) is not none)
  claim if term == @term_id {
    identical(self, Daybook { ..old self, children: @children })
  } else {
    identical(self, Daybook { ..old self, earlier: @earlier })
  }

  claim every id: ChildId { @children.has(id) == (old @children).has(id) }
  claim if succeeds and term == @term_id {
    every id, child in @children {
      is_relisted((old @children)[id], child, topic, chosen.has(id))
    }
  }

  claim if succeeds and term != @term_id {
    every id, was in (old @earlier)[term].enrolled {
      @enrollment(term, id) is some(now) and now.is_relisted_from(was, topic, chosen.has(id))
    }
  }

  claim every other, _ in @earlier { other == term or keeps_record(old self, self, other) }

  if not @curriculum.topics.has(topic) { fail Refusal.unknown_topic }
  if @find_term(term) is none { fail TermRefusal.unknown_term }
  if term == @term_id {
    relist(edit @children, topic, chosen)
  } else {
    relist_enrolled(edit @earlier[term].enrolled, topic, chosen)
  }
}

fn relist(edit children: Map<ChildId, Child>, topic: TopicId, chosen: Set<ChildId>) {
  claim every id: ChildId { children.has(id) == (old children).has(id) }
  claim every id, child in children {
    is_relisted((old children)[id], child, topic, chosen.has(id))
  }

  for id, edit child in children { child = child.with_listed(topic, chosen.has(id)) }
}

fn relist_enrolled(edit enrolled: Map<ChildId, Enrollment>, topic: TopicId, chosen: Set<ChildId>) {
  claim every id: ChildId { enrolled.has(id) == (old enrolled).has(id) }
  claim every id, enrollment in enrolled {
    enrollment.is_relisted_from((old enrolled)[id], topic, chosen.has(id))
  }

  for id, edit enrollment in enrolled { enrollment = enrollment.with_listed(topic, chosen.has(id)) }
}

// A topic that has been taught has to stay, or the children would lose the minutes spent on it.
// So does one on an earlier term's list, or that term's letter would change.
pub fn Daybook.remove_topic(edit self, id: TopicId) {
  claim identical(@lessons, old @lessons)
  claim if fails { identical(self, old self) } else { not @curriculum.topics.has(id) }
  claim fails
    == ((old @lessons).any((_, lesson) => lesson.topic == id)
      or (old @curriculum).topics.any((_, topic) => topic.builds_on.has(id))
      or (any _, past in @earlier {
        any _, enrollment in past.enrolled { enrollment.list.has(id) }
      }))

  claim identical(self, Daybook { ..old self, curriculum: @curriculum, children: @children })
  claim every other: TopicId {
    other == id or @curriculum.topics.get(other) == (old @curriculum).topics.get(other)
  }

  claim every child, before in old @children {
    @children.get(child) is some(after)
      and identical(after, Child { ..before, list: after.list, knew: after.knew })
  }

  // Every other topic stays on its lists, and stays grasped.
  claim every child: ChildId {
    every other: TopicId {
      other == id
        or (@list_of(child).has(other) == (old self).list_of(child).has(other)
          and @has_grasped(child, other) == (old self).has_grasped(child, other))
    }
  }

  claim every child: ChildId { keeps_minutes(old self, self, child) }

  if @earlier.any((_, past) => past.enrolled.any((_, it) => it.list.has(id))) {
    fail Refusal.topic_was_listed
  }

  if @lessons.any((_, lesson) => lesson.topic == id) { fail Refusal.topic_was_taught }
  @curriculum.remove(id)
  drop_from_lists(edit @children, id)
  proof nothing_names_a_deleted_topic(old self, @children, @curriculum.topics, id)
  proof a_deleted_topic_takes_nothing_else(old self, self, id)
}

fn drop_from_lists(edit children: Map<ChildId, Child>, gone: TopicId) {
  claim every id: ChildId { children.has(id) == (old children).has(id) }
  claim every id, child in children { identical(child, (old children)[id].without(gone)) }
  claim if children_differ(old children) { children_differ(children) }
  claim if newest_lists_have_no_repeats(old children) { newest_lists_have_no_repeats(children) }

  for _, edit child in children { child = child.without(gone) }
}
