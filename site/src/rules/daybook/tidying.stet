// Mending a daybook that's been read from a backup.
part of daybook

// Mends what a file may have that needs no word from the teacher: repeated topics, and high levels.
pub fn Daybook.tidy(edit self) {
  claim is_tidy_copy(old self, self)

  @curriculum.drop_repeats()
  @curriculum.lower_levels()
  for _, edit child in @children {
    child = Child { ..child, list: once_each(child.list), knew: once_each(child.knew) }
  }

  tidy_lists(edit @earlier)
}

fn tidy_lists(edit earlier: Map<TermId, EarlierTerm>) {
  claim are_tidy_copies(old earlier, earlier)

  for _, edit past in earlier { past.tidy() }
}

fn EarlierTerm.tidy(edit self) {
  claim is_tidy_term(old self, self)

  for _, edit enrollment in @enrolled { enrollment.list = once_each(enrollment.list) }
}

// Whether `after` has all that `before` has, with each topic once wherever topics are listed.
pub spec fn is_tidy_copy(before: Daybook, after: Daybook) -> Bool {
  after.term == before.term
    and after.term_id == before.term_id
    and are_tidy_copies(before.earlier, after.earlier)
    and after.teacher == before.teacher
    and after.is_sample == before.is_sample
    and after.lessons.keys() == before.lessons.keys()
    and after.lessons == before.lessons
    and after.children.keys() == before.children.keys()
    and (every id, child in before.children {
      after.children.get(id) is some(kept)
        and kept == Child { ..child, list: kept.list, knew: kept.knew }
        and keeps_once(child.list, kept.list)
        and keeps_once(child.knew, kept.knew)
    })
    and after.curriculum.topics.keys() == before.curriculum.topics.keys()
    and (every id, topic in before.curriculum.topics {
      after.curriculum.topics.get(id) is some(kept)
        and kept == Topic { ..topic, builds_on: kept.builds_on }
        and keeps_once(topic.builds_on, kept.builds_on)
    })
}

spec fn are_tidy_copies(before: Map<TermId, EarlierTerm>, after: Map<TermId, EarlierTerm>) -> Bool {
  after.keys() == before.keys()
    and (every id, past in before { after.get(id) is some(kept) and is_tidy_term(past, kept) })
}

spec fn is_tidy_term(before: EarlierTerm, after: EarlierTerm) -> Bool {
  after.term == before.term
    and after.enrolled.keys() == before.enrolled.keys()
    and (every child, enrollment in before.enrolled {
      after.enrolled.get(child) is some(kept)
        and kept == Enrollment { ..enrollment, list: kept.list }
        and keeps_once(enrollment.list, kept.list)
    })
}
