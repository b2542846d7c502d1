// Laying a correction over what other tabs have saved since its form was opened.
part of lesson_draft

pub LessonDraft is Draft {
  fn merged(self, opened: LessonDraft, book: Daybook) -> LessonDraft {
    claim if not book.lessons.has(@id) { identical(result, self) }

    // A correction never makes up a mark. Each is in the form, or is saved already.
    claim every child, mark in result.marks {
      @marks.get(child) == mark or book.lessons.get(@id)?.marks.get(child) == mark
    }

    // A correction that leaves the topic and the second subject alone never loses the share.
    claim if (@topic_name, @named) == (opened.topic_name, opened.named)
        and @second_subject == opened.second_subject
        and book.lessons.get(@id)?.share is some(was)
        and 2 <= (result.minutes else 0) <= lesson.max_minutes {
      result.share(book)?.subject == was.subject
    }

    // Unless its slider is moved, a correction has the proportions that were last saved, by any
    // tab.
    claim if @proportion == opened.proportion
        and book.lessons.get(@id) is some(saved)
        and saved.share is some(was)
        and result.minutes is some(length)
        and result.share(book) is some(now) {
      is_in_proportion(now.minutes, length, was.minutes, saved.minutes)
    }

    latest = LessonDraft.of(book, @id, book.lessons.get(@id) else return self)
    marks = @merged_marks(opened, latest, book)
    (topic_name, named) = merge.field(
      (opened.topic_name, opened.named),
      (@topic_name, @named),
      (latest.topic_name, latest.named),
    )

    LessonDraft {
      id: @id,
      topic_name,
      named,
      new_subject: @new_subject,
      marks,
      typed_stays: Map.of(marks.keys(), child => (child, @merged_stay(opened, latest, child))),
      date: merge.field(opened.date, @date, latest.date),
      minutes: merge.field(opened.minutes, @minutes, latest.minutes),
      second_subject: merge.field(opened.second_subject, @second_subject, latest.second_subject),
      proportion: @merged_proportion(opened, latest),
      saved_share: latest.saved_share,
      town: merge.field(opened.town, @town, latest.town),
      note: merge.field(opened.note, @note, latest.note),
    }
  }
}

fn LessonDraft.merged_proportion(self, opened: LessonDraft, latest: LessonDraft) -> Proportion {
  // If the share has been taken off since, any that this form brings back is its own.
  if latest.second_subject is none { return @proportion }
  merge.field(opened.proportion, @proportion, latest.proportion)
}

fn LessonDraft.merged_marks(
  self,
  opened: LessonDraft,
  latest: LessonDraft,
  book: Daybook,
) -> Map<ChildId, Mark> {
  var marks = Map<ChildId, Mark>()
  for child, _ in book.children {
    mark = merge.field(opened.mark_of(child), @mark_of(child), latest.mark_of(child))
    if mark is some(given) { marks[child] = given }
  }

  marks
}

fn LessonDraft.merged_stay(self, opened: LessonDraft, latest: LessonDraft, child: ChildId) -> Text {
  // If the child has been marked Away since, this form is bringing them back, with its own minutes.
  if @typed_stay(child) == opened.typed_stay(child) and latest.marks.has(child) {
    return latest.typed_stay(child)
  }

  // The length in this form means the whole lesson, even if another tab has corrected it.
  if @minutes_of(child) == @minutes { "" } else { @typed_stay(child) }
}

fn LessonDraft.mark_of(self, child: ChildId) -> Mark? { @marks.get(child) }
