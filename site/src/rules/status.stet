// A child's standing on a topic, together with whether they need it and can start it.
import ./daybook { Daybook }
import ./ids { ChildId, TopicId }
import ./progress { may_suggest }

pub table Status | label: Str {
  grasped        | "Grasped"
  unsure         | "Came, but unsure"
  missed         | "Missed"
  ready          | "Ready to start"
  later          | "Comes later"
  not_needed     | "Not needed"
}

pub fn statuses(book: Daybook, child: ChildId) -> Map<TopicId, Status> {
  claim every topic, _ in book.curriculum.topics { result.has(topic) }
  claim every topic, found in result { is_true_of(book, child, topic, found) }

  needed = progress.needs(book, child)
  Map.of(book.curriculum.in_teaching_order(), topic => {
    (topic, status(book, child, topic, needed.has(topic)))
  })
}

// What each status tells the teacher. No two can be true at once.
spec fn is_true_of(book: Daybook, child: ChildId, topic: TopicId, found: Status) -> Bool {
  (needed, standing) =
    (progress.is_needed(book, child, topic), progress.standing(book, child, topic))
  match found {
    :grasped => book.has_grasped(child, topic)
    :unsure => needed and standing == :unsure
    :missed => needed and standing == :missed
    :ready => needed and standing == :untaught and may_suggest(book, child, topic)
    :later => needed and standing == :untaught and not may_suggest(book, child, topic)
    :not_needed => not needed and not book.has_grasped(child, topic)
  }
}

fn status(book: Daybook, child: ChildId, topic: TopicId, is_needed: Bool) -> Status {
  proved require is_needed == progress.is_needed(book, child, topic)
  claim is_true_of(book, child, topic, result)

  match progress.standing(book, child, topic) {
    :grasped => :grasped
    _ if not is_needed => :not_needed
    :unsure => :unsure
    :missed => :missed
    :untaught => if progress.is_ready(book, child, topic) { :ready } else { :later }
  }
}
