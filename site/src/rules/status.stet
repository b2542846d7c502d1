// A child's standing on a topic, together with whether they need it and can start it.
import ./daybook { Daybook }
import ./ids { ChildId, TopicId }
import ./progress { may_suggest }

pub table Status | label: Str {
  grasped        | "Grasped"
  unsure         | "Came, but unsure"
  missed         | "Missed"
  ready          | "Ready to start"
  later          | "Comes later"
  not_needed     | "Not needed"
}

pub fn statuses(book: Daybook, child: ChildId) -> Map<TopicId, Status> {
  needed = progress.needs(book, child)
  Map.of(book.curriculum.in_teaching_order(), topic => {
    (topic, status(book, child, topic, needed.has(topic)))
  })
}

fn status(book: Daybook, child: ChildId, topic: TopicId, is_needed: Bool) -> Status {
  claim (result == :grasped) == book.has_grasped(child, topic)
  claim if result == :ready { may_suggest(book, child, topic) }

  match progress.standing(book, child, topic) {
    :grasped => :grasped
    _ if not is_needed => :not_needed
    :unsure => :unsure
    :missed => :missed
    :untaught => if progress.is_ready(book, child, topic) { :ready } else { :later }
  }
}
