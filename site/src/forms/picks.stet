// What a picker of topics holds.
import unicode
import ../rules/curriculum { Curriculum }
import ../rules/ids { TopicId }
import ./merge
import ./problem { Problem }

// `typed` is whatever is still in the field, beside the topics that have been chosen.
pub data Picks { chosen: List<TopicId> = [], typed: Text = "" }

// The topic whose whole name is in the field.
pub fn Picks.named(self, curriculum: Curriculum) -> TopicId? {
  if @typed.is_blank() { none } else { curriculum.named(@typed) }
}

// A topic's whole name counts as choosing it. Any other words are a problem.
pub fn Picks.topics(self, curriculum: Curriculum) -> List<TopicId> {
  spec named = if @typed.is_blank() { none } else { curriculum.named(@typed) }
  claim succeeds == (@typed.is_blank() or named is not none)
  claim if succeeds {
    every topic: TopicId { result.has(topic) == (@chosen.has(topic) or named == topic) }
  }

  if @typed.is_blank() { return @chosen }
  topic = curriculum.named(@typed) else fail Problem {
    message: "No topic is called “{unicode.trim(@typed)}”. Pick one from the list, or clear it. New ones are added under Topics.",
  }

  if @chosen.has(topic) { @chosen } else { @chosen + [topic] }
}

pub fn Picks.merged(self, opened: Picks, latest: Picks) -> Picks {
  Picks { ..self, chosen: merge.items(opened.chosen, @chosen, latest.chosen) }
}
