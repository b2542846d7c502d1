// The small labels that stand for a child or a subject on every screen.
import avatar { Avatar }
import icons { Icon }
import ../rules/ids { ChildId, TopicId }
import ../rules/subject { Subject }
import ../store
import ../words

pub view ChildTag(id: ChildId, detail: Str = "") {
  live name = words.child_name(store.book, id)

  <span class="child-tag">
    <Avatar name={@name} aria-hidden="true"/>
    <span>
      <b>{@name}</b>
      if not detail.is_empty() { <small>{detail}</small> }
    </span>
  </span>
}

pub view SubjectTag(subject: Subject, detail: Str = "") {
  <span class="subject-tag" data-subject={subject.name}>
    <Icon name={icon_for(subject)}/>
    if detail.is_empty() { {subject.label} } else { "{subject.label} {detail}" }
  </span>
}

pub view SubjectOf(topic: TopicId) {
  if store.book.curriculum.topics.get(topic) is some(found) {
    <SubjectTag subject={found.subject}/>
  }
}

pub table icon_for(subject: Subject) -> icons.Drawing {
  :maths     => icons.calculator
  :english   => icons.feather
  :science   => icons.flask_conical
  :geography => icons.compass
  :history   => icons.landmark
  :languages => icons.languages
  :arts      => icons.palette
  :health    => icons.heart_pulse
}
