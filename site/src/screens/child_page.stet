// One child: their hours, and where they stand on each topic.
import icons { Icon }
import locale
import ../forms/child_form
import ../frame { Frame }
import ../parts/hours_chart { HoursChart }
import ../parts/marks { StatusMark }
import ../parts/meters { Pace, percent }
import ../parts/tags { SubjectOf, SubjectTag }
import ../rules/child { Child }
import ../rules/daybook { Daybook }
import ../rules/hours
import ../rules/ids { ChildId, TopicId }
import ../rules/progress
import ../rules/status { Status }
import ../rules/subject { Subject }
import ../store
import ../words

view ChildPage(number: Int) at "/children/{number}" in Frame {
  if store.book.children.get(ChildId(number)) is some(child) {
    <Profile id={ChildId(number)} child={child}/>
  } else {
    <title>"Not found · Circus School Daybook"</title>
    <div class="empty">
      <p>"That child isn't in the daybook."</p>
      <a class="button" href="/children">"All the children"</a>
    </div>
  }
}

view Profile(id: ChildId, child: Child) {
  live minutes = hours.minutes(store.book, id)
  live statuses = status.statuses(store.book, id)

  <title>"{child.name} · Circus School Daybook"</title>
  <header>
    <hgroup>
      <h1>{child.name}</h1>
      <p>
        if child.age is some(age) { "Age {age} · " }
        {child.school}
        if child.left is some(left) { " · Last day {locale.date(left, :long)}" }
      </p>
    </hgroup>
    <button on.click={child_form.change(store.book.term_id, id)}>
      <Icon name={icons.pencil}/>"Edit details and list"
    </button>
  </header>
  <div class="halves">
    <section class="panel">
      <div class="row">
        <h2>"{words.duration(@minutes)} of {child.target_hours} h"</h2>
        <Pace child={child} minutes={@minutes}/>
      </div>
      <HoursChart id={id} child={child}/>
    </section>
    <SubjectBars id={id}/>
  </div>
  <div class="stages">
    <Stage title="Gaps" id={id} statuses={@statuses} shown={[:missed, :unsure]} class="gaps"/>
    <Stage
      title="Still to come"
      id={id}
      statuses={@statuses}
      shown={[:ready, :later]}
      class="to-come"
    />
    <Stage title="Grasped" id={id} statuses={@statuses} shown={[:grasped]} class="grasped"/>
  </div>
}

view SubjectBars(id: ChildId) {
  live tally = hours.tally(store.book, id)
  live most = Subject.all.map(subject => @tally.minutes_in(subject)).max() else 0

  <section class="panel">
    <h2>"By subject"</h2>
    if @most == 0 { <p class="muted">"No lessons yet this term."</p> }
    <ul class="bars">
      for subject in Subject.all if @tally.minutes_in(subject) > 0 {
        minutes = @tally.minutes_in(subject)
        <li data-subject={subject.name}>
          <SubjectTag subject={subject}/>
          <span class="bar" style.width="{percent(minutes, @most)}%"></span>
          <span class="number">{words.duration(minutes)}</span>
        </li>
      }
    </ul>
  </section>
}

view Stage(title: Str, id: ChildId, statuses: Map<TopicId, Status>, shown: [Status], ...section) {
  live topics = statuses.keys().filter(topic => shown.has(statuses[topic]))

  <section ...>
    <h2 class="eyebrow">"{title} ({@topics.size})"</h2>
    <ul class="topics panel">
      if @topics.is_empty() { <li class="muted">"None"</li> }
      for topic in @topics {
        <li>
          <StatusMark status={statuses.get(topic) else :not_needed}/>
          <div>
            <b>{words.topic_name(store.book, topic)}</b>
            <small>{detail(store.book, id, topic)}</small>
          </div>
          <SubjectOf topic={topic}/>
        </li>
      }
    </ul>
  </section>
}

fn detail(book: Daybook, child: ChildId, topic: TopicId) -> Text {
  var parts: List<Text> = [words.history(book, child, topic)]
  if not book.has_grasped(child, topic) {
    missing = progress.waits_for(book, child, topic)
    if not missing.is_empty() { parts.push("needs {words.topic_names(book, missing)} first") }
    if not book.list_of(child).has(topic) { parts.push("a step toward the list") }
  }

  parts.join(" · ")
}
