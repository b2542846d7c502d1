// The map of topics, and beside it, where each child stands on the one that's chosen.
import icons { Icon }
import ../calendar
import ../forms/lesson_form
import ../forms/topic_form
import ../frame { Frame }
import ../parts/marks { Legend, StatusMark }
import ../parts/tags { SubjectTag }
import ../parts/topic_map { TopicMap }
import ../rules/curriculum { Topic }
import ../rules/ids { ChildId, TopicId }
import ../rules/planner
import ../rules/status
import ../store
import ../words

view Topics() at "/topics" in Frame {
  var selected: TopicId? = none
  var child_number: Int? = none
  live child = store.book.children.keys().first_where(id => Int(id) == @child_number)

  <title>"Topics · Circus School Daybook"</title>
  <header>
    <hgroup>
      <h1>"Topics"</h1>
      <p>
        "Each builds on those that lead into it, and counts who has grasped it. Choose one for more."
      </p>
    </hgroup>
    <div class="row">
      <select aria-label="Whose progress" value={edit @child_number}>
        <option value="">"The whole troupe"</option>
        for id, pupil in store.book.children { <option value="{Int(id)}">{pupil.name}</option> }
      </select>
      <button class="primary" on.click={topic_form.add()}>
        <Icon name={icons.plus}/>"Add a topic"
      </button>
    </div>
  </header>
  if store.book.curriculum.topics.is_empty() {
    <div class="empty">
      <Icon name={icons.waypoints}/>
      <p>"There are no topics yet. Add the ones on the schools' lists."</p>
    </div>
  } else {
    <div class="atlas">
      <div class="stack">
        if @child is not none { <Legend/> }
        <div class="frame">
          <TopicMap selected={@selected} child={@child} on.select={@selected = value}/>
        </div>
      </div>
      if @selected is some(id) and store.book.curriculum.topics.get(id) is some(topic) {
        <Details id={id} topic={topic} on.close={@selected = none}/>
      }
    </div>
  }
}

view Details(id: TopicId, topic: Topic, on.close) {
  live later = store.book.curriculum.built_on(id)
  live ready = planner.ready_for(store.book, id, calendar.today)

  <aside class="panel" aria-label={topic.name}>
    <div class="row">
      <SubjectTag subject={topic.subject}/>
      <button class="ghost icon end" aria-label="Close" on.click={on.close()}>
        <Icon name={icons.x}/>
      </button>
    </div>
    <h2>{topic.name}</h2>
    if not topic.builds_on.is_empty() {
      <p>"Builds on {words.topic_names(store.book, topic.builds_on)}."</p>
    }
    if not @later.is_empty() {
      <p>"Leads on to {words.topic_names(store.book, @later)}."</p>
    }
    <ul>
      for child in store.remaining {
        found = status.statuses(store.book, child).get(id) else continue
        <li>
          <StatusMark status={found} aria-hidden="true"/>
          <b>{words.child_name(store.book, child)}</b>
          <small>{words.describe(store.book, child, id, found)}</small>
        </li>
      }
    </ul>
    <div class="row">
      <button on.click={lesson_form.start(id, @ready)}>"Log a lesson on it"</button>
      <button class="ghost" on.click={topic_form.change(id)}>
        <Icon name={icons.pencil}/>"Edit"
      </button>
    </div>
  </aside>
}
