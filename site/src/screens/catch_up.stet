// The gaps: who could catch up together, and a chart of every child against every topic.
import icons { Icon }
import widgets/tabs
import ../calendar
import ../forms/lesson_form
import ../frame { Frame }
import ../parts/tags { ChildTag, SubjectOf }
import ../rules/gaps { CatchUp }
import ../rules/progress
import ../store
import ../words
import ./coverage { Coverage }

table Part | label: Str {
  groups   | "Catch-up groups"
  chart    | "Who has covered what"
}

view Gaps(edit part: Part = :groups) at "/gaps" in Frame {
  live groups = gaps.catch_ups(store.book, calendar.today)
  live gap_count = @groups.sum(group => group.ready.size + group.waiting.size)

  <title>"Gaps · Circus School Daybook"</title>
  <header>
    <hgroup>
      <h1>"Gaps"</h1>
      <p>
        "{@gap_count.with_noun("gap", "gaps")}, where a child missed a topic that they need, or came and didn't grasp it"
      </p>
    </hgroup>
  </header>
  <tabs.Tabs
    id="gaps"
    aria-label="Gaps"
    items={Part.all}
    selected={@part}
    on.select={@part = value}
  >
    view label(tab) { {tab.label} }
  </tabs.Tabs>
  <tabs.Panel id="gaps" class="parts">
    if @part == :chart {
      <Coverage/>
    } else if @groups.is_empty() {
      <div class="empty">
        <Icon name={icons.party_popper}/><p>"Nobody has anything to catch up on."</p>
      </div>
    } else {
      <Groups
        title="Can catch up together"
        groups={@groups.filter(it => it.ready.size > 1)}
        class="together"
      />
      <Groups
        title="On their own, or not ready yet"
        groups={@groups.filter(it => it.ready.size <= 1)}
        class="alone"
      />
    }
  </tabs.Panel>
}

view Groups(title: Str, groups: [CatchUp], ...section) {
  if groups.is_empty() { return }
  <section ...>
    <h2 class="eyebrow">{title}</h2>
    <div class="groups">
      for group in groups { <Group group={group}/> }
    </div>
  </section>
}

view Group(group: CatchUp) {
  live name = words.topic_name(store.book, group.topic)

  <article class="group panel">
    <div class="heading"><SubjectOf topic={group.topic}/><h3>{@name}</h3></div>
    <ul>
      for child in group.ready {
        <li><ChildTag id={child} detail={words.history(store.book, child, group.topic)}/></li>
      }
      for child in group.waiting {
        missing = words.topic_names(store.book, progress.waits_for(store.book, child, group.topic))
        <li class="waiting"><ChildTag id={child} detail="needs {missing} first"/></li>
      }
    </ul>
    if not group.ready.is_empty() {
      <button
        class="small"
        aria-label="Log a catch-up on {@name}"
        on.click={lesson_form.start(group.topic, group.ready)}
      >
        "Log a catch-up"
      </button>
    }
  </article>
}
