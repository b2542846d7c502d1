// The first screen: what to teach next, set out as a playbill.
import icons { Icon }
import time { Date }
import ../calendar
import ../forms/child_form
import ../forms/lesson_form
import ../forms/topic_form
import ../frame { Frame }
import ../parts/tags { ChildTag, SubjectOf }
import ../rehearsals
import ../rules/ids { ChildId, TopicId }
import ../rules/planner { Suggestion }
import ../rules/progress
import ../store
import ../words

view Tomorrow() at "/" in Frame {
  var is_for_today = false
  live day = if @is_for_today {
    calendar.today
  } else {
    calendar.today.plus_days(1) else calendar.today
  }

  live away = rehearsals.away_on(@day)
  live bill = planner.running_order(store.book, @away)
  live others = planner.suggestions(store.book, @away).filter(it => not @bill.has(it))

  <title>"What to teach · Circus School Daybook"</title>
  <header>
    <hgroup>
      <h1>
        if @is_for_today { "Today's bill" } else { "Tomorrow's bill" }
      </h1>
      <p>{words.weekday_and_date(@day)}</p>
    </hgroup>
    <div class="segmented" role="group" aria-label="Day to plan">
      <button aria-pressed={@is_for_today} on.click={@is_for_today = true}>"Today"</button>
      <button aria-pressed={not @is_for_today} on.click={@is_for_today = false}>"Tomorrow"</button>
    </div>
  </header>
  if not store.book.remaining_on(@day).is_empty() { <Availability day={@day} away={@away}/> }
  if @bill.first() is some(best) {
    <div class="bill">
      <Poster lesson={best}/>
      <div class="undercard">
        <Lessons title="Then, so that nobody is left out" lessons={@bill[1..]} class="rest"/>
        <Lessons title="Or teach instead" lessons={@others[..min(@others.size, 3)]} class="others"/>
      </div>
    </div>
  } else {
    <NothingToTeach day={@day} away={@away}/>
  }
}

view Availability(day: Date, away: [ChildId]) {
  <div class="availability" role="group" aria-label="Who is free">
    <p class="muted">"Who is free? Tap anyone who will be rehearsing."</p>
    for id, child in store.book.children {
      if child.had_left_before(day) { continue }
      detail = if child.joined is some(joined) and day < joined {
        "joins {words.short_date(joined)}"
      } else if away.has(id) {
        "rehearsing"
      } else {
        "free"
      }

      <button
        class="plain"
        aria-label="{child.name} is free"
        aria-pressed={not away.has(id)}
        disabled={not child.had_joined_by(day)}
        on.click={rehearsals.toggle(day, id)}
      >
        <ChildTag id={id} detail={detail}/>
      </button>
    }
  </div>
}

view Poster(lesson: Suggestion) {
  live curriculum = store.book.curriculum
  live bases = @curriculum.bases_of(lesson.topic)
  live later = @curriculum.built_on(lesson.topic)

  <article class="poster">
    <p class="billing"><Icon name={icons.star}/>"Top of the bill"<Icon name={icons.star}/></p>
    <h2>{words.topic_name(store.book, lesson.topic)}</h2>
    <SubjectOf topic={lesson.topic}/>
    <p class="starring">"Starring {words.children(lesson.children.size)}"</p>
    <ul class="cast">
      for child in lesson.children {
        <li><ChildTag id={child} detail={words.history(store.book, child, lesson.topic)}/></li>
      }
    </ul>
    <p class="why">
      if @bases.is_empty() {
        "It builds on nothing else."
      } else {
        "Everyone here has grasped {words.topic_names(store.book, @bases)}."
      }
      if not @later.is_empty() { " It leads on to {words.topic_names(store.book, @later)}." }
    </p>
    <button on.click={lesson_form.start(lesson.topic, lesson.children)}>"Log this lesson"</button>
  </article>
}

view Lessons(title: Str, lessons: [Suggestion], ...section) {
  if lessons.is_empty() { return }
  <section ...>
    <h2 class="eyebrow">{title}</h2>
    <ul class="tickets">
      for lesson in lessons key lesson.topic {
        <li class="ticket">
          <span class="stub" aria-label={words.children(lesson.children.size)}>
            {lesson.children.size}
          </span>
          <div>
            <h3>{words.topic_name(store.book, lesson.topic)}</h3>
            <p class="muted">{words.child_names(store.book, lesson.children)}</p>
          </div>
          <button
            class="small"
            aria-label="Log {words.topic_name(store.book, lesson.topic)}"
            on.click={lesson_form.start(lesson.topic, lesson.children)}
          >
            "Log"
          </button>
        </li>
      }
    </ul>
  </section>
}

view NothingToTeach(day: Date, away: [ChildId]) {
  live remaining = store.book.children.values().filter(child => not child.had_left_before(day))

  <div class="empty">
    <Icon name={icons.tent}/>
    if @remaining.is_empty() {
      <p>
        "The ring is empty. Add each child, with the list and the hours that their school has set."
      </p>
      <button class="primary" on.click={child_form.add()}>"Add a child"</button>
    } else if @remaining.all(child => child.list.is_empty()) {
      <p>
        "Nobody has a list yet. Add a topic and tick whose list it's on, or fill in a child's list."
      </p>
      <div class="row">
        <button class="primary" on.click={topic_form.add()}>"Add a topic"</button>
        <a class="button" href="/children">"See the children"</a>
      </div>
    } else if not @remaining.any(child => child.had_joined_by(day)) {
      <p>"None of the children has joined yet."</p>
    } else if store.book.children.all((id, _) => away.has(id)) {
      <p>"Everyone is rehearsing, so there's nobody to teach."</p>
    } else {
      <p>"Everyone who is free has grasped all that's on their list."</p>
    }
  </div>
}
