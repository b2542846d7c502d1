// A letter to each home school, to print or to download.
import browser
import icons { Icon }
import widgets/tabs
import ../calendar
import ../forms/child_form
import ../frame { Frame }
import ../letter { Part, letter_to }
import ../rules/daybook { Daybook }
import ../rules/ids { TermId }
import ../rules/report
import ../store
import ../words

view Reports(edit term: Int? = none, edit school: Text = "") at "/reports" in Frame {
  live id = if @term is some(number) and store.book.earlier.has(TermId(number)) {
    TermId(number)
  } else {
    store.book.term_id
  }

  live record = store.book.record_of(@id) else panic("the chosen term isn't there")
  live schools = report.schools(@record)
  live shown = if @schools.has(@school) { some(@school) } else { @schools.first() }

  <title>"Term report for {@shown else "each school"}"</title>
  <header class="screen-only">
    <hgroup>
      <h1>"Reports"</h1>
      <p>"A letter for each home school, about its own children."</p>
    </hgroup>
    <select aria-label="Term to report on" value={Int(@id)} on.change={@term = value}>
      for (choice, _) in store.book.terms_from_newest() key choice {
        <option value="{Int(choice)}">{words.term_name(store.book, choice)}</option>
      }
    </select>
  </header>
  if @shown is some(name) {
    if @id != store.book.term_id {
      <p class="muted screen-only">
        "This is an earlier term. “Write a remark” also corrects a child's school, age, target and list for it."
      </p>
    }
    <tabs.Tabs
      id="schools"
      class="screen-only"
      aria-label="Schools"
      items={@schools}
      selected={name}
      on.select={@school = value}
    >
      view label(tab) { {tab} }
    </tabs.Tabs>
    <tabs.Panel id="schools">
      <Desk record={@record} school={name}/>
    </tabs.Panel>
  } else {
    <div class="empty">
      <Icon name={icons.mail}/>
      if @id == store.book.term_id and store.book.children.is_empty() {
        <p>"Once you've added a child, their school's report will be here."</p>
      } else {
        <p>"No child was with the troupe in this term, so it has no letters."</p>
      }
    </div>
  }
}

view Desk(record: Daybook, school: Str) {
  live letter = letter_to(record, school, calendar.today)

  fn print() {
    // It's the screen's letter that's printed, and just after the device wakes that's yesterday's.
    calendar.refresh()
    Window.print()
  }

  fn download() {
    latest = letter_to(record, school, calendar.read_today())
    Files.download(File([latest.plain_text()], "{latest.title}.txt"))
  }

  <div class="desk">
    <div class="actions screen-only">
      <button class="primary" on.click={print()}>
        <Icon name={icons.printer}/>"Print or save as PDF"
      </button>
      <button on.click={download()}>
        <Icon name={icons.download}/>"Download as text"
      </button>
    </div>
    <article class="letter light">
      <div class="letterhead">
        <img src="/tent.svg" alt=""/>
        <h2>{@letter.title}</h2>
        <p>{@letter.dates}</p>
      </div>
      <p class="opening">{@letter.opening}</p>
      for part in @letter.parts { <Pupil term={record.term_id} part={part}/> }
      <p class="signature">{@letter.signature}</p>
    </article>
  </div>
}

view Pupil(term: TermId, part: Part) {
  <section>
    <h3>{part.heading}</h3>
    <p class="summary">{part.summary}</p>
    <dl>
      for fact in part.facts { <dt>{fact.label}</dt><dd>{fact.text}</dd> }
    </dl>
    if not part.remark.is_empty() { <p class="remark">{part.remark}</p> }
    <button
      class="link screen-only"
      aria-label="Write a remark on {part.heading}"
      on.click={child_form.change(term, part.child)}
    >
      "Write a remark"
    </button>
  </section>
}
