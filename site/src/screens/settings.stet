// The terms, backups, and starting over.
import browser
import icons { Icon }
import json
import locale
import time { Date }
import uploads { FileButton }
import widgets/dialog
import ../calendar
import ../forms/term_form
import ../frame { Frame }
import ../random_ids
import ../rules/backup
import ../rules/daybook { Daybook }
import ../rules/ids { TermId }
import ../sample
import ../store
import ../words

view Settings() at "/settings" in Frame {
  var problem = ""

  action restore(file: File) {
    skip if running

    text = await Files.read_text(file) else ""
    found = backup.read(text) else {
      @problem = "That file isn't a daybook's backup, so nothing has changed."
      return
    }

    @problem = ""
    await replace_with(found, "this backup")
  }

  <title>"Term and backups · Circus School Daybook"</title>
  <h1>"Term and backups"</h1>
  <div class="settings">
    <Terms/>
    <section class="panel">
      <h2>"Backups"</h2>
      <p>
        "The daybook is kept in this browser and nowhere else. Download a backup before each move, or to carry it to another device."
      </p>
      if describe_faults(store.book, calendar.today) is some(faults) {
        <p class="alert warning">"This daybook has {faults}. Correct that when you can."</p>
      }
      if not @problem.is_empty() { <p class="alert danger" role="alert">{@problem}</p> }
      <div class="row">
        <button class="primary" on.click={download_backup()}>
          <Icon name={icons.download}/>"Download a backup"
        </button>
        <FileButton accept=".json" multiple={false} on.files={for file in value { restore(file) }}>
          <Icon name={icons.upload}/>"Restore one"
        </FileButton>
      </div>
      if store.unreadable_text is some(text) {
        <p>"An earlier daybook that couldn't be read has been set aside."</p>
        <div class="row">
          <button on.click={Files.download(File([text], "unreadable-daybook.json"))}>
            "Download the unreadable one"
          </button>
        </div>
      }
    </section>
    <section class="panel">
      <h2>"Start over"</h2>
      <p>"Either of these takes the place of the daybook that's here now."</p>
      <div class="row">
        <button on.click={term_form.start_over()}>"Start a new daybook"</button>
        <button on.click={await load_sample()}>"Load the sample"</button>
      </div>
    </section>
  </div>
}

view Terms() {
  live term = store.book.term

  <section class="panel">
    <h2>{@term.name}</h2>
    <p>"From {words.dates_of(@term)}. The hours and the reports go by these dates."</p>
    <div class="row">
      <button on.click={term_form.change(store.book.term_id)}>
        <Icon name={icons.calendar}/>"Change the term"
      </button>
      <button on.click={term_form.start_next()}>
        <Icon name={icons.calendar_plus}/>"Start the next term"
      </button>
    </div>
  </section>
  if not store.book.earlier.is_empty() {
    <section class="panel">
      <h2>"Earlier terms"</h2>
      <ul class="list">
        for (id, past) in store.book.terms_from_newest()[1..] key id {
          <li>
            <div>{past.name}<small>{words.dates_of(past)}</small></div>
            <button
              class="small"
              aria-label="Change {words.term_name(store.book, id)}"
              on.click={term_form.change(id)}
            >
              "Change"
            </button>
          </li>
        }
      </ul>
    </section>
  }
}

// What the daybook has that needs correcting, as the end of a sentence.
fn describe_faults(book: Daybook, today: Date) -> Text? {
  var examples = List<Text>()
  if backup.shared_child_name(book) is some(name) { examples.push("two children called {name}") }
  if backup.shared_topic_name(book) is some(name) { examples.push("two topics called {name}") }
  if backup.future_day(book, today) is some(day) {
    examples.push(
      "a lesson on {locale.date(day, :long)}, which by this device's date hasn't come yet"
    )
  }

  if examples.is_empty() { none } else { locale.list(examples) }
}

fn download_backup() {
  Files.download(File([json.encode(store.book)], "daybook-{calendar.read_today()}.json"))
}

fn load_sample() {
  await replace_with(sample.daybook(TermId(random_ids.draw()), calendar.read_today()), "the sample")
}

fn replace_with(other: Daybook, name: Str) {
  var detail = "It has {contents(other)}. The daybook that's here now has {contents(store.book)}."
  if describe_faults(other, calendar.read_today()) is some(faults) {
    detail.add(" The backup has {faults}. You can correct that once it's restored.")
  }

  if await dialog.confirm(
    "Replace the daybook with {name}?",
    detail,
    accept: "Replace",
    is_destructive: true,
  ) {
    store.change("The daybook has been replaced.", book => book = copy other)
  }
}

fn contents(book: Daybook) -> Text {
  terms = if book.earlier.is_empty() { "" } else { ", in {book.earlier.size + 1} terms" }
  "{words.children(book.children.size)} and {book.lessons.size.with_noun("lesson", "lessons")}{terms}"
}
