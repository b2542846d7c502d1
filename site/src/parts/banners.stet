// What the teacher should know about the daybook as a whole, on whichever screen she is.
import browser
import ../calendar
import ../forms/term_form
import ../store
import ../words
import ./unsaved_work { UnsavedWork }

pub view Banners() {
  if store.has_save_failed {
    <UnsavedWork/>
    <Banner text="This browser couldn't keep your latest changes. Download a backup before you close the page.">
      <a class="button small" href="/settings">"Go to backups"</a>
    </Banner>
  } else if store.is_unreadable {
    <Banner text="Your saved daybook couldn't be read, so this is the sample. Keep a copy of yours before you change anything.">
      <button
        class="small"
        on.click={Files.download(File([store.saved_text()], "unreadable-daybook.json"))}
      >
        "Download what was saved"
      </button>
    </Banner>
  } else if store.book.is_sample {
    <Banner text="This troupe is made up.">
      <button class="small" on.click={term_form.start_over()}>"Start my own daybook"</button>
    </Banner>
  } else if calendar.today > store.book.term.last {
    <Banner text="The term ended on {words.short_date(store.book.term.last)}. Send its reports, and start the next one.">
      <button class="small" on.click={term_form.start_next()}>"Start the next term"</button>
    </Banner>
  }
}

view Banner(text: Str, children: view()) {
  <div class="banner screen-only"><p>{text}</p>children()</div>
}
