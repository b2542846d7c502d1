// A field for choosing several topics.
import text_search
import widgets/combobox { MultiSelect, Option }
import ../forms/picks { Picks }
import ../rules/daybook { Daybook }
import ../rules/ids { TopicId }
import ../words
import ./tags { SubjectOf }

pub view TopicPicker(
  book: Daybook,
  label: Str,
  hint: Str,
  edit picks: Picks,
  except: TopicId? = none,
) {
  live named = @picks.named(book.curriculum)
  live others = book.curriculum.in_teaching_order().filter(id => {
    id != except and id != @named and text_search.contains(words.topic_name(book, id), @picks.typed)
  })

  // Enter picks the first option, so a whole name comes first, even if it can't be added.
  live first: List<Option> = match @named {
    some(id) if id == except => [idle_option(book, id, "can't build on itself")]
    some(id) if @picks.chosen.has(id) => [idle_option(book, id, "is picked already")]
    some(id) => options_for(book, [id])
    none => []
  }

  <div class="picker">
    <span aria-hidden="true">{label}</span>
    <MultiSelect
      aria-label={label}
      no_options="No topic has that name."
      chosen={options_for(book, @picks.chosen)}
      options={@first + options_for(book, @others)}
      on.search={@picks.typed = value}
      on.change={@picks.chosen = value.filter_map(id_of)}
    >
      view row(option) {
        <span>{option.label}</span>
        if id_of(option) is some(id) { <SubjectOf topic={id}/> }
      }
    </MultiSelect>
    <small class="muted">{hint}</small>
  </div>
}

fn options_for(book: Daybook, ids: [TopicId]) -> List<Option> {
  ids.map(id => Option { value: "{Int(id)}", label: words.topic_name(book, id) })
}

// Picking this only clears the field, since its value isn't an id.
fn idle_option(book: Daybook, id: TopicId, reason: Str) -> Option {
  Option { value: "none", label: "{words.topic_name(book, id)} {reason}" }
}

fn id_of(option: Option) -> TopicId? { TopicId(try option.value.to_int()) }
