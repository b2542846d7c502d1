// A field for choosing several topics.
import text_search
import widgets/combobox { MultiSelect, Option }
import ../forms/picks { Picks }
import ../rules/ids { TopicId }
import ../store
import ../words
import ./tags { SubjectOf }

pub view TopicPicker(label: Str, hint: Str, edit picks: Picks, except: TopicId? = none) {
  live offered = store.book.curriculum.in_teaching_order().filter(id => {
    id != except and text_search.contains(words.topic_name(store.book, id), @picks.typed)
  })

  <div class="picker">
    <span aria-hidden="true">{label}</span>
    <MultiSelect
      aria-label={label}
      no_options="No topic has that name."
      chosen={options_for(@picks.chosen)}
      options={options_for(@offered)}
      on.search={@picks.typed = value}
      on.change={@picks.chosen = value.filter_map(id_of)}
    >
      view row(option) {
        <span>{option.label}</span>
        if id_of(option) is some(id) { <SubjectOf topic={id}/> }
      }
    </MultiSelect>
    <small class="muted">{hint}</small>
  </div>
}

fn options_for(ids: [TopicId]) -> List<Option> {
  ids.map(id => Option { value: "{Int(id)}", label: words.topic_name(store.book, id) })
}

fn id_of(option: Option) -> TopicId? { TopicId(try option.value.to_int()) }
