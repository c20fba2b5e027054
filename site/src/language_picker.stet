import text_search
import widgets/combobox { MultiSelect, Option }
import ../../share/languages { Language }

pub view LanguagePicker(label: Str, chosen: [Language], on.change: List<Language>) {
  var search = ""
  live matches = Language.all.filter(language => text_search.contains(language.label, @search))

  <div class="stack tight">
    <label for="languages">{label}</label>
    <MultiSelect
      id="languages"
      placeholder="Add a language"
      chosen={chosen.map(as_option)}
      options={@matches.map(as_option)}
      on.search={@search = value}
      on.change={on.change(value.filter_map(option => Language.from_name(option.value)))}
    />
  </div>
}

fn as_option(language: Language) -> Option {
  Option { value: language.name, label: language.label }
}
