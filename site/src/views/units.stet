// A field for several specialties, which can be found by a unit's name too.
import text_search
import widgets/combobox
import ../rules/specialty { Specialty }
import ../wording/vocabulary { Term }

fn option(specialty: Specialty) -> combobox.Option {
  combobox.Option { value: specialty.name, label: specialty.label }
}

pub view UnitPicker(
  id: HtmlName,
  chosen: [Specialty],
  choices: [Specialty],
  with_none: Str,
  no_match: Str = "No specialty has that name.",
  on.change: List<Specialty>,
) {
  var search = ""
  live matches = choices.filter(
    it => text_search.contains(it.label, @search)
      or vocabulary.terms.get(@search.lower_ascii()) == some(Term.unit(it))
  )

  <combobox.MultiSelect
    id={id}
    placeholder={if chosen.is_empty() { with_none } else { "Add…" }}
    chosen={chosen.map(option)}
    options={@matches.map(option)}
    no_options={no_match}
    on.search={@search = value}
    on.change={on.change(value.filter_map(it => Specialty.from_name(it.value)))}
  />
}
