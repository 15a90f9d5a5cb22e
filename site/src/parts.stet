// Small views that several screens use.
import avatar { Avatar }
import text_search
import widgets/combobox { Option }
import ../../src/people { Person }

pub view Named(name: Str) {
  <span class="person"><Avatar name={name}/><span class="name">{name}</span></span>
}

// One figure in a `<dl class="stats">`.
pub view Stat(label: Str, count: Int, ...div) {<div ...><dt>{label}</dt><dd>"{count}"</dd></div>}

// The choices for a picker of people. Each has an email address, since two may share a name.
pub fn options_for(people: [Person], search: Str) -> List<Option> {
  people
    .filter(person => not person.is_disabled)
    .map(person => Option { value: person.id, label: "{person.name} ({person.email})" })
    .filter(option => text_search.contains(option.label, search))
    .sorted_by(option => text_search.fold(option.label))
}
