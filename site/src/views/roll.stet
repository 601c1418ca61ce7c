// Who is present. Names are typed once, and after that they're a tap away.
import unicode
import widgets/combobox { MultiSelect, Option }
import ../rules/wording { tidy }

pub view Roll(present: List<Text>, regulars: List<Text>, on.change: List<Text>) {
  live absent = regulars.filter(name => not present.has(name))

  <div class="roll">
    <label for="present">"Present"</label>
    <MultiSelect
      id="present"
      placeholder="Names, with commas"
      allows_custom={true}
      options={[]}
      chosen={present.map(name => Option { value: name, label: name })}
      on.change={on.change(distinct(value.map(option => tidy(option.label))))}
    />
    if not @absent.is_empty() {
      <div class="names">
        for name in @absent {
          <button type="button" class="small" on.click={on.change(distinct(present + [name]))}>
            "+ {name}"
          </button>
        }
        <button type="button" class="small ghost" on.click={on.change(distinct(present + @absent))}>
          "Add all"
        </button>
      </div>
    }
  </div>
}

// "Ana" and "ana" are one member, and mustn't count twice toward a quorum.
fn distinct(names: [Text]) -> List<Text> {
  var by_key = Map<Text, Text>()
  for name in names {
    if not name.is_empty() { _ = by_key.get_or_insert(unicode.name_key(name), name) }
  }

  by_key.values()
}
