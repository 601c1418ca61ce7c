// Who is present. Names are typed once, and after that they're a tap away.
import widgets/combobox { MultiSelect, Option }
import widgets/toasts
import ../rules/names { distinct, is_suffix }
import ../rules/wording { tidy }

pub view Roll(
  present: List<Text>,
  regulars: List<Text>,
  id: HtmlName = "present",
  on.change: List<Text>,
) {
  live absent = regulars.filter(name => not present.has(name))
  live chosen = present.map(name => option_for(name))

  fn choose(options: [Option]) {
    admitted = options.filter(option => @chosen.has(option) or admits(tidy(option.label)))
    on.change(distinct(admitted.map(option => tidy(option.label))))
  }

  <div class="roll">
    <label for={id}>"Present"</label>
    <MultiSelect
      id={id}
      placeholder="Names, with commas"
      allows_custom={true}
      options={[]}
      chosen={@chosen}
      on.change={choose(value)}
    />
    if not @absent.is_empty() {
      <div class="names">
        for name in @absent {
          <button type="button" class="small" on.click={on.change(distinct(present + [name]))}>
            "+ {name}"
          </button>
        }
        <button type="button" class="small ghost" on.click={on.change(distinct(present + @absent))}>
          "Add all"
        </button>
      </div>
    }
  </div>
}

// A suffix that an earlier version of the page recorded stays. It gets a value of its own, or the
// field would take a newly typed one for a repeat, and drop it without a word.
fn option_for(name: Str) -> Option {
  Option { value: if is_suffix(name) { "recorded {name}" } else { name }, label: name }
}

// Whether a new entry can go on the roll. If not, a toast says why, since the press that ends an
// entry may also close its form.
pub fn admits(entry: Str) -> Bool {
  if not is_suffix(entry) { return true }
  complaint = "“{entry}” isn’t a name by itself. Type it after the name, with no comma."
  toasts.show(complaint, kind: :error, duration: 10s)
  false
}
