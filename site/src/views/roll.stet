// Who is present. Names are typed once, and after that they're a tap away.
import widgets/combobox { MultiSelect, Option }
import widgets/toasts
import ../rules/names { Member, complaint_about_entry, distinct, is_suffix }
import ../rules/wording { tidy }
import ./chip_edits { chip_edits }

// A `recorded` name can be removed but not edited, since that would read as coming and going.
pub view Roll(
  present: List<Text>,
  regulars: List<Text>,
  recorded: List<Text> = [],
  id: HtmlName = "present",
  on.change: List<Text>,
) {
  live absent = regulars.filter(name => not present.has(name))
  live chosen = present.map(name => option_for(name))
  live edits = chip_edits(@chosen, ".roll .chip")

  fn choose(options: [Option]) {
    if @edits.edited_by(options) is some(option) and Member(option.label).is_among(recorded) {
      return complain("Spelling is corrected under Minutes, after the meeting.")
    }

    admitted =
      options.filter(option => @chosen.has(option) or admit_or_complain(tidy(option.label)))
    on.change(distinct(admitted.map(option => tidy(option.label))))
  }

  <div class="roll">
    <label for={id}>"Present"</label>
    <MultiSelect
      id={id}
      placeholder="Names, with commas"
      allows_custom={true}
      options={[]}
      chosen={@chosen}
      on.search={@edits.hear_typing(value)}
      on.change={choose(value)}
    />
    if not @absent.is_empty() {
      <div class="names">
        for name in @absent {
          <button type="button" class="small" on.click={on.change(distinct(present + [name]))}>
            "+ {name}"
          </button>
        }
        <button type="button" class="small ghost" on.click={on.change(distinct(present + @absent))}>
          "Add all"
        </button>
      </div>
    }
  </div>
}

// A suffix that an earlier version of the page recorded stays. It gets a value of its own, or the
// field would take a newly typed one for a repeat, and drop it without a word.
fn option_for(name: Str) -> Option {
  Option { value: if is_suffix(name) { "recorded {name}" } else { name }, label: name }
}

// Returns whether a new entry can go on the roll.
pub fn admit_or_complain(entry: Str) -> Bool {
  complain(complaint_about_entry(entry) else return true)
  false
}

// It's a toast, since the press that ends an entry may also close its form.
fn complain(complaint: Str) { toasts.show(complaint, kind: :error, duration: 10s) }
