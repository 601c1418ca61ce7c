// What the keypad's forms have in common.
import icons { Icon }
import text_search
import widgets/combobox
import ../drafts { Filling }
import ../keys { PadKey }
import ../pad
import ../rules/meeting { Meeting }
import ../rules/names { without_suffixes }
import ../rules/wording { tidy }

// A form takes the place of the keys, so it never hides the question.
pub view PadForm(title: Str, on.submit, children: view()) {
  // Until she moves the focus from where the form put it, a space is just stray typing.
  var has_moved = false

  fn ignore_stray_space(event: KeyEvent) {
    if event.key == " " and not event.in_text_field and not @has_moved { event.prevent_default() }
  }

  <form
    class="pad-form"
    aria-label={title}
    on.submit={on.submit()}
    on.keydown.escape={pad.close_form()}
    on.keydown={ignore_stray_space(event)}
    on.focusout={if not is_on_a_button() { @has_moved = true }}
  >
    <header>
      <h2>{title}</h2>
      <button
        type="button"
        class="ghost icon"
        aria-label="Back to the keys"
        on.click={pad.close_form()}
      >
        <Icon name={icons.x}/>
      </button>
    </header>
    children()
  </form>
}

// A button is told that it has lost the focus when she goes to another window, but it still has it.
fn is_on_a_button() -> Bool {
  Window.find(".pad-form button", "").any(((_, has_focus)) => has_focus)
}

pub fn words_for(pressed: PadKey) -> Text { tidy(drafts.get(pressed).words) }
pub fn name_for(pressed: PadKey) -> Text { tidy(drafts.get(pressed).name) }

pub view WordsField(pressed: PadKey, label: Str, example: Str, on.enter) {
  <label>
    {label}
    <textarea
      class="wording"
      autofocus
      placeholder={example}
      value={drafts.get(pressed).words}
      on.input={drafts.set(pressed, Filling { ..drafts.get(pressed), words: value })}
      on.keydown.enter.prevent={on.enter()}
    ></textarea>
  </label>
}

// In a large meeting, the other names are found by typing.
const max_name_buttons = 15

pub view NamePicker(pressed: PadKey, label: Str, meeting: Meeting, on.pick) {
  live name = drafts.get(pressed).name
  live names = known_names(meeting)
  live matches = @names.filter(
    known => not @name.is_blank() and known != @name and text_search.contains(known, @name)
  )

  fn set_name(typed: Str) {
    drafts.set(pressed, Filling { ..drafts.get(pressed), name: typed })
  }

  fn pick(picked: Str) {
    set_name(picked)
    on.pick()
  }

  <div class="picker">
    <label for="member-name">{label}</label>
    if not @names.is_empty() {
      <div class="names">
        for known in @names[..min(@names.size, max_name_buttons)] key known {
          <button type="button" aria-pressed={known == @name} on.click={pick(known)}>
            {known}
          </button>
        }
      </div>
    }
    <combobox.Combobox
      id="member-name"
      placeholder="Type a name, or leave it blank"
      text={@name}
      options={@matches}
      no_options=""
      on.input={set_name(value)}
      on.pick={pick(value)}
    >
      view row(known) { {known} }
    </combobox.Combobox>
  </div>
}

// Those who are present or, if no attendance was taken, those who have been named so far.
fn known_names(meeting: Meeting) -> List<Text> {
  var names = Set.of(meeting.present)
  if names.is_empty() {
    named = meeting.floor.questions.flat_map(it => [it.mover, it.seconder else ""])
    names = Set.of(without_suffixes(named))
  }

  names.keys().filter(name => not name.is_empty())
}
