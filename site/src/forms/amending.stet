// The form for an amendment. The secretary taps the words to change, and types only the new ones.
import ../drafts { Filling }
import ../pad
import ../rules/drafting { Change, draft }
import ../rules/meeting { Meeting }
import ../rules/pieces { pieces_in }
import ../rules/preview { mark_up }
import ../rules/question { Kind, Proposal }
import ../rules/taps { Placement, Selection, after_tap }
import ../views/redline { Redline }
import ./parts { PadForm, NamePicker, WordsField, name_for, words_for }

pub view AmendForm(meeting: Meeting) {
  live filling = drafts.get(:amended)
  live selection = @filling.selection
  live placement = @filling.placement
  live wording: Text = meeting.floor.current()?.wording else ""
  live kind: Kind = meeting.floor.current()?.kind() else :main
  live change = draft(@wording, @selection, @placement, words_for(:amended), kind: @kind)

  fn tap(index: Size) {
    drafts.set(:amended, Filling { ..@filling, selection: after_tap(@selection, index) })
  }

  fn submit() {
    if objection(@change) is not none { return }
    proposal = Proposal { kind: :amendment, words: @change.words, passage: @change.passage }
    pad.record(:moved(proposal, name_for(:amended)))
  }

  <PadForm title="Amendment" on.submit={submit()}>
    <WordPicker
      text={@wording}
      selection={@selection}
      is_striking={@placement == :instead}
      on.tap={tap(value)}
    />
    <div class="segmented" role="group" aria-label="Where the new words go">
      for choice in Placement.all {
        <button
          type="button"
          disabled={@selection is none}
          aria-pressed={@selection is not none and choice == @placement}
          on.mousedown={event.prevent_default()}
          on.click={drafts.set(:amended, Filling { ..@filling, placement: choice })}
        >
          {choice.label}
        </button>
      }
    </div>
    <WordsField
      pressed={:amended}
      label="New words"
      example={hint(@selection, @placement)}
      on.enter={submit()}
    />
    if objection(@change) is some(reason) {
      <p class="preview muted">{reason}</p>
    } else {
      <p class="preview wording"><Redline marked={mark_up(@change.passage, @change.words)}/></p>
    }
    <NamePicker pressed={:amended} label="Moved by" meeting={meeting}/>
    <button class="primary" disabled={objection(@change) is not none}>
      "Record the amendment"
    </button>
  </PadForm>
}

// A press on a word leaves the focus in the field, so that she can tap and go on typing.
view WordPicker(text: Str, selection: Selection?, is_striking: Bool, on.tap: Size) {
  <div class="words wording" class.striking={is_striking} role="group" aria-label="Words to change">
    for index, piece in pieces_in(text) key index {
      <button
        type="button"
        class="plain"
        aria-pressed={selection?.has(index) else false}
        on.mousedown={event.prevent_default()}
        on.click={on.tap(index)}
      >
        {text[piece.from..piece.to]}
      </button>
    }
  </div>
}

fn hint(selection: Selection?, placement: Placement) -> Str {
  if selection is none { return "To add at the end" }
  if placement == :instead { "Leave blank to just strike" } else { "To insert" }
}

// Why a change can't be moved yet.
fn objection(change: Change) -> Str? {
  if change.words.is_empty() and change.passage.struck.is_empty() {
    return "Tap a word, or the first and last of several. Then type only what’s new."
  }

  if change.outcome() == change.passage.whole() { return "That would change nothing." }
  if change.outcome() is "" | "." { "That would leave no words to vote on." } else { none }
}
