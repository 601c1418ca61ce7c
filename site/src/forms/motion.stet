// The forms for moving, seconding and withdrawing a question.
import ../keys { PadKey }
import ../pad
import ../rules/floor { Floor }
import ../rules/meeting { Meeting }
import ../rules/phrases
import ../rules/question { Kind, Proposal }
import ./parts { PadForm, NamePicker, WordsField, name_for, words_for }

table label_and_example(kind: Kind) -> (Str, Str) {
  :postpone => ("Postpone until", "the next meeting")
  :refer    => ("Refer to", "the finance committee")
  :recess   => ("Recess for", "ten minutes")
  else      => ("Exact words", "That the club…")
}

pub view MotionForm(pressed: PadKey, kind: Kind, meeting: Meeting) {
  live words = words_for(pressed)
  live is_ready = not (kind.has_words and @words.is_empty())

  fn submit() {
    if @is_ready {
      pad.record(:moved(Proposal { kind, words: @words }, name_for(pressed)))
    }
  }

  <PadForm title={kind.title} on.submit={submit()}>
    if kind.has_words {
      (label, example) = label_and_example(kind)
      <WordsField pressed={pressed} label={label} example={example} on.enter={submit()}/>
    }
    <NamePicker pressed={pressed} label="Moved by" meeting={meeting}/>
    <button class="primary" autofocus={not kind.has_words} disabled={not @is_ready}>
      "Record the motion"
    </button>
  </PadForm>
}

// Tapping a name is enough to record a second.
pub view SecondForm(meeting: Meeting) {
  fn submit() { pad.record(:seconded(name_for(:seconded))) }

  <PadForm title="Second" on.submit={submit()}>
    <NamePicker pressed={:seconded} label="Seconded by" meeting={meeting} on.pick={submit()}/>
    <button class="primary" autofocus>"Record the second"</button>
  </PadForm>
}

// This asks first, since a double tap on the key would otherwise withdraw two questions.
pub view WithdrawForm(floor: Floor) {
  top = floor.top() else return

  <PadForm title="Withdrawal" on.submit={pad.record(:dropped(:withdrawn))}>
    <p class="wording">{phrases.statement(floor.questions[top])}</p>
    <button class="primary" autofocus>"Withdraw {phrases.name(floor, top)}"</button>
  </PadForm>
}
