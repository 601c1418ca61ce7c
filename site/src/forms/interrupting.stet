// The forms for what interrupts business: points of order, notes, recesses and adjournment.
import ../desk
import ../keys { PadKey }
import ../pad
import ../rules/business { carried_over }
import ../rules/event { Event, Point }
import ../rules/floor { Floor }
import ../rules/meeting { Meeting }
import ../rules/phrases
import ../rules/question { Kind }
import ./motion { MotionForm }
import ./parts { PadForm, NamePicker, WordsField, name_for, words_for }

pub view PointForm(meeting: Meeting) {
  live words = words_for(:point)

  fn submit() {
    if @words.is_empty() { return }
    pad.record(:point_raised(Point { raised_by: name_for(:point), words: @words }))
  }

  <PadForm title="Point of order" on.submit={submit()}>
    <WordsField
      pressed={:point}
      label="The point"
      example="No notice was given."
      on.enter={submit()}
    />
    <NamePicker pressed={:point} label="Raised by" meeting={meeting}/>
    <button class="primary" disabled={@words.is_empty()}>"Record the point"</button>
  </PadForm>
}

pub view RulingForm(floor: Floor) {
  <PadForm title="The chair’s ruling">
    <button type="button" autofocus on.click={pad.record(:ruled(:well_taken))}>"Well taken"</button>
    <button type="button" on.click={pad.record(:ruled(:not_well_taken))}>"Not well taken"</button>
    if floor.top() is some(top) {
      <button type="button" on.click={pad.record(:ruled(:out_of_order))}>
        "{phrases.name(floor, top)} is out of order"
      </button>
    }
  </PadForm>
}

pub view NoteForm() {
  live words = words_for(:note)

  fn submit() {
    if not @words.is_empty() { pad.record(:noted(@words)) }
  }

  <PadForm title="Note" on.submit={submit()}>
    <WordsField
      pressed={:note}
      label="For the minutes"
      example="The treasurer reported…"
      on.enter={submit()}
    />
    <button class="primary" disabled={@words.is_empty()}>"Record the note"</button>
  </PadForm>
}

pub view RecessForm(meeting: Meeting) {
  <DeclareOrMove pressed={:recess} declared={:recessed} kind={:recess} meeting={meeting}>
    <button class="primary" autofocus>"The chair declares a recess"</button>
  </DeclareOrMove>
}

pub view AdjournForm(meeting: Meeting) {
  count = carried_over(meeting.floor).size

  <DeclareOrMove pressed={:adjourn} declared={:adjourned} kind={:adjourn} meeting={meeting}>
    <p>
      "{if count == 0 { "No business" } else { count.with_noun("motion", "motions") }} will be carried over."
    </p>
    <button class="primary" autofocus>"Adjourn, and write the minutes"</button>
  </DeclareOrMove>
}

// The chair can simply declare a recess or an adjournment, or a member can move it.
view DeclareOrMove(
  pressed: PadKey,
  declared: Event,
  kind: Kind,
  meeting: Meeting,
  children: view(),
) {
  var is_moved = false

  if @is_moved {
    <MotionForm pressed={pressed} kind={kind} meeting={meeting}/>
  } else {
    <PadForm title={pressed.label} on.submit={pad.record(declared)}>
      children()
      if desk.book.refusal(:propose(kind)) is none {
        <button type="button" on.click={@is_moved = true}>"A member moves it"</button>
      }
    </PadForm>
  }
}
