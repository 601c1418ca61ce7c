// The buttons that pick what's wrong in the minutes, and the forms that they open.
import icons { Icon }
import ../desk
import ../pencil { Target }
import ../rules/corrections { Spot }
import ../rules/meeting { Meeting }
import ../rules/names { distinct, without_suffixes }
import ../rules/phrases
import ../views/roll { Roll }
import ./counts { CountFields, tally_of }
import ./dialogs { DialogForm, SpellingForm, TitledDialog }

// A button for each of these targets that the meeting has, and that can be corrected.
pub view Picks(position: Size, meeting: Meeting, targets: List<Target>) {
  offered = targets.filter(target => can_pick(meeting, target))

  if offered.is_empty() { return }

  <div class="picks">
    for index, target in offered key index {
      <button
        class="small"
        aria-label={title(meeting, target)}
        on.click={pencil.pick_target(position, target)}
      >
        <Icon name={icons.pencil}/>{label(meeting, target)}
      </button>
    }
  </div>
}

fn can_pick(meeting: Meeting, target: Target) -> Bool {
  match target {
    :text(spot) => meeting.recorded_text(spot) is not none
    :count(at) => meeting.corrected_count(at) is not none
    :spelling => not meeting.members().is_empty()
    :roll => true
  }
}

fn label(meeting: Meeting, target: Target) -> Text {
  match target {
    :text(:club) => "Club"
    :text(:chair) => "Chair"
    :text(:secretary) => "Secretary"
    :text(:mover(_)) => "Mover"
    :text(:seconder(_)) => "Seconder"
    :text(:wording(_)) => "Wording"
    :text(:raiser(_)) => "Raised by"
    :text(:words(step)) => if meeting.entries[step].event is :noted(_) { "Note" } else { "Point" }
    :count(_) => "Count"
    :spelling | :text(:attendee(_)) => "Spelling of a name"
    :roll => "Roll"
  }
}

fn title(meeting: Meeting, target: Target) -> Text {
  noun = label(meeting, target).lower_ascii()
  match target {
    :text(:mover(at) | :seconder(at) | :wording(at)) | :count(at) => {
      "Correct the {noun} of {phrases.name(meeting.floor, at)}"
    }
    :text(:raiser(_)) => "Correct who raised the point"
    else => "Correct the {noun}"
  }
}

pub view CorrectionDialog() {
  pick = pencil.picked else return

  <TitledDialog
    title={title(pick.meeting, pick.target)}
    title_id="correcting"
    on.close={pencil.close_form()}
  >
    match pick.target {
      :text(spot) => <TextForm meeting={pick.meeting} spot={spot}/>
      :count(at) => <CountForm meeting={pick.meeting} at={at}/>
      :spelling => <SpellingForm
        members={pick.meeting.members()}
        hint="This doesn’t change the name inside a wording, a note or a point."
        complaint={pencil.complaint}
        on.save={pencil.save(:spelling(value.name, value.typed))}
        on.cancel={pencil.close_form()}
      />
      :roll => <RollForm roll={pick.meeting.corrected_roll()}/>
    }
  </TitledDialog>
}

view CorrectionForm(on.submit, children: view()) {
  <DialogForm complaint={pencil.complaint} on.submit={on.submit()} on.cancel={pencil.close_form()}>
    children()
  </DialogForm>
}

view TextForm(meeting: Meeting, spot: Spot) {
  var typed = meeting.corrected_text(spot) else panic("that spot isn't offered")

  fn submit() { pencil.save(:text(spot, @typed)) }

  <CorrectionForm on.submit={submit()}>
    <label>
      {label(meeting, :text(spot))}
      if spot is :wording(_) | :words(_) {
        <textarea
          class="wording"
          autofocus
          value={edit @typed}
          on.keydown.enter.prevent={submit()}
        ></textarea>
      } else {
        <input autofocus value={edit @typed}/>
      }
    </label>
  </CorrectionForm>
}

view CountForm(meeting: Meeting, at: Size) {
  live shown = meeting.corrected_count(at) else panic("that count isn't offered")
  var typed: List<Text> = ["{@shown.ayes}", "{@shown.noes}", "{@shown.abstentions}"]

  fn submit() {
    if read_counts(@typed) is some(counts) and tally_of(counts) is some(tally) {
      pencil.save(:count(at, tally))
    } else {
      pencil.refuse("Type each count as a whole number.")
    }
  }

  <CorrectionForm on.submit={submit()}>
    <CountFields>
      view input(count) {
        <input
          autofocus={count == :ayes}
          inputmode="numeric"
          placeholder={count.placeholder}
          value={edit @typed[Int(count)]}
        />
      }
    </CountFields>
  </CorrectionForm>
}

// This is none unless each is blank or a whole number.
fn read_counts(typed: [Text]) -> List<u32?>? {
  var counts = List<u32?>()
  for text in typed {
    counts.push(if text.is_blank() { none } else { some(try u32.of(try text.trim().to_int())) })
  }

  counts
}

view RollForm(roll: List<Text>) {
  var present = roll
  live regulars = without_suffixes(distinct(roll + desk.book.regulars()))

  fn submit() {
    added = @present.filter(name => not roll.has(name))
    pencil.save(:roll(added, roll.filter(name => not @present.has(name))))
  }

  <CorrectionForm on.submit={submit()}>
    <Roll id="corrected-roll" present={@present} regulars={@regulars} on.change={@present = value}/>
  </CorrectionForm>
}
