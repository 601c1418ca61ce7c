// The keypad. Its keys never move, and light up when the club's rules allow them.
import icons { Icon }
import ../desk
import ../forms/amending { AmendForm }
import ../forms/attendance { AttendanceForm }
import ../forms/interrupting { AdjournForm, NoteForm, PointForm, RecessForm, RulingForm }
import ../forms/motion { MotionForm, SecondForm, WithdrawForm }
import ../forms/voting { VoteForm }
import ../keys { PadKey, keys_during }
import ../pad
import ../rules/bylaws { Bylaws }
import ../rules/meeting { Meeting }
import ../rules/procedure { awaits_second, has_quorum }

pub view Keypad(meeting: Meeting) {
  <section class="keypad" aria-label="Keypad" tabindex="-1">
    if pad.open_form is some(key) {
      <FormFor key={key} pressed={key} meeting={meeting}/>
    } else {
      <p class="display" class.complaint={pad.complaint is not none} role="status">
        {pad.complaint else prompt(meeting, desk.book.bylaws)}
      </p>
      <div class="keys">
        for key in keys_during(meeting.phase) { <KeyButton pad_key={key}/> }
        <button
          class="plain key undo"
          aria-disabled={meeting.entries.is_empty()}
          on.click={desk.undo()}
        >
          <Icon name={icons.undo_2}/>"Undo"
        </button>
      </div>
    }
  </section>
}

// A key that's out of order can still be pressed, to learn why.
view KeyButton(pad_key: PadKey) {
  <button
    id="key-{pad_key.name}"
    class="plain key"
    aria-keyshortcuts={pad_key.letter}
    aria-disabled={desk.book.refusal(pad_key.step) is not none}
    on.click={pad.press(pad_key)}
  >
    <Icon name={pad_key.icon}/>
    {pad_key.label}
  </button>
}

view FormFor(pressed: PadKey, meeting: Meeting) {
  match pressed.step {
    :propose(:amendment) => <AmendForm meeting={meeting}/>
    :propose(kind) => <MotionForm pressed={pressed} kind={kind} meeting={meeting}/>
    :second => <SecondForm meeting={meeting}/>
    :vote => <VoteForm meeting={meeting} bylaws={desk.book.bylaws}/>
    :withdraw => <WithdrawForm floor={meeting.floor}/>
    :raise_point => <PointForm meeting={meeting}/>
    :give_ruling => <RulingForm floor={meeting.floor}/>
    :declare_recess => <RecessForm meeting={meeting}/>
    :note => <NoteForm/>
    :take_attendance => <AttendanceForm meeting={meeting}/>
    :declare_adjourned => <AdjournForm meeting={meeting}/>
    :lapse | :resume | :take_up | :approve => {}
  }
}

// What the chair would say now.
fn prompt(meeting: Meeting, bylaws: Bylaws) -> Text {
  if meeting.phase is :point_of_order(_) { return "“The chair will rule.”" }
  if meeting.phase is :in_recess { return "“The meeting stands in recess.”" }
  if not has_quorum(bylaws, meeting) {
    return "“We have no quorum: {meeting.present.size} present, and {bylaws.quorum} needed.”"
  }

  question = meeting.floor.current() else return "“Is there any business?”"
  if awaits_second(bylaws, question) { return "“Is there a second?”" }
  if question.is_debate_closed {
    "“Debate is closed. All in favor?”"
  } else {
    "“Are you ready for the question?”"
  }
}
