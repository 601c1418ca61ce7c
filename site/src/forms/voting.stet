// The form for a vote, which is either declared by the chair or counted.
import icons { Icon }
import ../pad
import ../rules/bylaws { Bylaws }
import ../rules/meeting { Meeting }
import ../rules/phrases
import ../rules/vote { Tally, Threshold }
import ./counts { CountFields, tally_of }
import ./parts { PadForm }

pub view VoteForm(meeting: Meeting, bylaws: Bylaws) {
  var counts: List<u32?> = [none, none, none]
  live tally = tally_of(@counts)

  top = meeting.floor.top() else return
  threshold = bylaws.rule(meeting.floor.questions[top].kind()).threshold

  <PadForm
    title="Vote on {phrases.name(meeting.floor, top)}"
    on.submit={if @tally is some(tally) { pad.record(:voted(:counted(tally, threshold))) }}
  >
    <VoiceButtons is_counting={@counts.any(count => count is not none)}/>
    <p class="eyebrow">"Or count the votes"</p>
    <CountFields class="tally">
      view input(count) {
        <input
          inputmode="numeric"
          placeholder={count.placeholder}
          value={edit @counts[Int(count)]}
        />
      }
    </CountFields>
    if @tally is some(tally) {
      <Verdict tally={tally} threshold={threshold} present={meeting.present.size}/>
    }
    <button class="primary" disabled={@tally is none}>"Record the count"</button>
  </PadForm>
}

// These are off once a count has been started, since they could contradict it.
view VoiceButtons(is_counting: Bool) {
  <div class="voice">
    <button
      type="button"
      class="aye"
      autofocus
      disabled={is_counting}
      on.click={pad.record(:voted(:voice(true)))}
    >
      <Icon name={icons.check}/>"Carried"
    </button>
    <button
      type="button"
      class="no"
      disabled={is_counting}
      on.click={pad.record(:voted(:voice(false)))}
    >
      <Icon name={icons.x}/>"Defeated"
    </button>
    <button
      type="button"
      class="consent"
      disabled={is_counting}
      on.click={pad.record(:voted(:consent))}
    >
      "Carried without objection"
    </button>
  </div>
}

view Verdict(tally: Tally, threshold: Threshold, present: Int) {
  voters = Int(tally.ayes) + tally.noes + tally.abstentions

  <p class="verdict" role="status">
    <strong>
      if tally.meets(threshold) { "It carries. " } else { "It’s defeated. " }
    </strong>
    "For {threshold.in_a_sentence}, it needs {tally.ayes_needed(threshold)} in favor."
  </p>

  // This only warns, since a club may allow proxies.
  if 0 < present < voters {
    <p class="alert warning">"That’s {voters} people, with {present} recorded as present."</p>
  }
}
