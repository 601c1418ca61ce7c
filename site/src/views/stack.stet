// The unfinished questions as a pile of cards, with the one that's up for a vote on top.
import ../rules/bylaws { Bylaws }
import ../rules/floor { Floor }
import ../rules/meeting { Meeting, Phase }
import ../rules/minutes { outcome, person }
import ../rules/phrases
import ../rules/preview { if_both_carry, if_carried }
import ../rules/procedure { Refusal, refusal }
import ../rules/question { Question }
import ./redline { Redline }

pub view Stack(meeting: Meeting, bylaws: Bylaws) {
  floor = meeting.floor
  is_interrupted = meeting.phase != :in_session

  if floor.top() is none and not is_interrupted {
    <OpenFloor meeting={meeting}/>
    return
  }

  <ol class="pile" aria-label="Pending questions">
    if is_interrupted {
      <li class="paper top interruption"><Interruption phase={meeting.phase}/></li>
    }
    for at in floor.stack().reversed() key at {
      is_on_top = floor.top() == at and not is_interrupted
      <li class="paper kind-{floor.questions[at].kind().name}" class.top={is_on_top}>
        if is_on_top {
          <TopCard meeting={meeting} at={at} bylaws={bylaws}/>
        } else {
          <LowerCard floor={floor} at={at}/>
        }
      </li>
    }
  </ol>
}

view Interruption(phase: Phase) {
  if phase is :point_of_order(point) {
    <h2 class="eyebrow">"{person(point.raised_by)} raises a point of order"</h2>
    <p class="wording question">{point.words}</p>
  } else {
    <h2 class="eyebrow">"Recess"</h2>
    <p class="wording question">"Business will resume where it left off."</p>
  }
}

view TopCard(meeting: Meeting, at: Size, bylaws: Bylaws) {
  floor = meeting.floor
  question = floor.questions.get(at) else return

  <header>
    <h2 class="eyebrow">"The question is on {phrases.name(floor, at)}"</h2>
    <Stage question={question} obstacle={refusal(bylaws, meeting, :vote)}/>
  </header>
  <p class="wording question" class.long={question.wording.size > 200}>
    {phrases.statement(question)}
  </p>
  <Effect floor={floor}/>
  <footer class="muted">
    <span>{phrases.credit(question)}</span>
    <span>"Needs {bylaws.rule(question.kind()).threshold.in_a_sentence}"</span>
  </footer>
}

view Effect(floor: Floor) {
  first = if_carried(floor) else return

  <figure>
    <figcaption class="eyebrow">
      "How it would change {phrases.name(floor, first.amended)}"
    </figcaption>
    <p class="wording"><Redline marked={first.marked}/></p>
  </figure>
  if if_both_carry(floor) is some(both) {
    <figure>
      <figcaption class="eyebrow">
        "And {phrases.name(floor, both.amended)}, if both carry"
      </figcaption>
      <p class="wording"><Redline marked={both.marked}/></p>
    </figure>
  }
}

view Stage(question: Question, obstacle: Refusal?) {
  match obstacle {
    some(:no_quorum) => <span class="badge danger">"No quorum"</span>
    some(:awaits_second) => <span class="badge warning">"Awaiting a second"</span>
    _ if question.is_debate_closed => <span class="badge">"Debate closed"</span>
    else => <span class="badge success">"Up for a vote"</span>
  }
}

view LowerCard(floor: Floor, at: Size) {
  question = floor.questions.get(at) else return

  <h3 class="eyebrow">"Then {phrases.name(floor, at)}"</h3>
  <p class="wording question">{phrases.statement(question)}</p>
}

view OpenFloor(meeting: Meeting) {
  <div class="open-floor">
    <h2>"The floor is open"</h2>
    if meeting.just_settled() is some(at) {
      question = meeting.floor.questions[at]
      result = outcome(question.status)
      <p class="wording muted">
        "{phrases.name(meeting.floor, at)}: {phrases.statement(question)}"
      </p>
      <p class="stamp outcome-{result.name}">{result.label}</p>
    } else {
      <p class="muted">"No question is before the meeting."</p>
    }
  </div>
}
