// The unfinished questions as a pile of cards, with the one that's up for a vote on top.
import ../rules/bylaws { Bylaws }
import ../rules/floor { Floor }
import ../rules/meeting { Meeting }
import ../rules/phrases
import ../rules/procedure { awaits_second }
import ../rules/question { Question }
import ./redline { Redline }

pub view Stack(meeting: Meeting, bylaws: Bylaws) {
  floor = meeting.floor

  if floor.top() is none { <OpenFloor/> }
  <ol class="pile" aria-label="Pending questions">
    for at in floor.stack().reversed() key at {
      <li class="paper kind-{floor.questions[at].kind().name}" class.top={floor.top() == at}>
        if floor.top() == at {
          <TopCard floor={floor} at={at} bylaws={bylaws}/>
        } else {
          <LowerCard floor={floor} at={at}/>
        }
      </li>
    }
  </ol>
}

view TopCard(floor: Floor, at: Size, bylaws: Bylaws) {
  question = floor.questions.get(at) else return

  <header>
    <h2 class="eyebrow">"The question is on {phrases.name(floor, at)}"</h2>
    <Stage question={question} bylaws={bylaws}/>
  </header>
  <p class="wording question" class.long={question.wording.size > 200}>
    {phrases.statement(question)}
  </p>
  if question.moved.passage is some(passage) {
    <figure>
      <figcaption class="eyebrow">
        "How it would change {phrases.name(floor, question.parent)}"
      </figcaption>
      <p class="wording"><Redline passage={passage} words={question.wording}/></p>
    </figure>
  }
  <footer class="muted">
    <span>{phrases.credit(question)}</span>
    <span>"Needs {bylaws.rule(question.kind()).threshold.in_a_sentence}"</span>
  </footer>
}

view Stage(question: Question, bylaws: Bylaws) {
  if awaits_second(bylaws, question) {
    <span class="badge warning">"Awaiting a second"</span>
  } else if question.is_debate_closed {
    <span class="badge">"Debate closed"</span>
  } else {
    <span class="badge success">"Up for a vote"</span>
  }
}

view LowerCard(floor: Floor, at: Size) {
  question = floor.questions.get(at) else return

  <h3 class="eyebrow">"Then {phrases.name(floor, at)}"</h3>
  <p class="wording question">{phrases.statement(question)}</p>
}

view OpenFloor() {
  <div class="open-floor">
    <h2>"The floor is open"</h2>
    <p class="muted">"No question is before the meeting."</p>
  </div>
}
