// What a meeting's minutes hold, and in what order.
import ./event { Ruling }
import ./meeting { Entry, Meeting }
import ./phrases { sentence }
import ./question { Question, Status }

pub table Outcome | label: Str {
  carried         | "Carried"
  defeated        | "Defeated"
  withdrawn       | "Withdrawn"
  unseconded      | "Not seconded"
  ruled_out       | "Ruled out of order"
  unfinished      | "Unfinished"
}

pub fn outcome(status: Status) -> Outcome {
  claim (result == :unfinished) == (status is :pending | :waiting(_))
  claim (result == :carried) == (status is :voted(vote) and vote.is_carried())
  claim (result == :defeated) == (status is :voted(vote) and not vote.is_carried())
  claim (result == :withdrawn) == (status is :dropped(:withdrawn))
  claim (result == :unseconded) == (status is :dropped(:unseconded))

  match status {
    :pending | :waiting(_) => :unfinished
    :voted(vote) => if vote.is_carried() { :carried } else { :defeated }
    :dropped(:withdrawn) => :withdrawn
    :dropped(:unseconded) => :unseconded
    :dropped(:ruled_out) => :ruled_out
  }
}

// A motion is known by its position on the floor. A remark is known by its entry's step, and may be
// part of an item of business.
pub type Item =
  | motion(position: Size, outcome: Outcome)
  | remark(step: Size, text: Text, is_part: Bool)

pub fn Item.is_motion(self, wanted: Int) -> Bool {
  self is :motion(position, _) and position == wanted
}

// Items are sorted by when their business came up, and then by when they happened. So all that
// concerns a motion stays together, even if it was put off in between.
data Placed { turn: Int, step: Int, item: Item }

spec fn is_on_the_floor(meeting: Meeting, item: Item) -> Bool {
  if item is :motion(at, shown) {
    at < meeting.floor.questions.size and shown == outcome(meeting.floor.questions[at].status)
  }
}

pub fn items(meeting: Meeting) -> List<Item> {
  // Every motion appears once, with its outcome or marked unfinished, and none is made up.
  claim every at in 0..meeting.floor.questions.size {
    result.count(item => item.is_motion(at)) == 1
  }

  claim every item in result { is_on_the_floor(meeting, item) }

  var placed = List<Placed>()
  for at, question in meeting.floor.questions {
    invariant every position in 0..meeting.floor.questions.size {
      placed.count(it => it.item.is_motion(position)) == if position < at { 1 } else { 0 }
    }

    invariant every it in placed { is_on_the_floor(meeting, it.item) }

    item = Item.motion(at, outcome(question.status))
    placed.push(Placed { turn: turn_of(meeting, question.root), step: step_of(meeting, at), item })
  }

  for step, entry in meeting.entries {
    invariant every position in 0..meeting.floor.questions.size {
      placed.count(it => it.item.is_motion(position)) == 1
    }

    invariant every it in placed { is_on_the_floor(meeting, it.item) }

    text = remark_for(meeting, meeting.corrected_entry(step)) else continue
    turn = business_of(meeting, entry).map(root => turn_of(meeting, root))
    placed.push(Placed { turn: turn else step, step, item: :remark(step, text, turn is not none) })
  }

  placed.sort_by(it => (it.turn, it.step))
  placed.map(it => it.item)
}

// Old business that was never reached goes last.
fn turn_of(meeting: Meeting, root: Size) -> Int {
  meeting.entries.find_where(entry => entry.brings_up(root)) else meeting.entries.size
}

// A question that was brought forward was moved before any entry.
fn step_of(meeting: Meeting, position: Size) -> Int {
  meeting.entries.find_where(entry => entry.moves(position)) else -1
}

pub fn is_brought_forward(meeting: Meeting, position: Size) -> Bool {
  step_of(meeting, position) < 0
}

fn business_of(meeting: Meeting, entry: Entry) -> Size? {
  match entry.event {
    :taken_up(root) => root
    :point_raised(_) | :ruled(_) | :noted(_) => meeting.floor.questions[try entry.top].root
    else => none
  }
}

// The sentence for an event that a motion's own item doesn't tell.
pub fn remark_for(meeting: Meeting, entry: Entry) -> Text? {
  match entry.event {
    :taken_up(root) => "{phrases.name(meeting.floor, root)} was taken up."
    :point_raised(point) =>
      sentence("{person(point.raised_by)} raised a point of order: {point.words}")
    :ruled(ruling) => ruling_text(meeting, entry, ruling)
    :voted(vote)
        if vote.is_carried() and meeting.floor.questions[try entry.top].kind() == :recess => {
      "The meeting went into recess."
    }
    :recessed => "The chair declared a recess."
    :resumed => "The meeting resumed."
    :noted(words) => words
    :attendance(arrived, left) => {
      (arrived.map(name => "{name} arrived.") + left.map(name => "{name} left.")).join(" ")
    }
    :approved(approval) => {
      date = approval.held_on().long_date()
      "The minutes of {date} were approved {phrases.approval_text(approval.is_corrected)}."
    }
    :moved(_, _) | :seconded(_) | :voted(_) | :dropped(_) | :adjourned => none
  }
}

fn ruling_text(meeting: Meeting, entry: Entry, ruling: Ruling) -> Text? {
  match ruling {
    :well_taken => "The chair ruled the point well taken."
    :not_well_taken => "The chair ruled the point not well taken."
    :out_of_order => "The chair ruled {phrases.name(meeting.floor, try entry.top)} out of order."
  }
}

pub fn person(name: Str) -> Str {
  if name.is_empty() { "A member" } else { name }
}
