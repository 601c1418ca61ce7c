import ./bylaws { MotionRule, Preset }
import ./event { Point }
import ./meeting { Opening }
import ./question { Proposal }
import ./wording { Passage }

const seconded = Event.seconded("Ben")
const standard = Bylaws.standard()

// Every question here has the wording "x", so one amendment fits them all.
fn moved(kind: Kind) -> Event {
  passage = if kind == :amendment {
    some(Passage { before: "x", struck: "", after: "" })
  } else {
    none
  }

  :moved(Proposal { kind, words: if kind.has_words { "x" } else { "" }, passage }, "Ana")
}

fn with_stack(kinds: [Kind], then: [Event] = []) -> Meeting {
  var meeting = Meeting(Opening { club: "Club", at: Moment.epoch(), present: ["Ana", "Ben"] })
  for kind in kinds {
    meeting.record(Moment.epoch(), moved(kind))
    meeting.record(Moment.epoch(), seconded)
  }

  for event in then { meeting.record(Moment.epoch(), event) }
  meeting
}

fn in_order(bylaws: Bylaws, meeting: Meeting) -> Text {
  Kind.all
    .filter(kind => refusal(bylaws, meeting, :propose(kind)) is none)
    .map(kind => kind.name)
    .join(" ")
}

test "a motion interrupts only those that it outranks" {
  expect in_order(standard, with_stack([])) == "main recess adjourn"
  expect in_order(standard, with_stack([:main]))
    == "amendment refer postpone close_debate lay_on_table recess adjourn"
  expect in_order(standard, with_stack([:main, :postpone, :amendment]))
    == "amendment close_debate lay_on_table recess adjourn"
  expect in_order(standard, with_stack([:main, :lay_on_table])) == "recess adjourn"
  expect in_order(standard, with_stack([:recess])) == "amendment adjourn"
  expect in_order(standard, with_stack([:adjourn])) == ""
}

test "amendments go two deep, or one under the simple rules" {
  simple = Bylaws { motions: Preset.simple.motions() }
  expect refusal(standard, with_stack([:main, :amendment]), :propose(:amendment)) is none
  expect refusal(standard, with_stack([:main, :amendment, :amendment]), :propose(:amendment))
    == :too_deep
  expect in_order(simple, with_stack([:main, :amendment])) == "refer postpone recess adjourn"
}

test "a motion waits for its second, unless the club needs none" {
  board = Bylaws { motions: Preset.small_board.motions() }
  meeting = with_stack([], then: [moved(:main)])
  expect in_order(standard, meeting) == ""
  expect refusal(standard, meeting, :vote) == :awaits_second
  expect refusal(board, meeting, :vote) is none
  expect refusal(board, meeting, :lapse) == :needs_no_second
}

test "once debate is closed, the question can be tabled but not changed" {
  meeting = with_stack([:main, :close_debate], then: [:voted(:consent)])
  expect in_order(standard, meeting) == "lay_on_table recess adjourn"
}

test "without a quorum, a meeting can only vote to recess or adjourn" {
  strict = Bylaws { ..standard, quorum: 3 }
  expect in_order(strict, with_stack([:main])) == "recess adjourn"
  expect refusal(strict, with_stack([:main]), :vote) == :no_quorum
  expect refusal(strict, with_stack([:main, :adjourn]), :vote) is none
  expect refusal(strict, with_stack([:main], then: [:attendance(["Cy"], [])]), :vote) is none
}

test "an interruption holds up all business" {
  point = Event.point_raised(Point { raised_by: "", words: "x" })
  meeting = with_stack([:main], then: [each(point, Event.recessed)])
  expect in_order(standard, meeting) == ""
  expect refusal(standard, meeting, :note) is none
}

test "a club can bind a mover once there's a second" {
  binding = Bylaws { ..standard, may_withdraw_after_second: false }
  expect refusal(binding, with_stack([:main]), :withdraw) == :binds_mover
  expect refusal(binding, with_stack([], then: [moved(:main)]), :withdraw) is none
}
