import messages
import ./business { carried_over }
import ./event { Event }
import ./meeting { Opening }
import ./question { Kind, Proposal }

with Intl = messages.English {}

const now = Moment.epoch()
const carried = Event.voted(:consent)

fn moved(kind: Kind) -> Event { :moved(Proposal { kind, words: "x" }, "") }

fn held(events: [Event], after: Meeting? = none) -> Meeting {
  brought_forward = after.map(earlier => carried_over(earlier.floor)) else []
  var meeting = Meeting(Opening { club: "", at: now, brought_forward })
  for event in events { meeting.record(now, event) }
  meeting
}

test "all that concerns a motion stays together, though other business came between" {
  meeting = held([
    moved(:main),
    moved(:lay_on_table),
    carried,
    :noted("Tea."),
    moved(:main),
    :dropped(:unseconded),
    :taken_up(0),
    moved(:refer),
    :noted("Debate."),
    :voted(:voice(false)),
  ])

  expect items(meeting) == [
    :motion(0, :unfinished),
    :motion(1, :carried),
    :remark(6, "Motion 1 was taken up.", true),
    :motion(3, :defeated),
    :remark(8, "Debate.", true),
    :remark(3, "Tea.", false),
    :motion(2, :unseconded),
  ]
}

test "old business goes where it was taken up, or last if it never was" {
  earlier = held([moved(:main), moved(:postpone), carried, moved(:main), :adjourned])
  meeting = held([moved(:main), carried, :taken_up(1), :dropped(:withdrawn)], after: earlier)
  expect items(meeting) == [
    :motion(2, :carried),
    :motion(1, :withdrawn),
    :remark(2, "Motion 2 was taken up.", true),
    :motion(0, :unfinished),
  ]
}
