import ./question { Proposal }

const shed = Event.moved(Proposal { kind: :main, words: "Buy a shed." }, "Ana")

fn meeting_after(events: [Event]) -> Meeting {
  var meeting = Meeting(Opening { club: "Club", at: Moment.epoch(), present: ["Ana", "Ben"] })
  for event in events { meeting.record(Moment.epoch(), event) }
  meeting
}

test "a recess interrupts a motion, which is still there afterward" {
  recess = Event.moved(Proposal { kind: :recess, words: "an hour" }, "Ben")
  expect meeting_after([shed, recess, :voted(:voice(false))]).phase == :in_session
  var meeting = meeting_after([shed, recess, :voted(:consent)])
  expect meeting.phase == :in_recess
  meeting.record(Moment.epoch(), :resumed)
  expect meeting.phase == :in_session and meeting.floor.stack() == [0]
}

test "a ruling ends the question only if it's ruled out of order" {
  point = Event.point_raised(Point { raised_by: "Ben", words: "No notice was given." })
  expect meeting_after([shed, point, :ruled(:well_taken)]).floor.stack() == [0]
  ruled_out = meeting_after([shed, point, :ruled(:out_of_order)])
  expect ruled_out.floor.questions[0].status == :dropped(:ruled_out)
}

test "nothing is recorded after a motion to adjourn has carried" {
  adjourn = Event.moved(Proposal { kind: :adjourn }, "Ben")
  expect meeting_after([adjourn, :voted(:consent), shed]) fails OutOfOrder {}
}

test "members come and go" {
  expect meeting_after([:attendance(["Cy"], ["Ana"])]).present == ["Ben", "Cy"]
}

test "an old vote can't follow a new event, since it would read back as a new one" {
  var meeting = meeting_after([shed])
  expect meeting.record(Moment.epoch(), :voted(:consent), folding: :verbatim) fails OutOfOrder {}
}

test "any event can be undone, and any meeting reads back as it was saved" (events: List<Event>) {
  var meeting = meeting_after([shed])
  for event in events {
    before = copy meeting
    meeting.record(Moment.epoch(), event) catch _ {
      expect meeting == before
      continue
    }

    var undone = copy meeting
    expect undone.undo()?.event == event
    expect undone == before
  }

  expect json.decode<Meeting>(json.encode(meeting)) == meeting
}
