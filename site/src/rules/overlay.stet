// A meeting as its minutes read, with the corrections laid over what was recorded.
part of meeting

// The text that was recorded at a spot, or none if there's nothing there that can be corrected.
pub fn Meeting.recorded_text(self, spot: Spot) -> Text? {
  match spot {
    :club => @opening.club
    :chair => @opening.chair
    :secretary => @opening.secretary
    :mover(at) => (try @floor.questions.get(at)).mover
    :seconder(at) => (try @floor.questions.get(at)).seconder
    :wording(at) => {
      question = try @floor.questions.get(at)
      if question.kind() == :main and not question.is_unfinished() {
        question.wording
      } else {
        none
      }
    }
    :raiser(step) => match (try @entries.get(step)).event {
      :point_raised(point) => point.raised_by
      else => none
    }
    :words(step) => match (try @entries.get(step)).event {
      :point_raised(point) => point.words
      :noted(words) => words
      else => none
    }
    :attendee(name) => name
  }
}

pub fn Meeting.has_corrections(self) -> Bool { @corrections != Corrections {} }

pub fn Meeting.corrected_text(self, spot: Spot) -> Text? {
  @corrections.text(spot, try @recorded_text(spot))
}

pub fn Meeting.corrected_opening(self) -> Opening {
  Opening {
    ..@opening,
    club: @corrections.text(:club, @opening.club),
    chair: @corrections.text(:chair, @opening.chair),
    secretary: @corrections.text(:secretary, @opening.secretary),
    present: @corrected_roll(),
  }
}

pub fn Meeting.corrected_roll(self) -> List<Text> { @corrections.roll else @opening.present }

// Who was there at the end, or is there now.
pub fn Meeting.corrected_present(self) -> List<Text> {
  var present = @corrected_roll()
  for step in 0..@entries.size {
    if @corrected_entry(step).event is :attendance(arrived, left) {
      present = present.filter(name => not left.has(name)) + arrived
    }
  }

  present
}

// Everyone whom the minutes name outside a wording, a note or a point.
pub fn Meeting.members(self) -> List<Text> {
  distinct(@corrected_roll() + @name_spots().filter_map(spot => @corrected_text(spot)))
}

// Where a member may be named, apart from the roll.
fn Meeting.name_spots(self) -> List<Spot> {
  claim every spot in result { spot is not :wording(_) | :words(_) }

  var spots = @attendees() + [Spot.chair, :secretary]
  for at in 0..@floor.questions.size { spots.extend([:mover(at), :seconder(at)]) }
  for step in 0..@entries.size { spots.push(:raiser(step)) }
  spots
}

fn Meeting.attendees(self) -> List<Spot> {
  @entries.flat_map(entry => match entry.event {
    :attendance(arrived, left) => (arrived + left).map(name => Spot.attendee(name))
    else => []
  })
}

// A question's count as it now reads, or none if its votes weren't counted.
pub fn Meeting.corrected_count(self, at: Size) -> Tally? {
  :voted(:counted(recorded, _)) = (try @floor.questions.get(at)).status else return none
  @corrections.counts.get(at) else recorded
}

// This keeps the wording that the meeting itself gave the question.
pub fn Meeting.corrected_question(self, at: Size) -> Question {
  spec recorded = @floor.questions[at]
  claim identical(result, Question {
    ..recorded,
    mover: result.mover,
    seconder: result.seconder,
    status: result.status,
  })

  // Only a count's figures can differ, and they give the same result.
  claim if recorded.status is :voted(:counted(was, threshold)) {
    @corrected_count(at) is some(tally)
      and result.status == :voted(:counted(tally, threshold))
      and tally.meets(threshold) == was.meets(threshold)
  } else {
    result.status == recorded.status
  }

  // A second is never added or removed.
  claim (result.seconder is none) == (recorded.seconder is none)

  question = @floor.questions[at]
  Question {
    ..question,
    mover: @corrections.text(:mover(at), question.mover),
    seconder: question.seconder.map(name => @corrections.text(:seconder(at), name)),
    status: match (question.status, @corrections.counts.get(at)) {
      (:voted(:counted(_, threshold)), some(tally)) => :voted(:counted(tally, threshold))
      else => question.status
    },
  }
}

// The floor with its names corrected, and nothing else.
pub fn Meeting.renamed_floor(self) -> Floor {
  claim result.questions.size == @floor.questions.size and every at, was in @floor.questions {
    named = @corrected_question(at)
    result.questions[at] == Question { ..was, mover: named.mover, seconder: named.seconder }
  }

  var floor = @floor
  for at in 0..@floor.questions.size {
    named = @corrected_question(at)
    floor.credit(at, named.mover, named.seconder)
  }

  floor
}

pub fn Meeting.corrected_entry(self, step: Size) -> Entry {
  entry = @entries[step]
  event: Event = match entry.event {
    :noted(words) => :noted(@corrections.text(:words(step), words))
    :point_raised(point) => :point_raised(Point {
      raised_by: @corrections.text(:raiser(step), point.raised_by),
      words: @corrections.text(:words(step), point.words),
    })
    :attendance(arrived, left) => :attendance(
      arrived.map(name => @corrections.text(:attendee(name), name)),
      left.map(name => @corrections.text(:attendee(name), name)),
    )
    else => entry.event
  }

  Entry { ..entry, event }
}
