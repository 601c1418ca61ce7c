// Which corrections are allowed, and what each one does.
part of meeting

// Whether these are one meeting, apart from what has been corrected.
pub fn Meeting.has_same_record(self, other: Meeting) -> Bool {
  @opening == other.opening and @entries == other.entries
}

// Whether two meetings have the same record, wordings, notes, points and counts, and as many on the
// roll.
pub spec fn differs_only_in_names(before: Meeting, after: Meeting) -> Bool {
  identical(after, Meeting { ..before, corrections: after.corrections })
    and after.corrected_roll().size == before.corrected_roll().size
    and every at: Size {
      after.corrected_text(:wording(at)) == before.corrected_text(:wording(at))
        and after.corrected_text(:words(at)) == before.corrected_text(:words(at))
        and after.corrected_count(at) == before.corrected_count(at)
    }
}

// Returns false if the minutes already read that way.
pub fn Meeting.correct(edit self, correction: Correction) -> Bool {
  claim identical(self, Meeting { ..old self, corrections: @corrections })
  claim if fails or not result { identical(self, old self) }
  claim if succeeds and result { self != old self }
  claim if correction is :spelling(_, _) { differs_only_in_names(old self, self) }

  // A count is taken just when it gives the same result, under the threshold recorded with it.
  claim if correction is :count(at, tally)
      and @is_adjourned()
      and @floor.questions.get(at)?.status is some(:voted(:counted(recorded, threshold))) {
    if tally.meets(threshold) == recorded.meets(threshold) {
      succeeds and @corrected_count(at) == tally
    } else {
      fails
    }
  }

  if not @is_adjourned() { fail Objection.not_correctable }
  corrections = match correction {
    :text(spot, typed) => @with_text(spot, tidy(typed))
    :count(at, tally) => @with_count(at, tally)
    :spelling(name, typed) => @with_spelling(Member(name), tidy(typed))
    :roll(added, removed) => @with_roll(added.map(name => tidy(name)), removed)
  }

  if corrections == @corrections { return false }
  @corrections = corrections
  true
}

fn Meeting.with_text(self, spot: Spot, text: Str) -> Corrections {
  recorded = @recorded_text(spot) else fail Objection.not_correctable
  if spot is :attendee(_) { fail Objection.not_correctable }
  if text.is_empty() and spot is :wording(_) | :words(_) { fail Objection.blank }
  var corrections = @corrections
  corrections.retype(spot, recorded, text)
  corrections
}

fn Meeting.with_count(self, at: Size, tally: Tally) -> Corrections {
  question = @floor.questions.get(at) else fail Objection.not_correctable
  :voted(:counted(recorded, _)) = question.status else fail Objection.not_correctable
  if not keeps_result(@floor, at, tally) { fail Objection.changes_result }
  var corrections = @corrections
  if tally == recorded {
    _ = corrections.counts.swap_remove(at)
  } else {
    corrections.counts[at] = tally
  }

  corrections
}

fn keeps_result(floor: Floor, at: Size, tally: Tally) -> Bool {
  floor.questions.get(at) is some(question)
    and question.status is :voted(:counted(recorded, threshold))
    and tally.meets(threshold) == recorded.meets(threshold)
}

fn Meeting.with_spelling(self, member: Member, spelling: Str) -> Corrections {
  everyone = @members().map(name => Member(name))
  if not everyone.has(member) { fail Objection.has_changed }
  check_name(spelling)
  if not member.goes_by(spelling) and everyone.has(Member(spelling)) {
    fail Objection.name_is_taken
  }

  var corrections = @corrections
  for spot in @name_spots() {
    invariant every at: Size {
      corrections.texts.get(:wording(at)) == @corrections.texts.get(:wording(at))
        and corrections.texts.get(:words(at)) == @corrections.texts.get(:words(at))
    }

    recorded = @recorded_text(spot) else continue
    if member.goes_by(@corrections.text(spot, recorded)) {
      corrections.retype(spot, recorded, spelling)
    }
  }

  roll = @corrected_roll().map(name => if member.goes_by(name) { Text(spelling) } else { name })
  corrections.roll = @if_not_as_recorded(roll)
  corrections
}

fn Meeting.with_roll(self, added: [Text], removed: [Text]) -> Corrections {
  roll = @corrected_roll()
  if not removed.all(name => roll.has(name)) { fail Objection.has_changed }
  for name in added { check_name(name) }
  kept = roll.filter(name => not removed.has(name))
  newcomers = members_not_in(distinct(added), kept)
  came_or_went = @attendees().filter_map(spot => @corrected_text(spot))
  if share_a_member(newcomers + removed, came_or_went) { fail Objection.came_or_went }
  Corrections { ..@corrections, roll: @if_not_as_recorded(kept + newcomers) }
}

fn Meeting.if_not_as_recorded(self, roll: List<Text>) -> List<Text>? {
  if roll == @opening.present { none } else { roll }
}
