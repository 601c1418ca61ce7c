// Which corrections are allowed, and what each one does.
part of meeting

// Whether these are one meeting, apart from what has been corrected.
pub fn Meeting.has_same_record(self, other: Meeting) -> Bool {
  @opening == other.opening and @entries == other.entries
}

// Returns false if the minutes already read that way.
pub fn Meeting.correct(edit self, correction: Correction) -> Bool {
  claim identical(self, Meeting { ..old self, corrections: @corrections })
  claim if fails or not result { identical(self, old self) }

  // A count is taken just when it gives the same result, under the threshold recorded with it.
  claim if correction is :count(at, tally)
      and @is_adjourned()
      and @floor.questions.get(at)?.status is some(:voted(:counted(recorded, threshold))) {
    if tally.meets(threshold) == recorded.meets(threshold) {
      succeeds and @corrected_count(at) == tally
    } else {
      fails
    }
  }

  if not @is_adjourned() { fail Objection.not_correctable }
  corrections = match correction {
    :text(spot, typed) => @with_text(spot, tidy(typed))
    :count(at, tally) => @with_count(at, tally)
  }

  if corrections == @corrections { return false }
  @corrections = corrections
  true
}

fn Meeting.with_text(self, spot: Spot, text: Str) -> Corrections {
  recorded = @recorded_text(spot) else fail Objection.not_correctable
  if text.is_empty() and spot is :wording(_) | :words(_) { fail Objection.blank }

  // What was recorded may have odd spaces, which typing can't give.
  if text == tidy(@corrections.text(spot, recorded)) { return @corrections }
  var corrections = @corrections
  corrections.set_text(spot, recorded, if text == tidy(recorded) { recorded } else { text })
  corrections
}

fn Meeting.with_count(self, at: Size, tally: Tally) -> Corrections {
  question = @floor.questions.get(at) else fail Objection.not_correctable
  :voted(:counted(recorded, _)) = question.status else fail Objection.not_correctable
  if not keeps_result(@floor, at, tally) { fail Objection.changes_result }
  var corrections = @corrections
  if tally == recorded { _ = corrections.counts.swap_remove(at) } else { corrections.counts[at] = tally }
  corrections
}

fn keeps_result(floor: Floor, at: Size, tally: Tally) -> Bool {
  floor.questions.get(at) is some(question)
    and question.status is :voted(:counted(recorded, threshold))
    and tally.meets(threshold) == recorded.meets(threshold)
}
