// Which corrections are allowed, and what each one does.
part of meeting

// Whether these are one meeting, apart from what has been corrected.
pub fn Meeting.has_same_record(self, other: Meeting) -> Bool {
  @opening == other.opening and @entries == other.entries
}

// Returns false if the minutes already read that way.
pub fn Meeting.correct(edit self, correction: Correction) -> Bool {
  claim identical(self, Meeting { ..old self, corrections: @corrections })
  claim if fails or not result { identical(self, old self) }

  if not @is_adjourned() { fail Objection.not_correctable }
  corrections = match correction {
    :text(spot, typed) => @with_text(spot, tidy(typed))
  }

  if corrections == @corrections { return false }
  @corrections = corrections
  true
}

fn Meeting.with_text(self, spot: Spot, text: Str) -> Corrections {
  recorded = @recorded_text(spot) else fail Objection.not_correctable
  if text.is_empty() and spot is :wording(_) | :words(_) { fail Objection.blank }

  // What was recorded may have odd spaces, which typing can't give.
  if text == tidy(@corrections.text(spot, recorded)) { return @corrections }
  var corrections = @corrections
  corrections.set_text(spot, recorded, if text == tidy(recorded) { recorded } else { text })
  corrections
}
