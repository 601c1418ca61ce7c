// What has been corrected in a meeting's minutes. Corrections are kept beside the record, and laid
// over it as it's read, so the record itself never changes.
import json { Json }
import ./vote { Tally }
import ./wording { tidy }

// A place in the minutes that holds text. A question is known by its position on the floor, and a
// note or a point of order by its step among the meeting's entries. An attendee is someone who
// arrived or left.
pub type Spot =
  | club
  | chair
  | secretary
  | mover(position: Size)
  | seconder(position: Size)
  | wording(position: Size)
  | raiser(step: Size)
  | words(step: Size)
  | attendee(recorded_name: Text)

// This holds only what differs from the record. A count is kept by its question's position.
pub data Corrections {
  texts: Map<Spot, Text> = Map(),
  counts: Map<Size, Tally> = Map(),
  roll: List<Text>? = none,
}

Corrections is Json

pub fn Corrections.text(self, spot: Spot, recorded: Str) -> Text { @texts.get(spot) else recorded }

// What was recorded may have odd spaces, which typing can't give.
pub fn Corrections.retype(edit self, spot: Spot, recorded: Str, text: Str) {
  if text == tidy(recorded) { _ = @texts.swap_remove(spot) } else { @texts[spot] = text }
}

// What the secretary asks for.
pub type Correction =
  | text(Spot, typed: Text)
  | count(position: Size, Tally)
  | spelling(name: Text, typed: Text)
  | roll(added: List<Text>, removed: List<Text>)

// Why a meeting's minutes can't take a correction.
pub table Objection | reason: Str {
  approved          | "These minutes have been approved, so they can’t be corrected."
  has_changed       | "These minutes have changed in another tab. Close this, and look at them again."
  not_correctable   | "That can’t be corrected."
  blank             | "That can’t be left blank."
  changes_result    | "That would change the result."
  name_is_taken     | "That’s another member’s name."
  came_or_went      | "Someone who arrived or left can’t be added to the roll, or removed from it."
}
