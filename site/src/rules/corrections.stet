// What has been corrected in a meeting's minutes. Corrections are kept beside the record, and laid
// over it as it's read, so the record itself never changes.
import json { Json }
import ./vote { Tally }

// A place in the minutes that holds text. A question is known by its position on the floor, and a
// note or a point of order by its step among the meeting's entries.
pub type Spot =
  | club
  | chair
  | secretary
  | mover(position: Size)
  | seconder(position: Size)
  | wording(position: Size)
  | raiser(step: Size)
  | words(step: Size)

// This holds only what differs from the record. A count is kept by its question's position.
pub data Corrections { texts: Map<Spot, Text> = Map(), counts: Map<Size, Tally> = Map() }
Corrections is Json

pub fn Corrections.text(self, spot: Spot, recorded: Str) -> Text { @texts.get(spot) else recorded }

pub fn Corrections.set_text(edit self, spot: Spot, recorded: Str, text: Str) {
  if text == recorded { _ = @texts.swap_remove(spot) } else { @texts[spot] = text }
}

// What the secretary asks for.
pub type Correction = text(Spot, typed: Text) | count(position: Size, Tally)

pub table Objection | reason: Str {
  has_changed       | "These minutes have changed in another tab. Close this, and look at them again."
  not_correctable   | "That can’t be corrected."
  blank             | "That can’t be left blank."
  changes_result    | "That would change the result."
}
