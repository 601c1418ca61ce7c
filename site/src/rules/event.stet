// The things that a secretary records.
import json { Json }
import ./day { Day }
import ./question { Ending, Proposal }
import ./vote { Vote }

pub data Point { raised_by: Text, words: Text }

// The chair's answer to a point of order. `out_of_order` also ends the question on the floor.
pub type Ruling = well_taken | not_well_taken | out_of_order

// The minutes are known by their meeting's position in the book. Its date is kept too, so that
// the approving meeting's own minutes need nothing from outside it.
pub data Approval { position: Size, held_at: Moment, zone: Text, is_corrected: Bool }

pub fn Approval.held_on(self) -> Day { Day { at: @held_at, zone: @zone } }

// A name is empty if the secretary didn't take it down.
pub type Event =
  | moved(proposal: Proposal, mover: Text)
  | seconded(seconder: Text)
  | voted(Vote)
  | dropped(Ending)
  | taken_up(root: Size)
  | point_raised(Point)
  | ruled(Ruling)
  | recessed
  | resumed
  | noted(words: Text)
  | attendance(arrived: List<Text>, left: List<Text>)
  | adjourned
  | approved(Approval)

Event is Json
