// Which minutes are approved. An approval is an event of the meeting that gave it, and is kept
// nowhere else, so it goes when that event is undone or that meeting is discarded.
part of book

// What approved minutes say at their foot: when the approving meeting was called to order, and
// whether it approved them as corrected. It's worked out from that meeting's `Approval`.
pub data Stamp { day: Day, is_corrected: Bool }

pub fn Book.stamp_on(self, position: Size) -> Stamp? {
  for later in position + 1..@meetings.size {
    if stamp_from(@meetings[later], position) is some(stamp) { return stamp }
  }

  none
}

spec fn approves(meeting: Meeting, position: Size) -> Bool {
  any entry in meeting.entries { entry.event is :approved(it) and it.position == position }
}

fn stamp_from(meeting: Meeting, position: Size) -> Stamp? {
  approval = try meeting.approvals().first_where(it => it.position == position)
  Stamp { day: meeting.opening.day(), is_corrected: approval.is_corrected }
}

// The positions of all the approved minutes, found in one pass.
pub fn Book.approved_positions(self) -> Set<Size> {
  claim every position: Size { result.has(position) == (@stamp_on(position) is not none) }

  // Minutes are approved just while a later meeting's record says so.
  claim every position: Size {
    result.has(position)
      == any later in position + 1..@meetings.size { approves(@meetings[later], position) }
  }

  var found = Set<Size>()
  for later, meeting in @meetings {
    invariant every position: Size {
      found.has(position)
        == any earlier in position + 1..later { approves(@meetings[earlier], position) }
    }

    spec before = found
    approvals = meeting.approvals()
    for done, approval in approvals {
      invariant every position: Size {
        found.has(position)
          == (before.has(position)
            or (position < later and approvals[..done].any(it => it.position == position)))
      }

      if approval.position < later { found.add(approval.position) }
    }
  }

  found
}

// The positions of the earlier minutes that aren't approved, newest first.
pub fn Book.awaiting_approval(self) -> List<Size> {
  claim every position: Size {
    result.has(position) == (@approval_to_record(position) is not none)
  }

  approved = @approved_positions()
  var awaiting = List<Size>()
  for position in reverse 0..@meetings.size - 1 {
    if not approved.has(position) { awaiting.push(position) }
  }

  awaiting
}

// What the latest meeting would record by approving these minutes, if they await approval.
pub fn Book.approval_to_record(self, position: Size) -> Approval? {
  if position >= @meetings.size - 1 or @stamp_on(position) is not none { return none }
  opening = @meetings[position].opening
  is_corrected = @corrected.find_last_where(it => it == position) is some(latest)
    and latest >= @meetings[@meetings.size - 1].opening.corrections_before
  Approval { position, held_at: opening.at, zone: opening.zone, is_corrected }
}

// An approval that Redo or another tab has been holding may no longer be the one to give.
fn Book.is_outdated(self, event: Event) -> Bool {
  event is :approved(approval) and @approval_to_record(approval.position) != approval
}

// Approved minutes stay the same for as long as their approval stands. They're written from just
// their meeting and that approval.
spec fn keeps_approved_minutes(before: Book, after: Book) -> Bool {
  every position, meeting in before.meetings {
    if before.stamp_on(position) is some(was) and after.stamp_on(position) is some(now) {
      now == was and identical(after.meetings[position], meeting)
    }
  }
}
