// Which part of the page is showing.

pub table Screen | label: Str {
  meeting        | "Meeting"
  minutes        | "Minutes"
  archive        | "Archive"
  rules          | "Rules"
}

pub var current = Screen.meeting

// The position of the meeting whose minutes are open, or none for the latest.
pub var chosen_meeting: Int? = none

pub fn show(screen: Screen) { (@current, @chosen_meeting) = (screen, none) }

pub fn show_minutes(meeting: Int) { (@current, @chosen_meeting) = (:minutes, meeting) }
