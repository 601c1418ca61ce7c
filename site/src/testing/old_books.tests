// Backups that earlier versions of the page saved. Don't save them afresh.

// A backup from a version of the page that took "Jr." for a member, and let motions be dropped
// without a quorum. Its quorum is 3, and both of its meetings are adjourned.
pub const false_quorums: Str = embed "../views/false_quorums.json"

// A backup from before minutes could be corrected or approved. Its meetings were on March 1 to 5.
pub const five_meetings: Str = embed "../views/five_meetings.json"
