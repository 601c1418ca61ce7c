import test_tabs { BrowserTab, css, wait }
import ../testing/keypad { adjourn, move }
import ../testing/minutes {
  approve, approved_march, april, awaiting, copied_minutes, correct, march, mended_note, objections,
  pick,
}
import ../testing/old_books { five_meetings }
import ../testing/opening { meet_in, open_march, open_saved }
import ../testing/other_tab { behind_its_back }
import ../testing/saving { stored_book }

with test_tabs

const approve_march = "Approve the minutes of March 1, 2027"

fn open_april() -> BrowserTab {
  tab = open_march()
  meet_in(tab, 5)
  tab
}

test "minutes that were corrected before the meeting are approved as read" {
  tab = open_march()
  correct(tab, "the note", mended_note)
  meet_in(tab, 5)
  wait(5m)
  expect awaiting(tab) == ["Minutes of March 1, 2027"]
  tab.click("Minutes of March 1, 2027")
  expect tab.is_visible("Monday, March 1, 2027") and tab.is_visible("Correct")
  approve(tab, "March 1")
  expect awaiting(tab).is_empty()
  move(tab, "That we buy a hoe.")
  expect copied_minutes(tab, april).contains(
    "\n\nThe minutes of March 1, 2027 were approved as read. (9:05 AM)\n\nMotion 2: That we buy a hoe."
  )
  copied = copied_minutes(tab, approved_march)
  expect copied.ends_with("meeting.\n\nApproved as read on April 5, 2027.\n\nDi Patel, Secretary\n")
  expect tab.texts(css("article > section ~ *"))
    == ["Approved as read on April 5, 2027.", "Di Patel, Secretary"]
  expect not tab.is_visible("Correct")
  tab.click("Download")
  expect tab.downloads()[0].body.utf8_lossy() == copied
}

test "an approval that's undone leaves no mark, and the next is of the minutes as corrected" {
  tab = open_april()
  at_first = copied_minutes(tab, march)
  approve(tab, "March 1")
  for label in ["Undo", "Redo", "Undo"] { tab.click(label) }
  expect copied_minutes(tab, march) == at_first
  correct(tab, "the note", mended_note)
  tab.click("Meeting")
  expect not tab.is_visible("Redo")
  approve(tab, "March 1")
  _ = copied_minutes(tab, april)
  expect tab.texts(css(".remark"))
    == ["The minutes of March 1, 2027 were approved as corrected. (9:00 AM)"]
  expect copied_minutes(tab, approved_march).contains("\nApproved as corrected on April 5, 2027.\n")
}

test "Approve is dark, and says why, unless waiting business could be taken up" {
  tab = open_april()
  expect not tab.is_disabled(approve_march)
  reason = match each(0..4) {
    0 => {
      move(tab, "That we buy a hoe.")
      "The question on the floor has to be settled first."
    }
    1 => {
      for label in ["Recess", "The chair declares a recess"] { tab.click(label) }
      "The meeting is in recess."
    }
    2 => {
      tab.click("Point of order")
      tab.type("The point", "No notice.")
      tab.click("Record the point")
      "The chair has to rule on the point of order first."
    }
    else => {
      for label in ["Attendance", "Remove: Cy Marsh", "Record who’s here"] { tab.click(label) }
      "There’s no quorum."
    }
  }

  expect tab.is_disabled(approve_march) and tab.texts(css(".unapproved small")) == [reason]
}

test "minutes that one meeting passed over are approved at a later one" {
  tab = open_april()
  adjourn(tab)
  meet_in(tab, 4)
  expect awaiting(tab) == ["Minutes of April 5, 2027", "Minutes of March 1, 2027"]
  approve(tab, "March 1")
  expect copied_minutes(tab, approved_march).contains("\nApproved as read on May 3, 2027.\n")
  tab.type("Which meeting", april)
  correct(tab, "the chair", "Ana Ruiz")
  expect tab.is_visible("The meeting was called to order at 9:00 AM, with Ana Ruiz in the chair.")
}

test "a form that was open while another tab approved saves nothing, and says why" {
  tab = open_april()
  tab.click("Minutes of March 1, 2027")
  pick(tab, "the note")
  tab.type(css("dialog textarea"), mended_note)
  behind_its_back(tab, each(true, false), other => approve(other, "March 1"))
  tab.click("Save")
  expect objections(tab) == ["These minutes have been approved, so they can’t be corrected."]
  tab.reload()
  minutes = copied_minutes(tab, approved_march)
  expect minutes.contains("$1,420") and minutes.contains("Approved as read on April 5, 2027.")
}

test "a tab that missed an approval or a correction doesn't approve the minutes as read" {
  tab = open_april()
  is_redo = each(false, true)
  if is_redo {
    for label in [approve_march, "Undo"] { tab.click(label) }
  }

  is_corrected = each(false, true)
  behind_its_back(tab, false, other => {
    other.click(if is_corrected { "Minutes of March 1, 2027" } else { approve_march })
    if is_corrected { correct(other, "the note", mended_note) }
  })

  before = stored_book(tab)
  tab.click(if is_redo { "Redo" } else { approve_march })
  expect tab.is_visible("Those minutes have been approved or changed in another tab.")
  expect stored_book(tab) == before
}

fn in_march(days: [Int]) -> List<Text> { days.map(day => "Minutes of March {day}, 2027") }

test "an old book's newest three await approval, and the other two can be unfolded" {
  tab = open_saved(five_meetings)
  meet_in(tab, 5)
  expect awaiting(tab) == in_march([5, 4, 3])
  tab.click("Show 2 more")
  expect awaiting(tab) == in_march([5, 4, 3, 2, 1])
  for day in ["March 1", "March 2"] { approve(tab, day) }
  expect awaiting(tab) == in_march([5, 4, 3]) and tab.count(css(".fold")) == 0
}

test "practice minutes are corrected and approved, and the club's own aren't" {
  tab = open_march()
  own = copied_minutes(tab, march)
  for label in ["Meeting", "Try a practice meeting"] { tab.click(label) }
  adjourn(tab)
  meet_in(tab, 5)
  tab.click("Minutes of March 1, 2027")
  correct(tab, "the club", "Tea Club")
  approve(tab, "March 1")
  minutes = copied_minutes(tab, "Mar 1, 2027, 8:30 AM · Approved")
  expect minutes.starts_with("Tea Club: Minutes") and minutes.contains("This is practice")
  expect minutes.contains("Approved as corrected on April 5, 2027.")
  tab.click("Leave practice")
  expect copied_minutes(tab, march) == own
}

test "on a phone, a double click approves one set of minutes, and not the next as well" {
  set_time_limit(120s)
  tab = open_saved(five_meetings)
  tab.resize(360, 740)
  meet_in(tab, 5)
  wait(1s)
  expect not tab.overflows_horizontally(css("html"))
  tab.double_click("Approve the minutes of March 5, 2027")
  expect awaiting(tab) == in_march([4, 3, 2])
}
