import test_tabs { BrowserTab, css, open_blank_tab, open_tab, wait }
import ../testing/keypad { adjourn, amend, decide, move, postpone, second }
import ../testing/minutes { approve, approved_march, copied_minutes, march }
import ../testing/opening {
  meet_in, open_march, open_meeting, open_practice, open_with_seconded_shed,
}

with test_tabs

test "adjourning shows the minutes, with each motion once and its outcome" {
  tab = open_tab("/")
  tab.type("Club", "Tea Club")
  tab.type("Chair", "Ana")
  tab.type("Secretary", "Ben")
  tab.click("Call to order")
  move(tab, "Ban coffee.")
  tab.click("No second")
  tab.click("Note")
  tab.type("For the minutes", "Ana reported.")
  tab.press("enter")
  move(tab, "Buy a red kettle.")
  second(tab)
  amend(tab, ["red"], "blue")
  decide(tab, "Carried")
  amend(tab, ["blue"], "pink")
  tab.click("Withdrawn")
  tab.click("Withdraw Amendment 2.2")
  amend(tab, ["kettle"], "pot")
  wait(45m)
  adjourn(tab)
  expect tab.texts(css("article h2")) == ["Tea Club: Minutes"]
  expect tab.texts(css("article .name"))
    == ["Motion 1:", "Motion 2, as amended:", "Amendment 2.1:", "Amendment 2.2:", "Amendment 2.3:"]
  expect tab.texts(css(".result"))
    == ["Not seconded.", "Unfinished.", "Carried by voice vote.", "Withdrawn.", "Unfinished."]
  expect tab.texts(css(".paragraph:not(.part) .stated")) == ["Ban coffee.", "Buy a blue kettle."]
  expect tab.is_visible("Moved and seconded. As first moved: Buy a red kettle.")
  expect tab.texts(css("article > p, .remark, article footer")) == [
    "The meeting was called to order at 9:00 AM, with Ana in the chair.",
    "Ana reported. (9:00 AM)",
    "The meeting adjourned at 9:45 AM.",
    "Ben, Secretary",
  ]
  expect tab.texts(css("article .business > *")) == [
    "Buy a blue kettle.",
    "Left pending at adjournment",
    "With an amendment pending: To strike “kettle” and insert “pot”.",
  ]
}

test "an earlier meeting's minutes can be copied and downloaded" {
  tab = open_meeting()
  move(tab, "Buy a kettle.")
  adjourn(tab)
  wait(24h)
  tab.click("Meeting")
  tab.click("Call to order")
  tab.click("Minutes")
  expect tab.is_visible("Draft minutes")
    and tab.is_visible("Brought forward from the last meeting.")
  tab.type("Which meeting", "Mar 1, 2027, 9:00 AM")
  tab.click("Copy")
  copied = tab.copied() else panic("nothing was copied")
  expect copied.starts_with("Minutes\nMonday, March 1, 2027")
  expect copied.contains("Motion 1: Buy a kettle.\nUnfinished.")
  tab.click("Download")
  expect tab.downloads().map(file => file.name) == ["minutes-2027-03-01.txt"]
}

test "a half-counted vote outlasts a look at the minutes" {
  tab = open_practice()
  tab.click("Voted")
  tab.type("For", "6")
  tab.click("Minutes")
  tab.click("Meeting")
  expect tab.value("For") == "6"
}

test "before any meeting, the minutes say how to get some" {
  tab = open_tab("/")
  tab.click("Minutes")
  expect tab.has_text(css(".empty"), "There are no minutes yet.")
}

test "the minutes keep the time of the place where the meeting was held" {
  tab = open_blank_tab()
  tab.set_time_zone("Asia/Tokyo")
  tab.visit("/")
  tab.click("Call to order")
  later = open_blank_tab()
  later.set_time_zone("Europe/Paris")
  later.visit("/")
  later.click("Minutes")
  expect later.is_visible("The meeting was called to order at 6:00 PM.")
}

// Holds a meeting that puts off a motion in each of the four ways.
fn with_old_business() -> BrowserTab {
  tab = open_meeting()
  move(tab, "That we buy a red shed.")
  second(tab)
  amend(tab, ["red"], "blue")
  postpone(tab, "the next meeting")
  for (tool, key) in [("hoe", "Referred"), ("hose", "Tabled")] {
    move(tab, "That we buy a {tool}.")
    second(tab)
    tab.click(key)
    if key == "Referred" { tab.type("Refer to", "the tools committee") }
    tab.click("Record the motion")
    second(tab)
    decide(tab, "Carried")
  }

  move(tab, "That we buy a rake.")
  second(tab)
  adjourn(tab)
  tab
}

fn meet_again(tab: BrowserTab) {
  wait(24h)
  tab.click("Meeting")
  tab.click("Call to order")
}

const not_taken_up = "Unfinished. Not taken up."

const old_reasons: List<Text> = [
  "Not taken up. At an earlier meeting: postponed until the next meeting",
  "With an amendment pending: To strike “red” and insert “blue”.",
  "Not taken up. At an earlier meeting: referred to the tools committee",
  "Not taken up. At an earlier meeting: laid on the table",
  "Not taken up. At an earlier meeting: left pending at adjournment",
]

// Reads the page, the copy, the download and the list that shows between meetings.
fn expect_everywhere(tab: BrowserTab, results: [Text], reasons: [Text]) {
  expect tab.texts(css(".result")) == results
  expect tab.texts(css("article .business small")) == reasons
  tab.click("Copy")
  copied = tab.copied() else panic("nothing was copied")
  expect copied.lines()
      .map(line => Text(line.trim()))
      .filter(line => line.starts_with("Unfinished") or line.starts_with("Carried"))
    == results
  expect reasons.all(reason => copied.contains("\n  {reason.trim_suffix(".")}.\n"))
  tab.click("Download")
  expect tab.downloads().last()?.body.utf8_lossy() == copied
  tab.click("Meeting")
  expect tab.texts(css(".lobby .business small")) == reasons
}

test "business that's never reached reads as not taken up, meeting after meeting" {
  tab = with_old_business()
  first_minutes = tab.texts(css("article"))
  for _ in 0..2 {
    meet_again(tab)
    expect tab.is_visible("Motion 1, brought forward · Postponed until the next meeting")
    adjourn(tab)
    expect_everywhere(tab, List.filled(5, Text(not_taken_up)), old_reasons)
  }

  tab.click("Minutes")
  tab.type("Which meeting", "Mar 1, 2027, 9:00 AM")
  expect tab.texts(css("article")) == first_minutes
  expect tab.texts(css(".paragraph:not(.part) .result")) == [
    "Unfinished. Postponed until the next meeting.",
    "Unfinished. Referred to the tools committee.",
    "Unfinished. Laid on the table.",
    "Unfinished.",
  ]
}

test "business that's taken up and postponed again is this meeting's decision" {
  until = each("June", "the next meeting")
  tab = with_old_business()
  meet_again(tab)
  tab.click("Take up Motion 1")
  postpone(tab, until)
  adjourn(tab)
  postponed = "Unfinished. Postponed until {until}."
  results: List<Text> = [
    postponed,
    postponed,
    "Carried by voice vote.",
    not_taken_up,
    not_taken_up,
    not_taken_up,
  ]
  expect_everywhere(tab, results, ["Postponed until {until}"] + old_reasons[1..])
  meet_again(tab)
  adjourn(tab)
  expect tab.is_visible("Not taken up. At an earlier meeting: postponed until {until}")
}

test "a printout has all of the chosen minutes, and nothing else" {
  set_time_limit(120s)
  tab = open_practice()
  adjourn(tab)
  meet_again(tab)
  tab.click("Minutes")
  tab.type("Which meeting", "Mar 1, 2027, 8:30 AM")
  tab.click("Copy")
  on_screen = tab.screen()
  minutes = on_screen.lines().filter(line => line.starts_with("Larkspur Garden Club: Minutes"))
  expect minutes.size == 1 and minutes[0].ends_with("Imani, Secretary")
  expect tab.is_visible("Print") and tab.is_visible("The minutes are copied.")

  // This is about as wide as the text on a sheet of A4, and much shorter than these minutes.
  tab.resize(680, 400)
  tab.set_printing(true)
  expect tab.screen().lines() == ["at /", minutes[0]]
  expect tab.texts(css(".result")) == [
    "Carried with 7 for and 1 against.",
    "Unfinished. Postponed until the next meeting.",
    "Carried by voice vote.",
    "Unfinished.",
    "Unfinished.",
  ]

  // Paper doesn't scroll, so whatever sticks out of a box would be cut off.
  expect not tab.overflows_horizontally(css("html"))
  signature = tab.bounding_box(css("article footer"))
  boxes = tab.bounding_boxes(css("article, .page, .page :has(article)"))
  expect boxes.all(box => box.y + box.height > signature.y)
}

test "a printout has the approval, and none of the buttons for correcting" {
  set_time_limit(120s)
  tab = open_march()
  tab.click("Correct")
  tab.set_printing(true)
  [_, unapproved] = tab.screen().lines() else panic("more than the minutes would be printed")
  tab.set_printing(false)
  meet_in(tab, 5)
  approve(tab, "March 1")
  _ = copied_minutes(tab, approved_march)
  tab.set_printing(true)
  expect tab.screen().lines() == [
    "at /",
    unapproved.replace(
      "Di Patel, Secretary",
      "Approved as read on April 5, 2027. Di Patel, Secretary",
    ),
  ]
}

const practice_notice = "This is practice, and not the record of a real meeting."

test "wherever they go, practice minutes say that they're practice, and real ones don't" {
  is_practice = each(true, false)
  tab = if is_practice { open_practice() } else { open_meeting() }
  if each(true, false) { adjourn(tab) } else { tab.click("Minutes") }
  for label in ["Copy", "Download"] { tab.click(label) }
  file = tab.downloads()[0]
  for minutes in [tab.texts(css("article"))[0], tab.copied() else "", file.body.utf8_lossy()] {
    expect minutes.contains(practice_notice) == is_practice
  }

  expect file.name.starts_with("practice-") == is_practice
}

test "a motion is carried over with both of its open amendments" {
  tab = open_with_seconded_shed()
  amend(tab, ["red"], "pale blue")
  amend(tab, ["blue"], "green")
  adjourn(tab)
  ending = """
    Business carried over:

    - That we buy a red shed.
      Left pending at adjournment.
      With an amendment pending: To strike “red” and insert “pale blue”.
      And an amendment to that: To strike “blue” and insert “green”.

    """
  expect copied_minutes(tab, march).ends_with(ending)
}
