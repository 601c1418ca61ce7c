import test_tabs { css, open_tab, wait }
import ./testing/keypad { adjourn, move, stack }
import ./testing/old_books { five_meetings }
import ./testing/opening { meet_in, open_meeting, open_practice, open_saved }

with test_tabs

test "a new meeting has an open floor, and outlasts a reload" {
  tab = open_meeting()
  tab.reload()
  expect tab.is_visible("The floor is open") and stack(tab).is_empty()
}

test "the practice meeting shows an amendment on top of its motion" {
  tab = open_practice()
  expect stack(tab) == [
    "To strike “$400” and insert “$650”.",
    "That the club spend up to $400 on a tool shed for the north plots.",
  ]
  expect tab.texts(css(".top h2")) == ["The question is on Amendment 3.1"]
  expect tab.texts(css(".top del")) == ["$400"] and tab.texts(css(".top ins")) == ["$650"]
  expect tab.texts(css(".top footer span"))
    == ["Moved by Carmen, seconded by Farid.", "Needs a majority"]
  tab.click("Leave practice")
  expect tab.is_visible("Call to order")
}

test "on a phone, the question is in sight above the keys, and every screen fits" {
  set_time_limit(120s)
  tab = open_tab("/")
  tab.resize(360, 740)
  tab.click("Try a practice meeting")
  wait(1s)
  card = tab.bounding_box(css(".top"))
  expect 0.0 < card.y and card.y + card.height < tab.bounding_box(css(".keypad")).y
  for screen in ["Minutes", "Archive", "Rules", "Meeting"] {
    tab.click(screen)
    expect not tab.overflows_horizontally(css("html"))
  }
}

test "practice leaves nothing behind in the club's own book" {
  tab = open_meeting()
  move(tab, "Buy a kettle.")
  adjourn(tab)
  for label in ["Meeting", "Try a practice meeting", "Note"] { tab.click(label) }
  tab.type("For the minutes", "Testing")
  for label in ["Rules", "Small board", "Leave practice", "Meeting", "Call to order"] {
    tab.click(label)
  }

  tab.click("Take up Motion 1")
  expect stack(tab) == ["Buy a kettle."] and tab.is_visible("Awaiting a second")
  tab.click("Note")
  expect tab.value("For the minutes") == ""
}

test "nothing panics under random use" {
  set_time_limit(120s)
  expect open_practice().run_random_steps(120) succeeds
}

test "nothing panics under random use while minutes are being corrected" {
  set_time_limit(120s)
  tab = open_saved(five_meetings)
  meet_in(tab, 5)
  for label in ["Minutes of March 5, 2027", "Correct"] { tab.click(label) }
  expect tab.run_random_steps(80) succeeds
}
