import test_tabs { css, open_blank_tab, open_tab, wait }
import ../helpers { adjourn, amend, decide, move, open_meeting, open_practice, second }

with test_tabs

test "adjourning shows the minutes, with each motion once and its outcome" {
  tab = open_tab("/")
  tab.type("Club", "Tea Club")
  tab.type("Chair", "Ana")
  tab.type("Secretary", "Ben")
  tab.click("Call to order")
  move(tab, "Ban coffee.")
  tab.click("No second")
  tab.click("Note")
  tab.type("For the minutes", "Ana reported.")
  tab.press("enter")
  move(tab, "Buy a red kettle.")
  second(tab)
  amend(tab, "red", "blue")
  decide(tab, "Carried")
  amend(tab, "blue", "pink")
  tab.click("Withdrawn")
  tab.click("Withdraw Amendment 2.2")
  amend(tab, "kettle", "pot")
  wait(45m)
  adjourn(tab)
  expect tab.texts(css("article h2")) == ["Tea Club: Minutes"]
  expect tab.texts(css("article .name"))
    == ["Motion 1:", "Motion 2, as amended:", "Amendment 2.1:", "Amendment 2.2:", "Amendment 2.3:"]
  expect tab.texts(css(".result"))
    == ["Not seconded.", "Unfinished.", "Carried by voice vote.", "Withdrawn.", "Unfinished."]
  expect tab.texts(css(".paragraph:not(.part) .stated")) == ["Ban coffee.", "Buy a blue kettle."]
  expect tab.is_visible("Moved and seconded. As first moved: Buy a red kettle.")
  expect tab.texts(css("article > p, .remark, article footer")) == [
    "The meeting was called to order at 9:00 AM, with Ana in the chair.",
    "Ana reported. (9:00 AM)",
    "The meeting adjourned at 9:45 AM.",
    "Ben, Secretary",
  ]
  expect tab.texts(css("article .business > *")) == [
    "Buy a blue kettle.",
    "Left pending at adjournment",
    "With an amendment pending: To strike “kettle” and insert “pot”.",
  ]
}

test "an earlier meeting's minutes can be copied and downloaded" {
  tab = open_meeting()
  move(tab, "Buy a kettle.")
  adjourn(tab)
  wait(24h)
  tab.click("Meeting")
  tab.click("Call to order")
  tab.click("Minutes")
  expect tab.is_visible("Draft minutes")
    and tab.is_visible("Brought forward from the last meeting.")
  tab.type("Which meeting", "Mar 1, 2027, 9:00 AM")
  tab.click("Copy")
  copied = tab.copied() else panic("nothing was copied")
  expect copied.starts_with("Minutes\nMonday, March 1, 2027")
  expect copied.contains("Motion 1: Buy a kettle.\nUnfinished.")
  tab.click("Download")
  expect tab.downloads().map(file => file.name) == ["minutes-2027-03-01.txt"]
}

test "a half-counted vote outlasts a look at the minutes" {
  tab = open_practice()
  tab.click("Voted")
  tab.type("For", "6")
  tab.click("Minutes")
  tab.click("Meeting")
  expect tab.value("For") == "6"
}

test "before any meeting, the minutes say how to get some" {
  tab = open_tab("/")
  tab.click("Minutes")
  expect tab.has_text(css(".empty"), "There are no minutes yet.")
}

test "the minutes keep the time of the place where the meeting was held" {
  tab = open_blank_tab()
  tab.set_time_zone("Asia/Tokyo")
  tab.visit("/")
  tab.click("Call to order")
  later = open_blank_tab()
  later.set_time_zone("Europe/Paris")
  later.visit("/")
  later.click("Minutes")
  expect later.is_visible("The meeting was called to order at 6:00 PM.")
}
