import test_tabs { css, wait }
import ../testing/keypad { adjourn, decide }
import ../testing/opening { open_practice }

with test_tabs

test "a motion that was carried over is listed once, and leads to its minutes" {
  tab = open_practice()
  decide(tab, "Carried")
  adjourn(tab)
  wait(24h)
  tab.click("Meeting")
  tab.click("Call to order")
  tab.click("Take up Motion 1")
  decide(tab, "Defeated")
  tab.click("Archive")
  expect tab.texts(css("tbody :is(.wording, .brief, .link)")).chunks(4).map(row => row.join(" | "))
    == [
      "That the club spend up to $650 on a tool shed for the north plots. | Ada | Unfinished | Mar 2, 2027",
      "That the club keep two hives of bees. | Hugo | Defeated | Mar 2, 2027",
      "That the plant sale be held on the first Saturday in May. | Grace | Carried | Mar 1, 2027",
    ]
  tab.type(css("input[type=search]"), "sale")
  wait(1s)
  expect tab.count(css("tbody .wording")) == 1
  tab.click("Mar 1, 2027")
  expect tab.is_visible("Monday, March 1, 2027")
}
