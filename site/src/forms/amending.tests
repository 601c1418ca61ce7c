import test_tabs { BrowserTab, css }
import ../testing/keypad {
  amend, decide, display, fill_in_amendment, lit_keys, move, record_amendment, second, so_far,
  stack, tap_piece,
}
import ../testing/opening { open_meeting, open_practice, open_with_seconded_shed }
import ../testing/saving { store_book }

with test_tabs

fn with_motion(words: Str = "Buy a small red kettle.") -> BrowserTab {
  tab = open_meeting()
  move(tab, words)
  second(tab)
  tab
}

test "two taps pick a run of words, and the new ones go where she says" {
  (placement, expected) = each(
    ("Replace", "Buy a new kettle."),
    ("Insert before", "Buy a new small red kettle."),
    ("Insert after", "Buy a small red new kettle."),
  )
  tab = with_motion()
  tab.click("Amended")
  for piece in ["red", "small"] { tap_piece(tab, piece) }
  tab.click(placement)
  expect tab.is_focused("New words")
  tab.type("New words", "new")
  tab.press("enter")
  second(tab)
  decide(tab, "Carried")
  expect stack(tab) == [expected]
}

test "an amendment is itself amended, and each is folded into the one beneath" {
  tab = with_motion()
  amend(tab, ["red"], "pale blue")
  amend(tab, ["blue"], "green")
  expect stack(tab) == [
    "To strike “blue” and insert “green”.",
    "To strike “red” and insert “pale blue”.",
    "Buy a small red kettle.",
  ]
  expect lit_keys(tab).starts_with("Voted")
  expect tab.texts(css(".top del, .top ins")) == ["blue", "green", "red", "pale green"]
  decide(tab, "Carried")
  expect stack(tab) == ["To strike “red” and insert “pale green”.", "Buy a small red kettle."]
  expect tab.texts(css(".top ins")) == ["pale green"]
  decide(tab, "Carried without objection")
  expect stack(tab) == ["Buy a small pale green kettle."]
  decide(tab, "Defeated")
  expect tab.texts(css(".open-floor p")) == ["Motion 1: Buy a small pale green kettle.", "Defeated"]
  tab.click("Minutes")
  expect tab.is_visible("On Amendment 1.1. Moved and seconded.")
}

test "an amendment has to change something, and leave something" {
  tab = with_motion()
  tab.click("Amended")
  expect tab.is_disabled("Record the amendment")
  tap_piece(tab, "Buy")
  tab.type("New words", "Buy")
  tab.press("enter")
  expect tab.is_visible("That would change nothing.")
  tab.type("New words", "")
  tap_piece(tab, "kettle")
  tab.press("enter")
  expect tab.is_visible("That would leave no words to vote on.") and stack(tab).size == 1
}

test "a half-typed amendment outlasts a recess, but isn't offered for the next motion" {
  tab = with_motion()
  fill_in_amendment(tab, [], "blue")
  for key in ["escape", "b", "enter", "b", "a"] { tab.press(key) }
  expect tab.value("New words") == "blue"
  tab.press("escape")
  decide(tab, "Carried")
  move(tab, "Buy mugs.")
  second(tab)
  tab.click("Amended")
  expect tab.value("New words") == ""
}

test "the preview is what goes on the card, with the names that were tapped" {
  marked = "That the club spend up to $400 on a tool shed and a rake for the north plots."
  tab = open_practice()
  decide(tab, "Defeated")
  fill_in_amendment(tab, ["shed"], "and a rake", placement: "Insert after")
  expect tab.texts(css(".preview")) == [marked]
  for label in ["Dev", "Record the amendment", "Seconded", "Grace"] { tab.click(label) }
  expect stack(tab)[0] == "To insert “and a rake” after “tool shed”."
  expect tab.texts(css(".top figure p")) == [marked]
  expect tab.is_visible("Moved by Dev, seconded by Grace.")
}

// The wording in a redline, less its struck words.
fn as_adopted(tab: BrowserTab, redline: Str) -> Text {
  marked = tab.texts(css(redline))[0]
  struck = tab.texts(css("{redline} del")).first() else return marked
  marked.replace_first(struck, "")
}

test "a time is struck and quoted whole" {
  motion = "That the club meet at 7 p.m. on Tuesdays."
  (verdict, expected) = each(
    ("Carried", "That the club meet at 10 a.m. on Tuesdays."),
    ("Defeated", "That the club meet at 7 p.m. on Tuesdays."),
  )
  tab = with_motion(motion)
  amend(tab, ["7", "p.m."], "10 a.m.")
  expect stack(tab) == ["To strike “7 p.m.” and insert “10 a.m.”.", motion]
  decide(tab, verdict)
  expect stack(tab) == [expected]
}

test "a time that's amended out of an amendment takes its period along" {
  tab = with_motion("That the club meet at 7 p.m. on Tuesdays.")
  amend(tab, ["7", "p.m."], "10 a.m.")
  fill_in_amendment(tab, ["10", "a.m."], "noon")
  expect as_adopted(tab, ".preview") == "noon"
  record_amendment(tab)
  decide(tab, "Carried")
  decide(tab, "Carried")
  expect stack(tab) == ["That the club meet at noon on Tuesdays."]
}

test "nothing is inserted into an abbreviation" {
  tab = with_motion("That we open at 9 a.m., rain or shine.")
  amend(tab, ["a.m."], "sharp", placement: "Insert after")
  decide(tab, "Carried")
  expect stack(tab) == ["That we open at 9 a.m. sharp, rain or shine."]
}

fn expect_shown_and_adopted(tab: BrowserTab, taps: [Str], typed: Str, expected: Str) {
  fill_in_amendment(tab, taps, typed)
  expect as_adopted(tab, ".preview") == expected
  record_amendment(tab)
  expect as_adopted(tab, ".top figure p") == expected
  decide(tab, "Carried")
  expect stack(tab) == [expected]
  tab.reload()
  expect stack(tab) == [expected]
}

test "a motion ends with one period as a time comes and goes" {
  tab = with_motion("That the club meet at noon.")
  expect_shown_and_adopted(tab, ["noon"], "7 p.m.", "That the club meet at 7 p.m.")
  expect_shown_and_adopted(tab, ["7", "p.m."], "dusk", "That the club meet at dusk.")
}

test "a typed period isn't doubled" {
  tab = with_motion("That we buy a shed.")
  garage = "That we rent a garage."
  expect_shown_and_adopted(tab, ["That", "shed"], garage, garage)
}

test "a time that's added at the end is quoted whole" {
  tab = with_motion("That the club meet on Tuesdays.")
  amend(tab, [], "at 7 p.m.")
  expect stack(tab)[0] == "To insert “at 7 p.m.” at the end."
  decide(tab, "Carried")
  expect stack(tab) == ["That the club meet on Tuesdays at 7 p.m."]
}

test "what's shown for both amendments carrying has the periods that are adopted" {
  (motion, struck, first, last, expected) = each(
    ("Meet at noon.", "noon", "dusk", "7 p.m.", "Meet at 7 p.m."),
    ("Sell in the U.S.", "U.S.", "U.K.", "north", "Sell in the north."),
  )
  tab = with_motion(motion)
  amend(tab, [struck], first)
  amend(tab, [first], last)
  expect as_adopted(tab, ".top figure + figure p") == expected
  for _ in 0..2 { decide(tab, "Carried") }
  expect stack(tab) == [expected]
}

test "a postponement's amended time gets no period of its own" {
  tab = with_motion()
  tab.click("Postponed")
  tab.type("Postpone until", "9 p.m.")
  tab.click("Record the motion")
  second(tab)
  fill_in_amendment(tab, ["9", "p.m."], "dusk")
  expect as_adopted(tab, ".preview") == "dusk"
  record_amendment(tab)
  for _ in 0..2 { decide(tab, "Carried") }
  expect tab.is_visible("Motion 1 · Postponed until dusk")
}

// How an amendment and its motion read once it has carried, in a meeting of their own.
fn once_carried(motion: Str, taps: [Str], typed: Str, placement: Str = "Replace") -> List<Text> {
  tab = with_motion(motion)
  amend(tab, taps, typed, placement: placement)
  amendment = stack(tab)[0]
  decide(tab, "Carried")
  tab.reload()
  read_back = [amendment] + stack(tab)
  store_book(tab, none)
  tab.close()
  read_back
}

test "the mark that follows a bracket, a quote or a period is kept" {
  expect once_carried("That we paint the shed (in red).", ["(", ")"], "")
    == ["To strike “(in red)”.", "That we paint the shed."]
  expect once_carried("That we rename the sale “Spring Fair”.", ["“", "”"], "“May Fair”")[1]
    == "That we rename the sale “May Fair”."
  expect once_carried("That we hire Acme Inc., and pay them.", ["Acme", "."], "Bolt")[1]
    == "That we hire Bolt, and pay them."
}

test "straight quotes are kept, with no space inside them" {
  named = `That we call it "The Trowel".`
  expect once_carried(named, ["Trowel"], "Spade")[1] == `That we call it "The Spade".`
  expect once_carried(named, ["The"], "Our")[1] == `That we call it "Our Trowel".`
  expect once_carried(named, ["The"], "")[1] == `That we call it "Trowel".`
  expect once_carried(
    "That we hold the sale in May.",
    ["sale"],
    `"May Fair"`,
    placement: "Insert after",
  )[1] == `That we hold the sale "May Fair" in May.`
}

test "each mark is a piece to tap, but not an abbreviation's period or an apostrophe" {
  tab = with_motion("That the members' fund buy pots... (at 9 a.m.).")
  tab.click("Amended")
  expect tab.texts(css(".words button")).join("|")
    == "That|the|members'|fund|buy|pots|...|(|at|9|a.m.|)|."
}

// Presses a key that's dark, and returns what the display then says.
fn refusal_of(tab: BrowserTab, letter: Str) -> Text {
  before = so_far(tab)
  tab.press(letter)
  expect so_far(tab) == before and tab.count(css("form")) == 0
  display(tab)
}

test "there's no third amendment, and nothing amends or outranks a motion to table" {
  tab = open_with_seconded_shed()
  amend(tab, ["red"], "pale blue")
  amend(tab, ["blue"], "green")
  expect refusal_of(tab, "a") == "Amended: An amendment to an amendment can’t be amended."
  for label in ["Tabled", "Record the motion"] { tab.click(label) }
  second(tab)
  expect refusal_of(tab, "a") == "Amended: This question has no words of its own to amend."
  expect refusal_of(tab, "p") == "Postponed: A pending motion takes precedence."
}
