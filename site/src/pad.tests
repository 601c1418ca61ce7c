import test_tabs { BrowserTab, css, open_tab }
import ./testing/keypad {
  adjourn, amend, decide, fill_in_amendment, move, second, stack, tap_piece,
}
import ./testing/opening { open_meeting, open_practice }

with test_tabs

test "an amendment that's undone and mended still strikes the same words, and has its mover" {
  tab = open_practice()
  for label in ["Undo", "Undo", "Amended"] { tab.click(label) }
  tab.type("New words", "$660")
  tab.press("enter")
  expect stack(tab)[0] == "To strike “$400” and insert “$660”."
  expect tab.is_visible("Moved by Carmen.")
}

test "an amendment that a point of order interrupts still strikes the same words" {
  tab = open_practice()
  fill_in_amendment(tab, ["$650"], "$700")
  for key in ["escape", "o"] { tab.press(key) }
  tab.type("The point", "Speak up.")
  for key in ["enter", "o", "enter", "a", "enter"] { tab.press(key) }
  expect stack(tab)[0] == "To substitute “$700” for “$650”."
}

test "a half-typed note outlasts a reload" {
  tab = open_practice()
  tab.click("Note")
  tab.type("For the minutes", "The treasurer reported that")
  tab.reload()
  tab.click("Note")
  expect tab.value("For the minutes") == "The treasurer reported that"
}

test "the names that were taken before a meeting outlast a reload, and a spell of practice" {
  tab = open_tab("/")
  tab.type("Present", "Ana, Ben,")
  tab.reload()
  tab.click("Try a practice meeting")
  adjourn(tab)
  tab.click("Meeting")
  expect tab.count(css(".chip")) == 0
  for label in ["Leave practice", "Call to order"] { tab.click(label) }
  adjourn(tab)
  expect tab.is_visible("Present (2): Ana, Ben.")
  tab.click("Meeting")
  expect tab.count(css(".chip")) == 0
}

// The presses that open each form that takes words.
const forms: List<List<Text>> = [
  ["Moved"],
  ["Amended"],
  ["Postponed"],
  ["Referred"],
  ["Point of order"],
  ["Note"],
  ["Recess", "A member moves it"],
]

fn reach_form(tab: BrowserTab, form: [Text]) {
  for label in form { tab.click(label) }
}

// Opens a form in the practice meeting, and fills in all of it.
fn filled_in(form: [Text]) -> BrowserTab {
  tab = open_practice()
  decide(tab, "Defeated")
  if form == ["Moved"] { decide(tab, "Defeated") }
  reach_form(tab, form)
  if form == ["Amended"] {
    for piece in ["tool", "shed"] { tap_piece(tab, piece) }
    tab.click(each("Replace", "Insert before", "Insert after"))
  }

  tab.type(css("textarea"), "some words")
  if form != ["Note"] { tab.click("Hugo") }
  tab
}

// What the open form would record: its words, its name, and an amendment's preview.
fn contents(tab: BrowserTab) -> List<Text> {
  [tab.value(css("textarea"))]
    + tab.texts(css(".names [aria-pressed=true], .preview, .preview del"))
}

type Exit = closed | undone | reloaded | interrupted

fn leave(tab: BrowserTab, exit: Exit) {
  match exit {
    :closed => tab.click("Back to the keys")
    :undone => {
      tab.click(css("form .primary"))
      tab.click("Undo")
    }
    :reloaded => tab.reload()
    :interrupted => {
      for label in [
        "Back to the keys", "Adjourn", "A member moves it", "Record the motion", "No second",
      ] {
        tab.click(label)
      }
    }
  }
}

test "a form comes back just as it was filled in" {
  set_time_limit(120s)
  form = forms[each(0..forms.size)]
  tab = filled_in(form)
  before = contents(tab)
  leave(tab, Exit.all[each(0..Exit.all.size)])
  reach_form(tab, form)
  expect contents(tab) == before
}

// The words that the amendment's form opens with tapped, and those that it has typed.
fn offered_amendment(tab: BrowserTab) -> (List<Text>, Text) {
  tab.click("Amended")
  offered = (tab.texts(css(".words [aria-pressed=true]")), tab.value("New words"))
  tab.click("Back to the keys")
  offered
}

fn undo(tab: BrowserTab, steps: Int) {
  for _ in 0..steps { tab.click("Undo") }
}

test "a half-typed amendment isn't offered for the motion that takes its motion's place" {
  tab = open_meeting()
  move(tab, "That we buy a red shed.")
  second(tab)
  fill_in_amendment(tab, ["red"], "blue")
  tab.click("Back to the keys")
  undo(tab, 2)
  move(tab, "That we sell the old mower.")
  second(tab)
  expect offered_amendment(tab) == ([], "")
}

// Each of these leaves another wording in the same place on the floor.
type Rewording = motion_replaced | amendment_carried | amendment_replaced

fn put_up(tab: BrowserTab, rewording: Rewording, color: Str) {
  if rewording == :motion_replaced {
    move(tab, "Buy a {color} shed.")
    return second(tab)
  }

  amend(tab, ["barn"], "{color} shed")
  if rewording == :amendment_carried { decide(tab, "Carried") }
}

test "a half-typed amendment is offered for its own wording, and for no other" {
  set_time_limit(120s)
  rewording = Rewording.all[each(0..Rewording.all.size)]
  tab = open_meeting()
  if rewording != :motion_replaced {
    move(tab, "Buy a barn.")
    second(tab)
  }

  put_up(tab, rewording, "red")
  fill_in_amendment(tab, ["shed"], "hut")
  tab.click("Back to the keys")

  // Another tab makes the changes, so that this one's form isn't used.
  other = open_tab("/")
  for color in ["tan", "Red", "red"] {
    undo(other, if rewording == :amendment_carried { 3 } else { 2 })
    other.reload()
    put_up(other, rewording, color)
    expect offered_amendment(tab) == if color == "red" { (["shed"], "hut") } else { ([], "") }
  }
}

test "a name with no words isn't kept for the next motion" {
  tab = open_practice()
  for label in ["Postponed", "Hugo", "Back to the keys", "Postponed"] { tab.click(label) }
  expect tab.value("Moved by") == ""
}

test "the roll and the forms still work when the browser's storage is full" {
  tab = open_practice()
  adjourn(tab)
  tab.click("Meeting")
  tab.set_storage_full(true)
  tab.type("Present", "Zed")
  for label in ["+ Dev", "Call to order"] { tab.click(label) }
  move(tab, "Buy a kettle.")
  tab.click("Seconded")
  expect tab.texts(css(".names button")) == ["Zed", "Dev"]
  tab.click("Zed")
  expect stack(tab) == ["Buy a kettle."] and tab.is_visible("Seconded by Zed.")
  decide(tab, "Carried")
  tab.click("Moved")
  expect tab.value("Exact words") == ""
}

test "taps that an earlier version kept are dropped if they might now fall on another piece" {
  (at, offered) = each((1, "it"), (4, ""))
  tab = open_meeting()
  move(tab, `Call it "Spade", please.`)
  second(tab)
  fill_in_amendment(tab, ["please"], "now")
  tab.click("Back to the keys")
  subject = (tab.stored(:session, "drafts") else panic("no draft")).cut_text(`{"words"`).0
  taps = `"selection":{"first":` + "{at}" + `,"last":` + "{at}" + `},"placement":"instead"`
  tab.store(:session, "drafts", subject + `{"words":"now","name":"",` + taps + `}]]}`)
  tab.reload()
  (tapped, words) = offered_amendment(tab)
  expect tapped.join(" ") == offered and words == "now"

  fill_in_amendment(tab, [","], "now")
  tab.click("Back to the keys")
  tab.reload()
  expect offered_amendment(tab).0.last() == ","
}
