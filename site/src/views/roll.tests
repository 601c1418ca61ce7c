import sim
import test_tabs { BrowserTab, becomes_true, css, role, wait }
import ../testing/keypad { adjourn, lit_keys, so_far }
import ../testing/old_books { false_quorums }
import ../testing/opening { open_saved, open_with_quorum, open_with_shed }

with test_tabs

// The texts of chips or toasts, without the button that removes each.
fn labels(tab: BrowserTab, selector: Str) -> List<Text> {
  tab.texts(css(selector)).map(text => text.replace("×", "").trim())
}

fn complaints(tab: BrowserTab) -> List<Text> { labels(tab, "[data-kind=error]") }

fn complaint_about(entry: Str) -> Text {
  "“{entry}” isn’t a name by itself. Type it after the name, with no comma."
}

fn taken(tab: BrowserTab) -> List<Text> { labels(tab, ".chip") }
fn name_buttons(tab: BrowserTab) -> List<Text> { tab.texts(css(".names button")) }

test "a “Jr.” after a comma doesn't make up a quorum, and nor does a late “iii”" {
  tab = open_with_quorum(3)
  tab.type("Present", "Ana Ruiz, Bob Smith, Jr.")
  tab.click("Call to order")
  expect tab.is_visible("“Jr.” isn’t a name by itself. Type it after the name, with no comma.")
  expect not lit_keys(tab).contains("Moved")
  tab.click("Minutes")
  expect tab.is_visible("Present (2): Ana Ruiz, Bob Smith.")
  for label in ["Meeting", "Attendance"] { tab.click(label) }
  tab.type("Present", "Al Day, iii")
  tab.click("Record who’s here")
  expect tab.is_visible(complaint_about("iii"))
  expect tab.is_visible("Al Day arrived.") and lit_keys(tab).contains("Moved")
}

test "a name that ends in a suffix, or starts like one, is taken" {
  tab = open_with_quorum(3)
  tab.type("Present", "Bob Smith Jr., Bob Smith Sr., Ivy")
  tab.click("Call to order")
  expect complaints(tab).is_empty() and lit_keys(tab).contains("Moved")
  tab.click("Minutes")
  expect tab.is_visible("Present (3): Bob Smith Jr., Bob Smith Sr., Ivy.")
}

test "a suffix that an earlier meeting recorded isn't offered, or added by Add all" {
  tab = open_saved(false_quorums)
  members: List<Text> = ["Ana", "Ben", "Cy", "Di", "Ana Ruiz", "Bob Smith", "Al Day"]
  if each(false, true) {
    for label in ["Call to order", "Attendance"] { tab.click(label) }
  }

  expect name_buttons(tab) == members.map(name => "+ {name}") + ["Add all"]
  tab.click("Add all")
  expect taken(tab) == members and complaints(tab).is_empty()
}

// Every way to write a word in capitals and small letters, with and without a period.
fn spellings(word: Str) -> List<Text> {
  if word.is_empty() { return ["", "."] }
  spellings(word[1..]).flat_map(rest => [word[..1] + rest, word[..1].upper_ascii() + rest])
}

// Each of these is a member, however much it looks like a suffix.
const near_misses: List<Text> = [
  "Ivy", "Sri", "Liv", "V", "I", "IIII", "J.R.", "Junior", "Esq.", "Jr Smith", "Al Day III",
]

test "wherever names are entered, just the members are recorded, and each suffix is reported" {
  set_time_limit(120s)
  suffixes = spellings(each("jr", "sr", "ii", "iii", "iv"))
  tab = open_with_quorum(near_misses.size + 1)
  is_late = each(false, true)
  if is_late {
    for label in ["Call to order", "Attendance"] { tab.click(label) }
  }

  // The last entry is only ended by the click that records the roll.
  tab.paste("Present", (near_misses[1..6] + suffixes[2..] + near_misses[6..]).join(" ;\n") + "\n")
  tab.type("Present", " {suffixes[0]} , {near_misses[0]}, {suffixes[1]}")
  tab.click(if is_late { "Record who’s here" } else { "Call to order" })
  expect complaints(tab).sorted() == suffixes.map(it => complaint_about(it)).sorted()
  expect tab.is_visible("“We have no quorum: 11 present, and 12 needed.”")

  // So many toasts reach up over the keys, until they go by themselves.
  tab.hover(css("h1"))
  expect becomes_true(15s, () => complaints(tab).is_empty())
  tab.click("Attendance")
  expect taken(tab) == near_misses[1..] + near_misses[..1]
}

test "a suffix on a roll that an earlier version left half taken is refused at the call to order" {
  tab = open_with_quorum(3)
  tab.store(:session, "roll", `{"present":["Ana Ruiz","Bob Smith","Jr."]}`)
  tab.reload()
  tab.click("Call to order")
  expect complaints(tab) == [complaint_about("Jr.")]
  expect tab.is_visible("“We have no quorum: 2 present, and 3 needed.”")
}

test "with no roll, a suffix that moved old business isn't offered as a mover" {
  tab = open_saved(false_quorums.replace(`"quorum":3`, `"quorum":0`))
  for label in ["Call to order", "Take up Motion 1", "Seconded"] { tab.click(label) }
  expect name_buttons(tab).is_empty()
  tab.type("Seconded by", "Ana")
  for label in ["Record the second", "Tabled"] { tab.click(label) }
  expect name_buttons(tab) == ["Ana"]
}

test "a suffix that's on the open meeting's roll stays until it's removed, but no more are taken" {
  tab = open_saved(
    false_quorums.replace(",\n  [\"2027-03-02T09:00:00.000252Z\",\"adjourned\"]", "")
  )
  tab.click("Attendance")
  tab.type("Present", "Eve,")
  expect complaints(tab).is_empty()
  tab.type("Present", "Flo, Jr.")
  tab.click("Record who’s here")
  expect tab.is_visible("Eve arrived. Flo arrived.") and complaints(tab) == [complaint_about("Jr.")]
  for label in ["Attendance", "Remove: III", "Record who’s here"] { tab.click(label) }
  expect tab.is_visible("III left.")
  tab.click("Attendance")
  expect taken(tab) == ["Ana Ruiz", "Bob Smith", "Jr.", "Al Day", "Eve", "Flo"]
}

test "on a phone, the complaint is in sight and leaves the keys free" {
  set_time_limit(120s)
  tab = open_with_quorum(3)
  tab.resize(360, 740)
  tab.type("Present", "Ana Ruiz, Bob Smith, Jr.")
  tab.click("Call to order")
  wait(1s)
  toast = tab.bounding_box(css("[data-kind=error]"))
  expect 0.0 <= toast.y and toast.y + toast.height < tab.bounding_box(css(".keypad")).y
}

const spelling_comes_later = "Spelling is corrected under Minutes, after the meeting."

fn edit_name(tab: BrowserTab, name: Str, typed: Str) {
  tab.click(role(:button, name))
  tab.type("Present", typed)
  tab.press("enter")
}

test "mending a name under Attendance has nobody arrive or leave" {
  tab = open_with_shed()
  before = so_far(tab)
  tab.click("Attendance")
  edit_name(tab, "Ben Okafer", "Ben Okafor")
  expect complaints(tab) == [spelling_comes_later]
  expect taken(tab) == ["Ana Ruiz", "Ben Okafer", "Cy Marsh"]
  for label in ["Record who’s here", "Attendance", "Remove: Ben Okafer"] { tab.click(label) }
  tab.type("Present", "ben okafer")
  tab.click("Record who’s here")
  expect so_far(tab) == before

  tab.click("Attendance")
  tab.type("Present", "Ed Low,")
  edit_name(tab, "Ed Low", "Ed Lowe")
  for label in ["Remove: Cy Marsh", "Record who’s here"] { tab.click(label) }
  adjourn(tab)
  comings_and_goings =
    tab.texts(css("article p")).filter(line => line.contains("arrived") or line.contains("left"))
  expect comings_and_goings == ["Ed Lowe arrived. Cy Marsh left. (9:00 AM)"]
  for label in ["Meeting", "Add all"] { tab.click(label) }
  expect taken(tab) == ["Ana Ruiz", "Ben Okafer", "Cy Marsh", "Ed Lowe"]
}

const called_to_order: List<Text> = ["Ana Ruiz", "Ben Okafer", "Cy Marsh"]

const typed_names: List<Text> = [
  "Ana Ruiz", "Ben Okafer", "ben okafer", "Ben Okafor", "CY MARSH", "Ed Low", "Ed Lowe",
]

fn names_one_of(names: [Text], name: Str) -> Bool {
  names.any(other => other.lower_ascii() == name.lower_ascii())
}

// Takes one step at random under Attendance, and returns the names that should then be shown.
fn after_a_step(tab: BrowserTab, shown: [Text]) -> List<Text> {
  typed = sim.one_of(typed_names)
  if shown.is_empty() or Sim.below(4) == 0 {
    tab.type("Present", "{typed},")
    return if names_one_of(shown, typed) { shown } else { shown + [typed] }
  }

  name = sim.one_of(shown)
  others = shown.filter(other => other != name)
  match Sim.below(6) {
    0 => tab.click("Remove: {name}")
    1 => edit_name(tab, name, "")
    else => {
      edit_name(tab, name, typed)
      if typed == name { return shown }
      if names_one_of(called_to_order, name) {
        expect complaints(tab).has(spelling_comes_later)
        return shown
      }

      if not names_one_of(others, typed) { return others + [typed] }
    }
  }

  others
}

test "whatever is edited, only a member who's removed leaves, and only a new one arrives" {
  set_time_limit(120s)
  tab = open_with_shed()
  for _ in 0..20 {
    before = so_far(tab)
    tab.click("Attendance")
    var shown = called_to_order
    for _ in 0..5 {
      shown = after_a_step(tab, shown)
      expect taken(tab).size == shown.size and taken(tab).all(name => names_one_of(shown, name))
      shown = taken(tab)
    }

    arrived = shown.filter(name => not names_one_of(called_to_order, name))
    left = called_to_order.filter(name => not names_one_of(shown, name))
    line = (arrived.map(name => "{name} arrived.") + left.map(name => "{name} left.")).join(" ")
    tab.click("Record who’s here")
    expect so_far(tab) == if line.is_empty() { before } else { before + [line] }
    if not line.is_empty() { tab.click("Undo") }
    tab.reload()
  }
}

test "however an edit of a recorded name ends, it's refused" {
  set_time_limit(120s)
  typed = each("Ben Okafor", "BEN OKAFER", "Cy Marsh", "Jr.")
  tab = open_with_shed()
  before = so_far(tab)
  for label in ["Attendance", role(:button, "Ben Okafer")] { tab.click(label) }
  tab.type("Present", typed)
  if each(some("enter"), some("tab"), some(","), none) is some(key) { tab.press(key) }
  tab.click("Record who’s here")
  expect complaints(tab) == [spelling_comes_later] and so_far(tab) == before
}

test "a member can be removed while another's name is open for editing" {
  tab = open_with_shed()
  for label in ["Attendance", role(:button, "Ben Okafer")] { tab.click(label) }
  tab.type("Present", each("Ben Okafer", "Ben Okafor"))
  for label in ["Remove: Cy Marsh", "Record who’s here"] { tab.click(label) }
  expect so_far(tab).last() == "Cy Marsh left."
}
