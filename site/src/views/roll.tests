import test_tabs { BrowserTab, css }
import ../helpers { false_quorums, lit_keys, open_saved, open_with_quorum }

with test_tabs

fn complaints(tab: BrowserTab) -> List<Text> {
  tab.screen().lines().filter(line => line.contains("by itself")).map(line => Text(line.trim()))
}

fn complaint_about(entry: Str) -> Text {
  "“{entry}” isn’t a name by itself. Type it after the name, with no comma."
}

fn taken(tab: BrowserTab) -> List<Text> { tab.texts(css(".chip > :first-child")) }
fn offered(tab: BrowserTab) -> List<Text> { tab.texts(css(".names button")) }

test "a “Jr.” after a comma doesn't make up a quorum, and nor does a late “iii”" {
  tab = open_with_quorum(3)
  tab.type("Present", "Ana Ruiz, Bob Smith, Jr.")
  tab.click("Call to order")
  expect tab.is_visible("“Jr.” isn’t a name by itself. Type it after the name, with no comma.")
  expect not lit_keys(tab).contains("Moved")
  tab.click("Minutes")
  expect tab.is_visible("Present (2): Ana Ruiz, Bob Smith.")
  for label in ["Meeting", "Attendance"] { tab.click(label) }
  tab.type("Present", "Al Day, iii")
  tab.click("Record who’s here")
  expect tab.is_visible(complaint_about("iii"))
  expect tab.is_visible("Al Day arrived.") and lit_keys(tab).contains("Moved")
}

test "a name that ends in a suffix, or starts like one, is taken" {
  tab = open_with_quorum(3)
  tab.type("Present", "Bob Smith Jr., Bob Smith Sr., Ivy")
  tab.click("Call to order")
  expect complaints(tab).is_empty() and lit_keys(tab).contains("Moved")
  tab.click("Minutes")
  expect tab.is_visible("Present (3): Bob Smith Jr., Bob Smith Sr., Ivy.")
}

test "a suffix that an earlier meeting recorded isn't offered, or added by Add all" {
  tab = open_saved(false_quorums)
  members: List<Text> = ["Ana", "Ben", "Cy", "Di", "Ana Ruiz", "Bob Smith", "Al Day"]
  if each(false, true) {
    for label in ["Call to order", "Attendance"] { tab.click(label) }
  }

  expect offered(tab) == members.map(name => "+ {name}") + ["Add all"]
  tab.click("Add all")
  expect taken(tab) == members and complaints(tab).is_empty()
}
