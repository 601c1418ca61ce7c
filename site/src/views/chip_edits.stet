// MultiSelect reports that its options have changed, but not that one of them was edited. This
// works that out from its chips: an edit takes a chip away while it's typed, and then swaps that
// option for another, which may be chosen already.
import widgets/combobox { Option }

// `chips` is a selector for the field's chips.
pub helper chip_edits(chosen: List<Option>, chips: Str) {
  // The field is emptied just before it reports an entry, so `entered` keeps its previous text.
  var typed = ""
  var entered = ""

  pub fn hear_typing(text: Str) { (@entered, @typed) = (@typed, text) }

  // The option that a change to these options would edit, if it's an edit.
  pub fn edited_by(options: [Option]) -> Option? {
    dropped = try chosen.first_where(option => not options.has(option))
    is_being_typed = Window.find(chips, "").size < chosen.size and not @entered.is_blank()
    if is_being_typed or options.any(option => not chosen.has(option)) { dropped } else { none }
  }
}
