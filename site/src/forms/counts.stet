// The three fields of a counted vote, for recording one and for correcting one.
import ../rules/vote { Tally }

pub table Count | label: Str   | placeholder: Str? {
  ayes          | "For"        | none
  noes          | "Against"    | none
  abstentions   | "Abstaining" | "0"
}

// Each form ties the inputs itself. A vote's hold numbers, and quietly wait until they can be read.
// A correction's hold text, so that Save can say what's wrong.
pub view CountFields(input: view(Count), ...div) {
  <div class="counts" ...>
    for count in Count.all { <label>{count.label} input(count)</label> }
  </div>
}

// The counts are in the order of their fields, and only Abstaining can be left blank.
pub fn tally_of(counts: [u32?]) -> Tally? {
  Tally { ayes: try counts[0], noes: try counts[1], abstentions: counts[2] else 0 }
}
