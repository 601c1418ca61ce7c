// How a question is voted on, and whether that carries it.
import json { Json }

// The share of the votes cast that a question needs. An abstention isn't a vote cast.
pub table Threshold | label: Str       | in_a_sentence: Str {
  majority          | "Majority"       | "a majority"
  two_thirds        | "Two thirds"     | "two thirds"
  three_quarters    | "Three quarters" | "three quarters"
  unanimous         | "Unanimous"      | "a unanimous vote"
}

pub data Tally { ayes: u32, noes: u32, abstentions: u32 = 0 }

pub fn Tally.meets(self, threshold: Threshold) -> Bool {
  claim result
    == (@ayes > 0 and match threshold {
      :majority => @ayes > @noes
      :two_thirds => 3 * @ayes >= 2 * (@ayes + @noes)
      :three_quarters => 4 * @ayes >= 3 * (@ayes + @noes)
      :unanimous => @noes == 0
    })

  // Whatever the threshold, a tie or a minority never carries anything.
  claim if @ayes <= @noes { not result }

  @ayes >= @ayes_needed(threshold)
}

// The fewest ayes that would carry a question, out of this many votes cast.
pub fn Tally.ayes_needed(self, threshold: Threshold) -> Int {
  cast = Int(@ayes) + @noes
  share = match threshold {
    :majority => cast / 2 + 1
    :two_thirds => (2 * cast).ceil_div(3)
    :three_quarters => (3 * cast).ceil_div(4)
    :unanimous => cast
  }

  max(share, 1)
}

// A count keeps the threshold of its day, so a later change of rules can't overturn it.
pub type Vote = voice(is_carried: Bool) | consent | counted(tally: Tally, threshold: Threshold)
Vote is Json

pub fn Vote.is_carried(self) -> Bool {
  claim if self is :counted(tally, threshold) {
    result == tally.meets(threshold)
  } else {
    result == (self != :voice(false))
  }

  match self {
    :voice(is_carried) => is_carried
    :consent => true
    :counted(tally, threshold) => tally.meets(threshold)
  }
}

test "a count just meets its threshold, or just misses it" {
  expect Tally { ayes: 5, noes: 4, abstentions: 20 }.meets(:majority)
  expect not Tally { ayes: 5, noes: 5 }.meets(:majority)
  expect Tally { ayes: 6, noes: 3 }.meets(:two_thirds)
  expect not Tally { ayes: 7, noes: 4 }.meets(:two_thirds)
  expect Tally { ayes: 7, noes: 4 }.ayes_needed(:two_thirds) == 8
  expect not Tally { ayes: 0, noes: 0 }.meets(:unanimous)
}
