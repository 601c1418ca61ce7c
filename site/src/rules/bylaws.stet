// The rules of order that a club can edit.
import json { Json }
import ./question { Kind }
import ./vote { Threshold }

pub data MotionRule {
  is_allowed: Bool = true,
  needs_second: Bool = true,
  is_amendable: Bool = true,
  threshold: Threshold = :majority,
}

pub data Bylaws {
  motions: Map<Kind, MotionRule>,
  // The members who have to be present for business. At 0, nobody needs to be counted.
  quorum: u32 = 0,
  may_withdraw_after_second: Bool = true,
}

Bylaws is Json

pub fn Bylaws.rule(self, kind: Kind) -> MotionRule { @motions.get(kind) else MotionRule {} }

pub table Preset | label: Str    | summary: Str {
  standard       | "Standard"    | "After Robert’s Rules, for an assembly."
  small_board    | "Small board" | "Nothing needs a second."
  simple         | "Simple"      | "One amendment at a time. No tabling, or closing debate."
}

pub fn Preset.motions(self) -> Map<Kind, MotionRule> {
  Map.of(Kind.all, kind => (kind, @rule(kind)))
}

fn Preset.rule(self, kind: Kind) -> MotionRule {
  MotionRule {
    is_allowed: not (self == :simple and kind is :lay_on_table | :close_debate),
    needs_second: self != :small_board,
    is_amendable: kind.has_words and not (self == :simple and kind == :amendment),
    threshold: if kind == :close_debate { :two_thirds } else { :majority },
  }
}

pub fn Bylaws.standard() -> Bylaws { Bylaws { motions: Preset.standard.motions() } }
