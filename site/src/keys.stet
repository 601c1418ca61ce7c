// The keys of the keypad, in the order that they're laid out.
import icons
import ./rules/meeting { Phase }
import ./rules/procedure { Step }

pub table PadKey | label: Str       | icon: icons.Drawing      | step: Step              | letter: Str {
  moved          | "Moved"          | icons.hand               | :propose(:main)         | "m"
  seconded       | "Seconded"       | icons.users              | :second                 | "s"
  amended        | "Amended"        | icons.pen_line           | :propose(:amendment)    | "a"
  voted          | "Voted"          | icons.vote               | :vote                   | "v"
  postponed      | "Postponed"      | icons.calendar_clock     | :propose(:postpone)     | "p"
  referred       | "Referred"       | icons.forward            | :propose(:refer)        | "r"
  tabled         | "Tabled"         | icons.inbox              | :propose(:lay_on_table) | "t"
  close_debate   | "Close debate"   | icons.message_square_off | :propose(:close_debate) | "c"
  withdrawn      | "Withdrawn"      | icons.circle_x           | :withdraw               | "w"
  no_second      | "No second"      | icons.user_x             | :lapse                  | "x"
  point          | "Point of order" | icons.circle_alert       | :raise_point            | "o"
  ruled          | "Ruled"          | icons.scale              | :give_ruling            | "o"
  recess         | "Recess"         | icons.coffee             | :declare_recess         | "b"
  resumed        | "Resumed"        | icons.play               | :resume                 | "b"
  note           | "Note"           | icons.sticky_note        | :note                   | "n"
  attendance     | "Attendance"     | icons.clipboard_list     | :take_attendance        | "h"
  adjourn        | "Adjourn"        | icons.gavel              | :declare_adjourned      | "j"
}

// A recess or an adjournment can be moved from the same key that declares it.
pub fn PadKey.can_take(self, step: Step) -> Bool {
  step == @step or (self, step) is (:recess, :propose(:recess)) | (:adjourn, :propose(:adjourn))
}

// The key that ends an interruption takes the place of the one that began it.
pub fn keys_during(phase: Phase) -> List<PadKey> {
  PadKey.all.filter(key => match key {
    :point => phase is not :point_of_order(_)
    :ruled => phase is :point_of_order(_)
    :recess => phase is not :in_recess
    :resumed => phase is :in_recess
    else => true
  })
}
