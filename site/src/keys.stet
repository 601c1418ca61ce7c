// The keys of the keypad, in the order that they're laid out.
import icons
import ./rules/meeting { Phase }
import ./rules/procedure { Step }

pub table PadKey | label: Str       | icon: icons.Drawing      | step: Step {
  moved          | "Moved"          | icons.hand               | :propose(:main)
  seconded       | "Seconded"       | icons.users              | :second
  amended        | "Amended"        | icons.pen_line           | :propose(:amendment)
  voted          | "Voted"          | icons.vote               | :vote
  postponed      | "Postponed"      | icons.calendar_clock     | :propose(:postpone)
  referred       | "Referred"       | icons.forward            | :propose(:refer)
  tabled         | "Tabled"         | icons.inbox              | :propose(:lay_on_table)
  close_debate   | "Close debate"   | icons.message_square_off | :propose(:close_debate)
  withdrawn      | "Withdrawn"      | icons.circle_x           | :withdraw
  no_second      | "No second"      | icons.user_x             | :lapse
  point          | "Point of order" | icons.circle_alert       | :raise_point
  ruled          | "Ruled"          | icons.scale              | :give_ruling
  recess         | "Recess"         | icons.coffee             | :declare_recess
  resumed        | "Resumed"        | icons.play               | :resume
  note           | "Note"           | icons.sticky_note        | :note
  attendance     | "Attendance"     | icons.clipboard_list     | :take_attendance
  adjourn        | "Adjourn"        | icons.gavel              | :declare_adjourned
}

// The key that ends an interruption takes the place of the one that began it.
pub fn keys_during(phase: Phase) -> List<PadKey> {
  PadKey.all.filter(key => match key {
    :point => phase is not :point_of_order(_)
    :ruled => phase is :point_of_order(_)
    :recess => phase is not :in_recess
    :resumed => phase is :in_recess
    else => true
  })
}
