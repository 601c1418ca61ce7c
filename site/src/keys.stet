// The keys of the keypad, in the order that they're laid out.
import icons
import ./rules/procedure { Step }

pub table PadKey | label: Str     | icon: icons.Drawing      | step: Step {
  moved          | "Moved"        | icons.hand               | :propose(:main)
  seconded       | "Seconded"     | icons.users              | :second
  amended        | "Amended"      | icons.pen_line           | :propose(:amendment)
  voted          | "Voted"        | icons.vote               | :vote
  postponed      | "Postponed"    | icons.calendar_clock     | :propose(:postpone)
  referred       | "Referred"     | icons.forward            | :propose(:refer)
  tabled         | "Tabled"       | icons.inbox              | :propose(:lay_on_table)
  close_debate   | "Close debate" | icons.message_square_off | :propose(:close_debate)
  withdrawn      | "Withdrawn"    | icons.circle_x           | :withdraw
  no_second      | "No second"    | icons.user_x             | :lapse
}
