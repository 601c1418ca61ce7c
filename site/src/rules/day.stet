// The day of a moment depends on where it's seen from, so it's kept with its meeting's time zone.
import locale

pub data Day { at: Moment, zone: Text }

// Such as "March 1, 2027", in the browser's own format.
pub fn Day.long_date(self) -> Text { locale.moment_date(@at, :long, @zone) }
