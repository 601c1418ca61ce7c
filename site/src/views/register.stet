// Every main motion of every meeting, to answer "What did we decide about that?".
import fields
import locale
import extra/data_table
import ../rules/meeting { Meeting }
import ../rules/minutes { outcome }
import ../screens

pub data MotionRow {
  meeting: Size,
  position: Size,
  date: Moment,
  day: Text,
  wording: Text,
  mover: Text,
  outcome: Text,
}

pub MotionRow is fields.Fields

pub view Register(meetings: List<Meeting>) {
  live rows = motion_rows(meetings)
  live columns = [
    data_table.column("wording", "Motion"),
    data_table.column("mover", "Moved by"),
    data_table.column("outcome", "Outcome", filter: true),
    data_table.column("date", "In the minutes of", searchable: false),
  ]
  live table = data_table.table(@rows, row => "{row.meeting}/{row.position}", @columns)

  <section class="paper stack">
    <h2>"Every motion"</h2>
    if @rows.is_empty() {
      <p class="muted">"Once something has been moved, you can look it up here."</p>
    } else {
      <data_table.DataTable table={@table} label="Motions">
        view cell(row, field) {
          match field {
            "wording" => <span class="wording">{row.wording}</span>
            "date" => <button class="link" on.click={screens.show_minutes(row.meeting)}>
              {row.day}
            </button>
            else => <span class="brief">{@table.cell_text(row, field)}</span>
          }
        }
      </data_table.DataTable>
    }
  </section>
}

// The newest come first. A motion that was carried over is listed just where it got to last.
fn motion_rows(meetings: [Meeting]) -> List<MotionRow> {
  var rows = List<MotionRow>()
  for index, meeting in reverse meetings {
    date = meeting.opening.at
    day = locale.moment_date(date, zone: meeting.opening.zone)
    for position, question in reverse meeting.floor.questions {
      is_listed_later = question.is_unfinished() and index < meetings.size - 1
      if question.kind() != :main or is_listed_later { continue }
      rows.push(MotionRow {
        meeting: index,
        position,
        date,
        day,
        wording: meeting.corrected_text(:wording(position)) else question.wording,
        mover: meeting.corrected_question(position).mover,
        outcome: outcome(question.status).label,
      })
    }
  }

  rows
}
