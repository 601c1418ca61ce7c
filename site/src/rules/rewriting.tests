// Random corrections and approvals, compared with a plain model that has no layer of corrections.
// It rewrites a meeting's own events, and its minutes are those of a meeting that went that way.
import json
import messages
import sim
import ../testing/books { march_book, march_first, spring_book }
import ./book { Book, RespellingRefusal }
import ./corrections { Correction }
import ./day { Day }
import ./event { Event, Point }
import ./meeting { Meeting, Opening }
import ./names { BadName }
import ./report
import ./vote { Tally }

with Intl = messages.English {}

const typed_names: List<Text> = [
  "Ana Ruiz", "ana ruiz", "Ben Okafer", "Ben Okafor", "Ed Lowe", "Gus", "GUS", "Flo", "", "Jr.",
  "Tan, Flo",
]

const settled_shed = "That we by a green shed."

data Model { opening: Opening, events: List<Event>, shed: Text = settled_shed }

fn Model.minutes(self) -> Text {
  var meeting = Meeting(@opening)
  for event in @events { meeting.record(@opening.at, event) }
  text = report.write(meeting).plain_text()
  if @shed == settled_shed { return text }
  text
    .replace("amended: {settled_shed}", "amended: {@shed}")
    .replace("red shed.\n", "red shed. As recorded: {settled_shed}\n")
}

fn is_same(a: Str, b: Str) -> Bool { a.lower_ascii() == b.lower_ascii() }

fn is_a_name(name: Str) -> Bool { name is not "" | "Jr." | "Tan, Flo" }

fn Model.rename(edit self, renamed: fn(Text) -> Text) {
  @opening.present = @opening.present.map(name => renamed(name))
  (@opening.chair, @opening.secretary) = (renamed(@opening.chair), renamed(@opening.secretary))
  for edit business in @opening.brought_forward {
    business.motion.mover = renamed(business.motion.mover)
    business.motion.seconder = business.motion.seconder.map(name => renamed(name))
  }

  @events = @events.map(event => match event {
    :moved(proposal, mover) => Event.moved(proposal, renamed(mover))
    :seconded(name) => :seconded(renamed(name))
    :point_raised(point) => :point_raised(Point { ..point, raised_by: renamed(point.raised_by) })
    :attendance(came, went) => :attendance(came.map(it => renamed(it)), went.map(it => renamed(it)))
    else => event
  })
}

fn Model.knows(self, wanted: Str) -> Bool {
  var marked = copy self
  marked.rename(name => if name != "" and is_same(name, wanted) { "?" } else { name })
  marked != self
}

// Each of these makes a correction in the model, and returns it with whether it's allowed.
fn respell(edit model: Model) -> (Correction, Bool) {
  (name, typed) = (sim.one_of(typed_names), sim.one_of(typed_names))
  is_free = is_same(name, typed) or not model.knows(typed)
  is_allowed = model.knows(name) and is_a_name(typed) and is_free
  model.rename(it => if is_same(it, name) { typed } else { it })
  (:spelling(name, typed), is_allowed)
}

fn change_the_roll(edit model: Model) -> (Correction, Bool) {
  name = sim.one_of(typed_names)
  came_or_went = model.events.any(event => {
    event is :attendance(came, went) and (came + went).any(it => is_same(it, name))
  })

  if model.opening.present.find(name) is some(at) {
    _ = model.opening.present.remove(at)
    return (:roll([], [name]), not came_or_went)
  }

  if model.opening.present.any(it => is_same(it, name)) { return (:roll([name], []), true) }
  model.opening.present.push(name)
  (:roll([name], []), is_a_name(name) and not came_or_went)
}

fn change_an_event(edit model: Model) -> (Correction, Bool) {
  (step, typed) = (Sim.below(model.events.size), sim.one_of(typed_names))
  moved_before = model.events[..step].count(event => event is :moved(_, _))
  match copy model.events[step] {
    :moved(proposal, _) => {
      model.events[step] = :moved(proposal, typed)
      (:text(:mover(moved_before), typed), true)
    }
    :seconded(_) => {
      model.events[step] = :seconded(typed)
      (:text(:seconder(moved_before - 1), typed), true)
    }
    :noted(_) => {
      model.events[step] = :noted(typed)
      (:text(:words(step), typed), typed != "")
    }
    :point_raised(point) if Sim.below(2) == 0 => {
      model.events[step] = :point_raised(Point { ..point, raised_by: typed })
      (:text(:raiser(step), typed), true)
    }
    :point_raised(point) => {
      model.events[step] = :point_raised(Point { ..point, words: typed })
      (:text(:words(step), typed), typed != "")
    }
    :voted(:counted(_, _)) => {
      tally = Tally { ayes: u32(Sim.below(6)), noes: u32(Sim.below(3)) }
      model.events[step] = :voted(:counted(tally, :majority))
      (:count(0, tally), tally.ayes > tally.noes)
    }
    else => (:text(:words(step), typed), false)
  }
}

fn change_something(edit model: Model) -> (Correction, Bool) {
  match Sim.below(8) {
    0..=1 => respell(edit model)
    2 => change_the_roll(edit model)
    3 => {
      model.opening.chair = sim.one_of(typed_names)
      (:text(:chair, model.opening.chair), true)
    }
    4 => {
      model.shed = sim.one_of([settled_shed, "That we buy a shed.", ""])
      position = Sim.below(4)
      (:text(:wording(position), model.shed), position == 0 and model.shed != "")
    }
    else => change_an_event(edit model)
  }
}

test "corrected minutes read as if the meeting had gone that way, until they're approved" (_: u16) {
  point = Event.point_raised(Point { raised_by: "gus", words: "Gus had the floor" })
  var book = march_book(more: [:attendance(["Gus"], []), point, :ruled(:well_taken)])
  march = copy book.meetings[0]
  var model = Model { opening: march.opening, events: march.entries.map(entry => entry.event) }
  var is_corrected = false, approval = ""
  for _ in 0..60 {
    if Sim.below(10) == 0 {
      // A fresh April takes the place of any other, and any approval goes with that.
      if book.meetings.get(1) is some(april) { book.discard(copy april.opening, april.approvals()) }

      book.call_to_order(march_first() + 24h * 35, "UTC", ["Ana", "Cy", "Di"])
      (is_corrected, approval) = (false, "")
      :seconded(seconder) = model.events[8] else panic("the plant sale was seconded")
      expect book.meetings[1].floor.questions[0].seconder == seconder
    } else if Sim.below(10) == 0 and book.approval_to_record(0) is some(offered) {
      book.record(march_first(), :approved(offered))
      approval =
        "Approved as {if is_corrected { "corrected" } else { "read" }} on April 5, 2027.\n\n"
    } else if Sim.below(4) == 0 {
      _ = book.undo()
      approval = ""
    } else {
      var changed = copy model
      (correction, is_allowed) = change_something(edit changed)
      later = copy book.meetings[1..]
      outcome = some(book.correct(0, march, correction)) catch _ { none }
      expect outcome == if is_allowed and approval == "" { some(changed != model) } else { none }
      expect book.meetings[1..] == later
      if outcome == true { (model, is_corrected) = (changed, true) }
    }

    signature = "{model.opening.secretary}, Secretary"
    book = json.decode<Book>(json.encode(book))
    expect report.write(book.meetings[0], stamp: book.stamp_on(0)).plain_text()
      == model.minutes().replace(signature, "{approval}{signature}")
  }
}

// A meeting as its minutes have it, and as it would be if approval didn't stop a respelling.
data Held { written: Model, meant: Model, is_approved: Bool }

fn Held.names_both(self, name: Str, typed: Str) -> Bool {
  @seat_of(name) is some(one) and @seat_of(typed) is some(other) and one != other
}

fn Held.seat_of(self, name: Str) -> Size? {
  @meant.attendance().find_where(it => is_same(it, name))
    else @written.attendance().find_where(it => is_same(it, name))
}

// In the spring's meetings, this is everyone who's named.
fn Model.attendance(self) -> List<Text> {
  @opening.present
    + @events.flat_map(event => if event is :attendance(came, _) { came } else { [] })
}

test "a respelling rewrites each meeting that isn't approved, and every roll" (_: u16) {
  approving = [Size(0), 1].filter(_ => Sim.below(2) == 0)
  var book = spring_book(approving: approving), secretary = "Di Patel"
  var held = List<Held>()
  for position, meeting in book.meetings {
    model = Model { opening: meeting.opening, events: meeting.entries.map(entry => entry.event) }
    held.push(Held { written: model, meant: model, is_approved: approving.has(position) })
  }

  for _ in 0..12 {
    (name, typed) = (sim.one_of(book.members()), sim.one_of(typed_names))
    before = copy book
    if not is_a_name(typed) {
      expect book.respell(name, typed) fails BadName(_)
      expect book == before
      continue
    }

    if held.first_where(it => it.names_both(name, typed)) is some(both) {
      expect book.respell(name, typed) fails RespellingRefusal.both_named(Day {
        at: both.written.opening.at,
        zone: "UTC",
      })

      expect book == before
      continue
    }

    was = copy held
    for edit it in held {
      it.meant.rename(other => if is_same(other, name) { typed } else { other })
      if not it.is_approved { it.written = it.meant }
    }

    if is_same(secretary, name) { secretary = typed }
    changed = [Size(0), 1, 2].filter(at => held[at].written != was[at].written)
    expect book.respell(name, typed) == if held == was { none } else { some(changed.size) }
    book = json.decode<Book>(json.encode(book))
    expect book.corrected == before.corrected + changed and book.club.secretary == secretary
    expect book.meetings.map(it => report.write(it).plain_text())
      == held.map(it => it.written.minutes())
    everyone = held.flat_map(it => it.meant.attendance())
    expect book.regulars() == Set.of(everyone).keys()
    expect book.members().map(it => it.lower_ascii())
      == Set.of(everyone.map(it => it.lower_ascii())).keys()
  }
}
