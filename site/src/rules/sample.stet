// A meeting to practice on, which is joined in the middle of an amendment.
import ./book { Book, Club }
import ./event { Event }
import ./question { Proposal }
import ./vote { Tally }
import ./wording { Passage }

const shed = "That the club spend up to $400 on a tool shed for the north plots."

pub fn practice_book(now: Moment, zone: Str) -> Book {
  members: List<Text> = [
    "Ada", "Bruno", "Carmen", "Dev", "Edith", "Farid", "Grace", "Hugo", "Imani",
  ]
  club = Club { name: "Larkspur Garden Club", chair: "Edith", secretary: "Imani" }
  var book = Book { ..Book(), club }
  book.call_to_order(now - 30m, zone, members)
  for step, event in events() {
    book.record(now - 28m + 2m * step, event) catch _ { panic("the sample is out of order") }
  }

  book
}

fn events() -> List<Event> {
  [
    :noted("The treasurer reported a balance of $1,840."),
    :moved(
      Proposal { kind: :main, words: "That the plant sale be held on the first Saturday in May." },
      "Grace",
    ),
    :seconded("Dev"),
    :voted(:counted(Tally { ayes: 7, noes: 1 }, :majority)),
    :moved(Proposal { kind: :main, words: "That the club keep two hives of bees." }, "Hugo"),
    :seconded("Ada"),
    :moved(Proposal { kind: :postpone, words: "the next meeting" }, "Farid"),
    :seconded("Carmen"),
    :voted(:voice(true)),
    :moved(Proposal { kind: :main, words: shed }, "Ada"),
    :seconded("Bruno"),
    :moved(replacement(shed, "$400", "$650"), "Carmen"),
    :seconded("Farid"),
  ]
}

fn replacement(text: Str, struck: Str, words: Str) -> Proposal {
  (before, some(after)) = text.cut_text(struck) else panic("the words to strike aren't there")
  Proposal { kind: :amendment, words, passage: Passage { before, struck, after } }
}
