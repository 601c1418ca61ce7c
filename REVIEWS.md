# Reviews

## January 8, 2027, after "Respell a member"

Three small bugs. None loses data or breaks one of SPEC.md's three rules.

I read all of the code, and tried the page in the simulated browser and in Chromium:

- SPEC.md's rules, with a defeated amendment, two amendments postponed and taken up after a reload, a tie, markup in a wording, and the same motion twice.
- About 7,800 amendments among brackets, quotes and abbreviations, each drafted again as it is after Undo.
- Respelling beside approved minutes, a begun roll, a join, a reopening and a discard.
- Double clicks and double taps on 17 buttons at four screen sizes, backups that are cut short or aren't books, full storage, and other languages and time zones.
- A meeting of 300 motions, printed in dark mode, and a book of 520 meetings of 60 members. No step that I timed took a second.

### Bugs

**1. A period next to a bracket, a closing quote or a comma can't be tapped by itself, so an amendment strikes more than was meant.**

- Input: move and second `That we paint the shed (in red).` Press Amended, and strike `(in red)` by tapping its first and last pieces. Second that, and carry it.
- Right: `That we paint the shed.` Under "Periods", README.md says that a period which isn't an abbreviation's "is tapped by itself".
- Seen: the last piece is `).`, on one button. The motion becomes `That we paint the shed`, with no period, and the minutes say `To strike “(in red).”.` The preview does show this.
- Likewise, `That we rename the sale “Spring Fair”.` loses its period when the quoted name is replaced. In `That we hire Acme Inc., and pay them.`, `.,` is one button, so replacing `Acme Inc.` with `Bolt` gives `That we hire Bolt and pay them.`, with no comma.

**2. Approved minutes read differently in another browser.**

- Input: hold a meeting at 9:00 AM on March 1, 2027, and approve its minutes on May 3. Restore the backup in a browser set to American English, and in one set to British English.
- Right: the same text in both. README.md says that approved minutes "stay the same, word for word", and the ticket's case 3 wants the same minutes from a backup in another browser.
- Seen: one has `Monday, March 1, 2027`, `9:00 AM` and `Approved as read on May 3, 2027.` The other has `Monday, 1 March 2027`, `09:00` and `Approved as read on 3 May 2027.` Copy differs in the same way. The dates and times mean the same.

**3. Undoing a second doesn't fill its name in again.**

- Input: move a motion, press Seconded, type `Ben Okafer` and record it. Press Undo, and then Seconded.
- Right: `Ben Okafer` is in the field. README.md says that Undo "fills in its words, taps and name again so that you can mend a slip".
- Seen: the field is empty.

### For the owner to decide

Each of these was seen, and README.md or the ticket allows it or can be read that way.

- **Should two spellings in one set of approved minutes be joined on the roll?** With `Ben Okafor` and `Ben Okafer` both on March's roll, and March approved, respelling is refused with `Both names are in the minutes of March 1, 2027.` March can't be corrected, so the roll offers both until six more meetings have been held. That's the double count which the ticket set out to end.
- **Should the page warn when a respelled member is about to count twice?** Press Add all, respell Cy Marsh as `Cy March`, and press Add all again: five members count as six. The same happens on the next roll after respelling, reopening the latest meeting and pressing Redo.
- **Should Redo of a count follow a changed threshold?** Record 5 for and 4 against, press Undo, and set motions to need two thirds. The question says `Needs two thirds`, yet Redo gives `Carried with 5 for and 4 against.` README.md says both that Redo restores an event and that it's "held to today's rules".
- **Should a doubtful name on the roll get a warning?** `Ann Lee, PhD` counts as two toward the quorum, and `Bob Smith, Jr., Bob Smith, Sr.` as one.
- **Should a sentence in the middle of a motion keep its period?** In `That we meet at 7 p.m. Members bring food.`, replacing `p.m.` with `sharp` gives `That we meet at 7 sharp Members bring food.`
- **Should a book be refused if carried-over business doesn't match?** With the saved text edited by hand, April carries `That Ben buy a yacht.` as "Brought forward from the last meeting", though March postponed a shed. Nothing warns of it.
