# Reviews

## January 8, 2027, after "Respell a member"

Three small bugs. None loses data or breaks one of SPEC.md's three rules.

I read all of the code, and tried the page in the simulated browser and in Chromium:

- SPEC.md's rules, with a defeated amendment, two amendments postponed and taken up after a reload, a tie, markup in a wording, and the same motion twice.
- About 7,800 amendments among brackets, quotes and abbreviations, each drafted again as it is after Undo.
- Respelling beside approved minutes, a begun roll, a join, a reopening and a discard.
- Double clicks and double taps on 17 buttons at four screen sizes, backups that are cut short or aren't books, full storage, and other languages and time zones.
- A meeting of 300 motions, printed in dark mode, and a book of 520 meetings of 60 members. No step that I timed took a second.

### Bugs

**1. A period next to a bracket, a closing quote or a comma can't be tapped by itself, so an amendment strikes more than was meant.**

- Input: move and second `That we paint the shed (in red).` Press Amended, and strike `(in red)` by tapping its first and last pieces. Second that, and carry it.
- Right: `That we paint the shed.` Under "Periods", README.md says that a period which isn't an abbreviation's "is tapped by itself".
- Seen: the last piece is `).`, on one button. The motion becomes `That we paint the shed`, with no period, and the minutes say `To strike “(in red).”.` The preview does show this.
- Likewise, `That we rename the sale “Spring Fair”.` loses its period when the quoted name is replaced. In `That we hire Acme Inc., and pay them.`, `.,` is one button, so replacing `Acme Inc.` with `Bolt` gives `That we hire Bolt and pay them.`, with no comma.

**2. Approved minutes read differently in another browser.**

- Input: hold a meeting at 9:00 AM on March 1, 2027, and approve its minutes on May 3. Restore the backup in a browser set to American English, and in one set to British English.
- Right: the same text in both. README.md says that approved minutes "stay the same, word for word", and the ticket's case 3 wants the same minutes from a backup in another browser.
- Seen: one has `Monday, March 1, 2027`, `9:00 AM` and `Approved as read on May 3, 2027.` The other has `Monday, 1 March 2027`, `09:00` and `Approved as read on 3 May 2027.` Copy differs in the same way. The dates and times mean the same.

**3. Undoing a second doesn't fill its name in again.**

- Input: move a motion, press Seconded, type `Ben Okafer` and record it. Press Undo, and then Seconded.
- Right: `Ben Okafer` is in the field. README.md says that Undo "fills in its words, taps and name again so that you can mend a slip".
- Seen: the field is empty.

### For the owner to decide

Each of these was seen, and README.md or the ticket allows it or can be read that way.

- **Should two spellings in one set of approved minutes be joined on the roll?** With `Ben Okafor` and `Ben Okafer` both on March's roll, and March approved, respelling is refused with `Both names are in the minutes of March 1, 2027.` March can't be corrected, so the roll offers both until six more meetings have been held. That's the double count which the ticket set out to end.
- **Should the page warn when a respelled member is about to count twice?** Press Add all, respell Cy Marsh as `Cy March`, and press Add all again: five members count as six. The same happens on the next roll after respelling, reopening the latest meeting and pressing Redo.
- **Should Redo of a count follow a changed threshold?** Record 5 for and 4 against, press Undo, and set motions to need two thirds. The question says `Needs two thirds`, yet Redo gives `Carried with 5 for and 4 against.` README.md says both that Redo restores an event and that it's "held to today's rules".
- **Should a doubtful name on the roll get a warning?** `Ann Lee, PhD` counts as two toward the quorum, and `Bob Smith, Jr., Bob Smith, Sr.` as one.
- **Should a sentence in the middle of a motion keep its period?** In `That we meet at 7 p.m. Members bring food.`, replacing `p.m.` with `sharp` gives `That we meet at 7 sharp Members bring food.`
- **Should a book be refused if carried-over business doesn't match?** With the saved text edited by hand, April carries `That Ben buy a yacht.` as "Brought forward from the last meeting", though March postponed a shed. Nothing warns of it.

## January 8, 2027, a second look

Four more bugs. One loses a meeting, though it takes two tabs, and one puts a false line in the minutes. None breaks one of SPEC.md's three rules. The three bugs above weren't tried again, since the code hasn't changed.

I read the rules, forms and views, and used the built page in Chromium with keys, a mouse and touch, where the review above didn't:

- The roll's field: pasted lists, quotes, editing a name in place, a name left half typed, and members who come and go.
- Typing on after a form opens or closes, a held Enter, Japanese input, and counts that aren't whole numbers.
- Drafts beside interruptions, reloads and Undo.
- A stack of 12 questions that was tabled, taken up, postponed and finished at the next meeting.
- Archive's search, sorting and pages, over 40 meetings. The room's screen with long motions, and small and sideways phones.
- A killed browser, a frozen tab, the Back button, storage that was really full, and a backup from an unknown time zone.
- Amending a motion of 5,000 words, which kept up with typing.

### Bugs

**1. Restore erases a meeting that its question didn't count.**

- Input: with one adjourned meeting in the book, choose a backup of it under Restore a backup, and leave the question open. In a second tab, call a meeting to order and record a motion. Go back to the first tab, and press Restore.
- Right: the question counts both meetings, or the yes does nothing and the page says so, as it does for Reopen and Discard. She agreed to replace one meeting, which the backup has.
- Seen: the question still says `The backup has 1 meeting. It will replace the 1 here`. The new meeting and its motion are then gone for good.

**2. Mending a name under Attendance records that one member left and another arrived.**

- Input: call to order with `Ana Ruiz, Ben Okafer, Cy Marsh`. Press Attendance, and click Ben's name, which opens it for editing. Make it `Ben Okafor`, press Record who's here, and adjourn.
- Right: the name is respelled, or the edit is refused. Nobody came or went.
- Seen: the minutes say `Ben Okafor arrived. Ben Okafer left.` At the next roll, Add all gives four names for three members. Spelling of a name, Correct the roll and Respell a member each refuse to mend it, since the meeting now names both.

**3. A member who arrives late and leaves early isn't offered again.**

- Input: call to order with `Ana Ruiz, Ben Okafer, Cy Marsh`. Under Attendance, record that `Ed Lowe` arrives, and later that Ed and Cy leave. Adjourn, and press Add all on the next roll.
- Right: four names. Ed was at the meeting, and both a latecomer who stays and a member who leaves early are offered.
- Seen: Ana, Ben and Cy, with no Ed, though Respell a member lists him. Attendance doesn't offer him either, if he comes back to the same meeting.

**4. Some half-entered motions don't wait through a reload or an interruption.**

- Input: move and second `That we buy a red shed.` Press Amended, tap `red` to strike it, and tap a mover. The form is now ready to record. Reload, and press Amended.
- Right: the tap and the mover are still there. README.md says that a half-typed motion "waits through an interruption or a reload, with its taps and name".
- Seen: both are gone. A point of order loses them too.
- Likewise, type `the finance comm` under Referred, go back to the keys, and carry an amendment to that motion. Referred then opens empty. README.md only ties a half-typed amendment to one wording.

### For the owner to decide

Each of these was seen, and README.md allows it or doesn't say.

- **Should ordinary typing be able to record things?** Press S, type `Ben Okafer` and press Enter, without first clicking the name's field. That records a second with no name, and then an amendment, `To insert “fer” at the end.` Press V and type `2 5`, and the motion is `Carried by voice vote.` In a note, pressing Enter and going on with `Visitors gave a talk.` moves to table the pending motion. Each shows under "So far", and can be undone.
- **Should the page keep warning while it can't save?** With storage full, it says `Your changes couldn't be saved on this device.` Once that's dismissed, it records votes and writes the minutes with no further word, and a reload loses all of that. Meanwhile the room's screen goes on showing a question that has been settled.
- **Should a starting point under Rules ask first?** One click on Standard replaces the club's own rules for motions, such as two thirds to carry, with no question and no way back.
- **Should Undo or a draft fill in the form?** Record a note, begin a second, go back to the keys and undo the first. Note opens with the second's words, and recording those ends Redo, so the first has to be retyped. README.md promises both.
- **Should a motion keep its line breaks?** Pasted as a numbered list, one becomes `That dues be: 1. Adults 20 2. Children 5 3. Families 30`.
- **Should a stray quote on the roll get a warning?** `Ana Ruiz, Robert "Bob Smith, Cy Marsh, Di Patel` counts as two, since the commas after the quote don't separate names.
- **Should two meetings on one day be told apart?** Both await approval as `Minutes of January 8, 2027`, with no time.
- **Should the room's screen shrink a long motion to fit?** At 1920 by 1080, the end of a motion of 228 words is off the screen until someone scrolls that tab.
