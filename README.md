# Motions and Minutes

This is a keypad for a club's secretary. It follows motions, amendments and interruptions through a meeting, always shows the exact wording that's up for a vote, and writes the minutes. It's a web page with no server, so the minute book stays in your browser.

It's written in Stet, whose pages are experimental, and has only been tried in Chromium.

    stet run --watch    # serves the page at http://127.0.0.1:8080, and needs Node 22.15 or later
    stet prove          # proves the claims
    stet test           # runs the tests, a few of which need Chromium

## Taking a meeting's minutes

Tap a key as each thing happens, or press its letter. The keys that your club's rules allow are lit, and a dark one says why if you press it. Here's a whole meeting.

1. Type `Garden Club` under Club and `Ana, Ben, Cy` under Present, and press **Call to order**.
2. Press **Moved**, type `That we buy a red shed.`, tap Ana, and press **Record the motion**.
3. Press **Seconded**, and tap Ben.
4. Press **Amended**, tap `red`, type `blue`, tap Cy, and press **Record the amendment**.
5. Press **Seconded**, and tap Ana.
6. Press **Voted** and **Carried**. The question is now `That we buy a blue shed.`
7. Press **Voted** and **Carried** again.
8. Press **Adjourn**, and then **Adjourn, and write the minutes**.

**Copy** then gives you this, with your own date and times. You can also download or print it.

```
Garden Club: Minutes
Monday, March 1, 2027

The meeting was called to order at 9:00 AM.

Present (3): Ana, Ben, Cy.

Motion 1, as amended: That we buy a blue shed.
Moved by Ana, seconded by Ben. As first moved: That we buy a red shed.
Carried by voice vote.

    Amendment 1.1: To strike “red” and insert “blue”.
    Moved by Cy, seconded by Ana.
    Carried by voice vote.

The meeting adjourned at 9:00 AM.

Business carried over: none.
```

"So far" lists what you've recorded, and **Undo** takes back a slip. **Try a practice meeting** lets you learn in a separate book, whose minutes say that they're practice.

- **Rules** sets which motions are allowed, what needs a second, what can be amended, the vote that each needs, and the quorum.
- **Attendance** records who arrives and leaves, and **Show the room** opens the question in large type, in a second tab.
- **Correct**, under Minutes, mends a meeting's minutes until a later meeting presses **Approve**.
- **Archive** searches past motions, respells a member, and saves or restores a backup. Save one after each meeting, since there's no other copy.

## What's proved

The three rules in [SPEC.md](SPEC.md) are proved, whatever the club's own rules say.

1. **An amendment is settled or withdrawn before its motion comes to a vote.** The question then returns to the one that it amended.
2. **A defeated amendment leaves the wording unchanged, character for character.** Only a carried one changes a wording, and only that of the question that it amends. Outside the passage that it strikes, it changes only the spaces and periods that the first paragraph of [Amendments and punctuation](#amendments-and-punctuation) gives, or that an [earlier version](#earlier-versions) would have.
3. **Every motion appears in the minutes once, with its outcome or marked unfinished.** Its paragraph gives its result, any votes for and against, and a main motion's exact wording, with the one that it was settled in if that's been corrected. The text to copy has each paragraph once.

These are proved too.

- **Steps.** A step is recorded just when it's in order and fits the question on the floor, unless it's an approval that's out of date. A refused one changes nothing. No step loses a motion, settles any but the top one, or changes the outcome or wording of one that's settled.
- **Votes.** A vote is allowed just when there's a question with any second that it needs, nothing is interrupting, and there's a quorum, which recessing and adjourning don't need. A count carries just when it meets the threshold that's recorded with it, and a tie never does.
- **The club's rules.** A kind of motion that's turned off can't be recorded. In session, only the quorum and the rules on seconds and withdrawal keep the top question from being withdrawn or marked as not seconded. Without a quorum, no main motion or question about one is settled, except by the chair's ruling or by withdrawing what nobody has seconded. The chair can always adjourn, once any point of order is ruled on.
- **Amendments.** Beyond the pieces that were picked to replace, an amendment strikes only spaces and periods. Its preview, less the struck words, is the wording that the vote adopts, even when it has an amendment of its own and both carry.
- **Unfinished business.** Postponing, referring or tabling takes all of that business off the stack, and a result only says that it was put off if that meeting voted so. Each unfinished main motion waits once in the next meeting, with the same wording and open amendments, and nothing else arrives there.
- **Going back.** Replaying a meeting's steps gives the very same meeting. Undo puts it back as it was before the last step, and recording that step again restores it, less any corrections. Undo never reopens a meeting, and reopening takes back only the adjournment and any corrections. Recording, Undo, reopening and calling to order leave earlier meetings and the club's rules alone.
- **Asking first.** The page only reopens, discards or restores after a yes. It reopens just when that meeting is still the latest and unchanged, and restores just when the book is the one that was asked about.
- **Correcting.** A correction never adds or loses a motion or a second, or changes an outcome, the wording of unfinished business, another meeting or an approval. A count is taken just when it gives the same result.
- **Respelling.** It changes no wording, note, point, count, outcome or approval, nor the size of an opening roll. It's one correction of each meeting that it changes, and counts just those. It's refused while a meeting is open, and a refused respelling or correction changes nothing.
- **Approving.** It's in order just in session, with an open floor and a quorum. Minutes are approved just while a later meeting's record says so. They can't then be approved again, corrected or respelled, and no step, call to order, Undo, reopening or discarding changes what they record.

Most proofs say nothing about a step that stops on an internal error or runs out of memory. Undo, reopening and calling to order are proved not to have such an error. Stet's proofs about pages, such as asking first, are experimental.

## What's only tested

The proofs begin with what's recorded in the book, and any rule that isn't named above is only tested. These are the main gaps.

- **Keys and forms** are tested to record what was tapped and typed, in the right book and with the club's threshold, and dialogs to name the right meeting and book. So is splitting a wording into pieces, and telling an abbreviation from the end of a sentence.
- **Procedure** is tested for when each kind of motion can be moved, which outranks which, and that it uses the rule that's set for that kind.
- **Who's present** is tested to be the roll that was taken, even after a respelling. The quorum is only proved to count the recorded names.
- **The rest of the minutes** is tested: names, numbers, dates, notes, the order of paragraphs, the sentences that state amendments and procedure, corrected text, and all that follows the adjournment. So are the mover, seconder and reason that carried-over business keeps.
- **Saving** is tested, with backups, half-typed forms, Redo and books from earlier versions. So is **all that the page draws**, though no test sees a printout's page breaks or colors, or the browser's print dialog.

Random meetings, corrections and amendments are also compared with plain models, in model.tests, rewriting.tests, periods.tests and marks.tests.

## The rules

### These must always hold

- The three rules in SPEC.md hold, and the wording that a main motion was settled in is always in its minutes, character for character.
- An amendment never strikes a comma, bracket or quote that wasn't picked.
- While a form is open, letters, digits and spaces never record anything, unless you've moved to a button and press Space.
- Approved minutes stay the same, word for word, for as long as their approval stands. The one limit is that dates and times follow the browser's format, so another may give "1 March 2027" for "March 1, 2027".
- A correction never adds or loses a motion, or changes an outcome, the wording of unfinished business, or another meeting's minutes.
- Respelling never changes a wording, a count, an outcome, or how many were present at a meeting. One that's refused changes nothing anywhere.
- Restore replaces only the book that you were asked about, and unsaved changes always have a warning showing.

### Procedure

The page knows a small part of Robert's Rules.

- Only the top question can be withdrawn. An amendment can be amended in the words that it inserts, but no deeper. One that gets no second, or is ruled out of order, counts as settled.
- A voice vote is recorded as the chair declares it. In a count, abstentions aren't votes cast, and more votes than members present only gets a warning.
- Without a quorum, a question whose vote would need one can't be marked as not seconded, or withdrawn once it's seconded. The chair can always rule it out of order.
- Postponed, referred and tabled motions are taken up without a vote whenever the floor is open. Until they're settled they're carried over, and appear once in each meeting's minutes.
- Old business that's never reached reads "Unfinished. Not taken up.", as do its amendments. It's carried over as "Not taken up. At an earlier meeting: " and the old reason, though the waiting list gives just that reason.
- A motion about procedure that's pending at adjournment is marked unfinished, and isn't carried over. Closing debate applies to one question, and lapses at adjournment.
- Picking a starting point under Rules replaces the rules for motions at once, without asking.
- A time in the minutes gives its day if that isn't the day of the call to order.
- The room's screen has to be in the same browser, shows only what's saved, and doesn't shrink a long motion to fit.

### Typing and going back

- In a form, letters, digits and punctuation go to the first field unless you're in another, and a space before them is ignored. Enter records it. **Once a form closes, letters are keys again,** so typing on after Enter can open another form or record something.
- A wording is kept on one line with single spaces, so a pasted list loses its line breaks.
- A half-typed motion, point or note outlasts an interruption or a reload, with its taps and name, until that tab closes or the next meeting begins. That takes some typed words, so an amendment that only strikes isn't kept. An amendment, referral, postponement or point is only offered for the wording that it was begun on.
- The roll before a meeting outlasts a reload too. A half-entered count, correction or change of attendance doesn't.
- Undo goes back one step at a time, even after a reload. It fills in that step's words, taps and name again, unless the form has half-typed words or the name is a seconder's. That offer and Redo last until the next reload, step or correction.
- Redo is held to today's rules on what's in order, but a count keeps its threshold.
- Only the latest meeting can be reopened or discarded. Reopening drops its corrections, and discarding takes back its approvals, as each question says. After reopening, Redo adjourns at the first time, and adjourning afresh records a new one.

### Amendments and punctuation

An amendment adds a space where its words would run into their neighbors, but none just inside a bracket or a quote. It adds a period only at the very end, if there's no ".", "!" or "?" there. Where its words end with a period just before another, one serves for both.

- Each of `. , ; : ! ? ( ) [ ] “ ” "` at either end of a word is a piece to tap. "..." is one piece, and so is ".5". Any other character is part of its word, including single quotes and braces.
- A straight quote opens if it starts a word, and closes if it ends one. One that's typed by itself goes on the piece that was tapped.
- Letters with two or more periods, such as "p.m.", "Ph.D.", "7p.m." or "non-U.S.", are one piece with their last period. A main motion that ends in one keeps a final period when that's replaced, struck or added to, unless the new words end with "!" or "?".
- Striking the words between a ".", "!" or "?" and a period strikes that period too, as do new words that end with "!" or "?" just before one. New words lose a starting period just after one of those marks.

The page goes by spelling and not by sense, so check the preview in these cases.

- The period of "Inc." or "St." is a piece of its own, and a web address that ends a sentence counts as an abbreviation.
- If "p.m." ends a sentence in the middle of a motion, or inside a quote or bracket, that sentence's period goes with it. Type one after the new words.
- With nothing tapped, words that start with a capital and end with ".", "!" or "?" become a new sentence, unless they're just an abbreviation. For "Tuesday at 7 p.m.", use Insert after.
- Striking just the marks and space between two words, such as `) (` or `", "`, runs the words together. Strike each mark by itself.
- If an amendment is itself amended to start with a closing mark or end with an opening one, the motion keeps its own space beside that. It also keeps a starting period just after "p.m.", and a period that follows its "!" or "?".

### Names and attendance

- Names are optional, and a mover can second. The club and its officers are fixed at the call to order, until the minutes can be corrected.
- One name in any capitals is one member, so two members with one name have to be told apart.
- On a roll, a comma separates names, unless it follows a double quote that's still open. So "Smith, Bob", "Ann Lee, PhD" and "Al Day, V" each count as two, and "Bob Smith Jr." is typed without one.
- An entry that's only Jr, Sr, II, III or IV, in any capitals and with or without a period, is refused with a message and never offered to tap. The names around it are taken.
- A roll offers those who were at the start or the end of any of the last six meetings. Someone who both came late and left early has to be typed again.
- Under Attendance, a recorded name can be removed or wholly erased, but any other edit is refused, even of its capitals. Removing it and typing it again in other capitals records nothing, and typing another name is a departure and an arrival.

### Correcting and approving

Only these can be corrected, once a meeting has adjourned, and every refusal says why.

| What | Limits |
|-|-|
| The club, an officer, or who moved, seconded or raised something | It may be blank. This doesn't change what the next call to order is filled in with. |
| A note or a point of order | It can't be blank. |
| A member's spelling, wherever that meeting names them outside a wording, note or point | It can't be blank, a lone "Jr.", have a comma, or be anyone else whom the meeting names in any role. To make a stray "Ben Okafr" match the roll, correct that mover. |
| The opening roll | Its usual rules hold, and added names go last. Someone who arrived or left can't be added or removed. Votes stand, whatever the roll becomes. |
| A count | It has to give the same result, under its own threshold. |
| A main motion that this meeting settled | It can't be blank. Its history ends with "As recorded: " and the settled wording, until that's typed back. |

- Corrections leave no other mark, and saving what's already there isn't one. Archive and the next roll follow them, and carried-over business takes its names as they stand at the next call to order.
- An open meeting lists the minutes that await approval, newest first, and folds away any beyond three. They go by date, so two meetings on one day look alike.
- Approving needs no motion or vote. Both meetings' minutes record it, "as corrected" if there's been a correction since the approving meeting was called to order, and otherwise "as read". A correction that's typed back counts for that, though it leaves nothing for reopening to drop.
- If Undo or discarding takes an approval back, the minutes await approval again, and keep their corrections.

### Respelling a member

- Respelling corrects a member's spelling in each meeting of the book that's showing, and on the next roll and among the next officers. It offers everyone whom that book names, in alphabetical order, including those officers. It's dark while a meeting is open.
- **Approved minutes keep the old spelling,** as the form says. The roll and the form offer just the new one. If the approval is taken back, the roll keeps the new, and the old can be picked again to mend those minutes.
- The page says how many meetings changed, which is 0 if only the officers or the roll did. If nothing did, it says "Nothing to respell."
- A blank, a comma or a lone "Jr." is refused. A spelling that the book already has joins the two, unless one meeting names both, and then the refusal gives the earliest such date. Approved minutes count for that under either spelling, so the roll may offer both for six more meetings.
- A roll that's already begun stays as it is, so Add all can count that member twice. So can the next roll, if a respelled meeting is reopened.

### Saving, and other tabs

- If the book or a practice book can't be saved, as when storage is full, every screen of that tab says "Not saved on this device. Save a backup under Archive before closing this page." The warning can't be dismissed, isn't printed, and goes once a later change is saved. Recording carries on, and a backup has all of the club's book, though Archive offers none during practice.
- A half-typed form or roll that can't be saved gets no warning, and is lost at a reload.
- If another tab saves while this one has unsaved changes, this one keeps its own and never saves over the other's, so its warning stays. Save a backup, and then reload.
- Restore replaces the whole book, so a backup from the middle of a meeting comes back with it open. If the saved book can't be read, Archive offers its text to save, and restores that once it's mended.
- A book is checked as it's read, by replaying each meeting, and is refused if a corrected count would overturn a vote. That doesn't ask the club's rules, or whether each meeting starts with what the last one left. So an unfinished motion that's edited out of the next meeting by hand is still in the old minutes, but not in Archive.
- A yes is about the book that it was asked in. It does nothing, and the page says so, if another tab has changed what was asked about. For reopening, that's any change to the meeting, or a newer one. For discarding, it's a change in which meeting is latest, or in its approvals. For Restore, it's any change to the club's own book that hasn't been undone.
- Two tabs can correct one meeting, and the later save wins if it's the same thing. A correction is refused if its meeting has since been reopened, discarded or approved, and so is an approval that's out of date.
- A respelling goes by the book as it is when it's saved. It's refused if another tab has opened a meeting, or started or left practice.

### Earlier versions

- What an earlier version of the page recorded stands, even through Undo and Redo. That includes stray periods, spaces beside straight quotes, the passage that an open amendment strikes, a lone "Jr." that counted on a roll, and steps that would now be refused. Minutes from before approving existed are unapproved.
- An amendment that was half typed in an earlier version keeps its words, but loses taps that came after a mark.
- **Reload any open tabs when the page is updated.** An older version may be unable to read the book. When it saves, it may drop corrections and the roll's new spellings, or space straight quotes differently.

## The code

Everything is in site/src.

- rules/ has the procedure and its claims, with no vars or views. A meeting is saved as its events, and replayed from those. Its corrections are saved beside them, and overlay.stet lays them over the record.
- An amendment goes through pieces.stet, taps.stet, drafting.stet and wording.stet, and punctuation.stet says where its spaces go. Read earlier_versions.stet before you change any of them.
- desk.stet holds the book, and pad.stet, drafts.stet, pencil.stet and roster.stet hold the state of the forms. views/ has the screens, and forms/ has what they open.
- testing/ has the tests' helpers, by subject, and the books that earlier versions saved.

The page uses Stet's look, icons, tabs, dialog, toasts, shortcuts, combobox, uploads and data_table. It leaves these parts.

- **diff_view** works out a change from two texts, but an amendment has to be marked exactly as it was moved.
- **undo** keeps copies in memory. Dropping the last event does the same job, and outlasts a reload.
- **tooltips** need a pointer or the focus, so a dark key's reason goes on the keypad's display.
- **dialog** isn't used for the keypad's forms, so that the question stays in view.
- **sortable**, **tree_view**, **panes** and **menus** have no job here, since procedure orders the stack and every key is meant to be in sight.
