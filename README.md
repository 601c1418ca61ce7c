# Motions and Minutes

A keypad for a club's secretary. It follows motions, amendments and interruptions through a meeting, always shows the exact wording that's up for a vote, and writes the minutes. It's a web page with no server, written in Stet. Stet's pages are experimental, and this one has only been tried in Chromium.

    stet run --watch    # serves the page, and needs Node 22.15 or later
    stet prove          # proves the claims
    stet test           # runs the tests, a few of which need Chromium

## Using it

Press **Call to order**, or **Try a practice meeting** to join one in the middle of an amendment.

- Tap **Moved**, **Seconded**, **Amended**, **Postponed** or **Voted** as things happen, or press the letter on the key. The keys that your rules allow are lit, and a dark one says why if you press it.
- While a form is open, what you type goes to its first field, unless you're in another. Enter records it, and Space only presses a button that you've moved to. **Once a form closes, letters are keys again,** so words that you type after Enter can open another form or record something. Check "So far", and Undo any slip.
- To amend, tap the words to change and type only the new ones.
- **Attendance** records who arrives and leaves. A name that's recorded as present can be removed there but not edited, since spelling is corrected under Minutes, after the meeting. Removing one and typing it again in other capitals records nothing, and typing a different one is a departure and an arrival.
- **Undo** takes back one step at a time, even after a reload, and fills in its words, taps and name again so that you can mend a slip. That offer, and Redo, last until the next reload or the next thing that's recorded. A seconder's name isn't filled in again, and a form that has half-typed words opens with those instead.
- A half-typed motion, point or note waits through an interruption or a reload, with its taps and name, until that tab is closed or the next meeting begins. That takes some typed words, so an amendment that only strikes loses its taps and mover. A half-typed amendment is never offered for another wording, and nor is a referral, a postponement or a point, so one is lost if an amendment to its question carries. The roll before a meeting outlasts a reload too. A half-entered count or change of attendance isn't kept.
- **Adjourn** writes the minutes, to copy, download or print. Unfinished motions wait for the next meeting, with their open amendments. Practice minutes say that they're practice.
- **Correct**, under Minutes, mends any adjourned meeting's minutes until they're approved. Pick what's wrong, and edit it.
- **Approve** is beside each earlier meeting's minutes that an open meeting lists as awaiting approval. The newest come first, and any beyond three are folded away. They're listed by date, so two meetings on one day look alike.
- **Rules** sets which motions are allowed, what needs a second, what can be amended, the vote that each needs, and the quorum. Picking a starting point there replaces the rules for motions at once, without asking.
- **Show the room** opens the question in large type for a projector, in a second tab of the same browser. A very long motion isn't shrunk to fit, and has to be scrolled.
- **Respell a member**, under Archive, mends a name in all the minutes that aren't yet approved, and on the next roll.
- **Archive** searches past motions, and saves or restores a backup. Without one, the minute book exists only in this browser. If the saved book ever can't be read, Archive offers its text to save, and restores that once it's mended.
- If the book can't be saved, as when storage is full, every screen of that tab says "Not saved on this device. Save a backup under Archive before closing this page." Recording carries on, and a backup has all of it. The warning can't be dismissed, isn't printed, and goes once the book is saved, which is tried again at each change.

## The rules that it keeps

These three are proved, whatever the club's own rules say.

1. **An amendment is settled or withdrawn before its motion comes to a vote.** Once an amendment is settled, the question is on the one that it amended. ([floor.stet](site/src/rules/floor.stet))
2. **A defeated amendment leaves the wording unchanged, character for character.** Only a carried amendment changes a wording, and only that of the question that it amends. It keeps every character outside the passage that it strikes, and adds a space where its words would run into their neighbors, apart from just inside a straight quote. It can add a period only at the very end, and only if there's no ".", "!" or "?" there. Where its words end with a period just before another, one serves for both. A vote that an earlier version of the page recorded does neither. ([effects.stet](site/src/rules/effects.stet), [wording.stet](site/src/rules/wording.stet))
3. **Every motion appears in the minutes once, with its outcome or marked unfinished.** Its paragraph gives its result, any votes for and against, and a main motion's exact wording. If that wording has been corrected, the paragraph also gives the one that it was settled in. The text to copy or download has each paragraph once. ([minutes.stet](site/src/rules/minutes.stet), [report.stet](site/src/rules/report.stet))

The rules below are proved too, apart from what's marked as only tested. [What's only tested](#whats-only-tested) has the gaps that they share.

### During a meeting

- A step is recorded if it's in order and fits the question on the floor. A refused one changes nothing. ([book.stet](site/src/rules/book.stet))
- No step loses a motion, settles any but the top one, or changes the outcome or the wording of one that's settled.
- A vote is allowed just when there's a question, it has any second that it needs, nothing is interrupting, and there's a quorum. A vote to recess or adjourn needs no quorum. ([procedure.stet](site/src/rules/procedure.stet))
- A counted vote carries just when it meets the threshold that's recorded with it, and a tie never does.
- Without a quorum, no main motion is settled, nor any question about one. The exceptions are the chair's ruling, and withdrawing one that nobody has seconded.
- While a meeting is in session, the top question can be withdrawn or marked as not seconded, unless the quorum or the club's rules on seconds and withdrawal forbid it.
- A kind of motion that the club has turned off can't be recorded. When the other kinds can be moved, and which outranks which, is only tested.
- No set of rules can keep the chair from adjourning, once any point of order is ruled on.
- Beyond the pieces that were picked to replace, a drafted amendment strikes nothing but spaces and periods. Where each piece starts and ends is only tested. ([drafting.stet](site/src/rules/drafting.stet))
- The preview of an amendment, less its struck words, is the wording that the vote adopts. So is the preview for an amendment and its own amendment both carrying. ([preview.stet](site/src/rules/preview.stet))

### Unfinished business

- Once a motion to postpone, refer or table carries, none of the business that it interrupted is left on the stack.
- Each unfinished main motion is carried over once, and waits in the next meeting with the same wording and open amendments. Nothing else arrives there. That it keeps its mover, its seconder and its reason for waiting is only tested. ([business.stet](site/src/rules/business.stet))
- A question's result only says that it was postponed, referred or tabled if that meeting voted so. Business that never came up reads "Unfinished. Not taken up."

### Undo and reopening

- Replaying a meeting's steps gives the very same meeting. Undo puts it back just as it was before the last step, and recording that step again restores it, less any corrections. ([replay.stet](site/src/rules/replay.stet))
- Undo never reopens a meeting. Reopening takes back the adjournment and any corrections, and nothing else. It does so just when the meeting is still the latest, and hasn't changed since the page asked.
- Recording, Undo, reopening and calling to order leave earlier meetings and the club's rules alone.
- A backup replaces the book just when that's the same as the one that was asked about, and otherwise nothing changes. That the page notes the club's own book as it asks is only tested.
- The page only discards a meeting, restores a backup or takes back an adjournment after a yes in a dialog. That the dialog names the right meeting is only tested, and Stet's proofs about pages are experimental.

### Changing and approving minutes

- A correction never adds or loses a motion or a second, or changes an outcome or the wording of unfinished business. It changes no other meeting and no approval, and a refused one changes nothing. ([correcting.stet](site/src/rules/correcting.stet), [corrected.stet](site/src/rules/corrected.stet))
- A corrected count is taken just when it gives the same result. What the other corrections allow is only tested.
- Respelling a member changes no wording, note, point, count or outcome, no approval and no approved minutes. Each opening roll keeps its size. That as many arrive and leave as before is only tested. ([respelling.stet](site/src/rules/respelling.stet))
- A respelling is one correction of each meeting that it changes, and the number that it reports is of those. One that's refused changes nothing, and it's always refused while a meeting is open. Which names it changes, and its other refusals, are only tested.
- Approving is in order just in session, with an open floor and a quorum. ([approving.stet](site/src/rules/approving.stet))
- Minutes are approved just while a later meeting's record says so. They can't then be approved again or corrected, and no call to order, step, Undo, reopening or discarding changes what they record. The choice of "as read" or "as corrected" is only tested, and so is refusing an approval that another tab has made out of date.

### What's only tested

The proofs begin with what's recorded in the book. These parts have none:

- **Keys and forms.** That they record what was tapped and typed, in the right book, with the club's threshold, and that typing in a form records nothing. That includes splitting a wording into pieces to tap, telling which way a straight quote faces, and telling an abbreviation or a decimal point from the end of a sentence.
- **The club's rules.** That the rule which is used for a kind of motion is the one that's set under Rules.
- **Who's present.** The quorum is proved to count the names that are recorded. It's only tested that those are the roll that was taken, with each member once and no lone "Jr.", that editing a name has nobody arrive or leave, and that the next roll offers the right names.
- **The rest of the minutes.** Names, numbering, dates, times, notes and other remarks, the order of the paragraphs, and all that follows the adjournment. So too the sentences that state an amendment or a motion about procedure, the words for how something was put off, and how corrected text reads. Dates and times follow the browser's regional format, even in approved minutes.
- **Saving.** Storing the book and reading it back, the warning that it isn't saved, backups, drafts, and the list of what to redo.
- **All that the page draws.**

Most of the proofs say nothing about a step that panics (stops on an internal error) or runs out of memory. Undo, reopening and calling to order are proved not to panic.

### The tests

- [model.tests](site/src/rules/model.tests) compares long random meetings with a plain model, which decides for itself what's in order and what carries. They have counts, quorums, points of order, changes of rules, Undo, Redo, approvals and reloads.
- [rewriting.tests](site/src/rules/rewriting.tests) compares random corrections and respellings with a model that rewrites the meetings' own events.
- [periods.tests](site/src/rules/periods.tests) does the same for amendments among abbreviations, and [marks.tests](site/src/rules/marks.tests) among commas, brackets and quotes.
- No proof compares this version of the page with an earlier one. [replay.tests](site/src/rules/replay.tests), [amending.tests](site/src/forms/amending.tests) and [safekeeping.tests](site/src/views/safekeeping.tests) open books that earlier versions saved.
- [document.tests](site/src/views/document.tests) checks that a printout has the whole minutes and nothing else. No test sees its page breaks or colors, or that Print opens the browser's dialog.

A book is checked as it's read, by replaying each meeting. That doesn't ask the club's rules, or whether a backup that was edited by hand still has each meeting start with what the last one left. It does refuse a corrected count that would overturn a vote. An unfinished motion that such an edit drops from the next meeting is still in the old minutes, but not in Archive.

## Typing, attendance and saving

These must always hold:

- While a form is open, letters, digits and spaces never record anything, unless she has moved to a button and presses Space.
- Restore replaces only the book that she was asked about, and unsaved changes always have a warning showing.

Where the rules left room:

- Punctuation goes to a form's first field too, as letters and digits do. A space that comes before any of those is ignored.
- Under Attendance, erasing all of a name removes it. Any other edit of a recorded name is refused, even one that only changes its capitals.
- Unsaved practice gets the warning too. Archive only offers a backup once practice has been left.
- A half-typed form or roll that can't be saved gets no warning, and is lost at a reload.
- If another tab saves while this one has unsaved changes, this one keeps its own and never saves over the other's, so its warning stays. Save a backup, and then reload. The room's screen only shows what has been saved.

## Correcting and approving

Only these can be corrected, and every refusal says why.

| What | Limits |
|-|-|
| The club, chair or secretary, or who moved, seconded or raised something | It may be blank. A second is never added or removed. |
| The words of a note or a point of order | Not to nothing. |
| A member's spelling, wherever that meeting records the name | Not inside a wording, note or point. Not to a blank, a lone "Jr.", anything with a comma, or another member's name in any capitals. |
| The opening roll | Its usual rules hold, and added names go last. Someone who arrived or left can't be added or removed. Votes stand, whatever the roll becomes. |
| A count | It has to give the same result, under the threshold that's recorded with it. |
| The wording of a main motion that this meeting settled | Not to nothing. Its history then ends with "As recorded: " and the wording that it was settled in, until that's typed back. |

- Corrections leave no other mark in the minutes, and saving what's already there isn't one. A correction ends Redo.
- Archive and the names offered for a roll follow the corrections. Carried-over business takes its names as they stand when the next meeting is called to order.
- Reopening a meeting drops its corrections, and the question says so if it has any.
- Approving needs no motion or vote. It's allowed in session, with an open floor and a quorum. Both meetings' minutes record it, "as corrected" if there's been a correction since the approving meeting was called to order, and otherwise "as read".
- Minutes are approved once, and can't then be corrected. Undo takes an approval back, and so does discarding the meeting that gave it, whose question says so. The minutes then await approval again, and keep their corrections.
- Older books open with the same minutes, all unapproved. An older version of the page can't read a book that has an approval, and drops any corrections when it saves, so reload tabs that are still open.

Where the rules left room:

- A correction that's typed back still counts toward "as corrected". It leaves nothing for reopening to drop, so that question doesn't mention it.
- For spelling, a meeting's members are all whom it names: on the roll, arriving or leaving, as chair or secretary, or as moving, seconding or raising something. One name in any capitals is one member. To make a stray "Ben Okafr" match the roll, correct that mover.
- Correcting the club or an officer doesn't change what the next call to order is filled in with.
- Two tabs can correct one meeting at once, and the later save wins if it's the same thing. A form saves nothing if its meeting has since been reopened or discarded. A half-typed correction isn't kept through a reload.
- If another tab corrects a meeting while this one is asking whether to reopen it, a yes does nothing, and the page says so. The same goes for discarding a meeting whose approvals have changed.

These must always hold:

- Approved minutes stay the same, word for word, for as long as their approval stands. The one limit is that dates and times are written in the browser's own format, so another browser may give "1 March 2027" for "March 1, 2027".
- A correction never adds or loses a motion, or changes an outcome, the wording of unfinished business, or another meeting's minutes.
- The wording that a main motion was settled in is always in its minutes, character for character.

## Respelling a member

**Approved minutes keep the old spelling.** Respelling was asked to go through the whole book, but approved minutes must stay the same, and that rule comes first. They're passed over and aren't counted, and the rest is done as usual. The form says so.

- The members to pick from are all whom the book names, in alphabetical order. One name in any capitals is one member.
- Saving respells that member wherever Spelling of a name would, in each meeting. It's a correction of each meeting that it changes, and of no other.
- The next roll offers the new spelling and not the old, even where approved minutes still have the old. The chair or secretary for the next call to order follows too. A roll that's already begun stays as it is, so Add all can then count that member twice. The same goes for the next roll, if a respelled meeting is reopened, since that drops its corrections.
- The page says "Respelled in 2 meetings.", counting those that changed, or "Nothing to respell." if nothing at all did.
- A blank, a comma or a lone "Jr." is refused.
- A spelling that the book already has joins the two. That's refused if one meeting names both as different members, with the date of the earliest that does. That's so even if its minutes are approved and can't be mended, and the roll then offers both until six more meetings have been held.
- It's dark while a meeting is open, and a form that's already open is refused.
- In practice, it changes just the practice book.

Where the rules left room:

- The chair and secretary for the next call to order can be picked, even if no meeting names them. If only they or the names offered for a roll change, the page says "Respelled in 0 meetings."
- A member whose old spelling stays in approved minutes is listed once, under the new one. Those minutes still keep two members from being joined, under either spelling.
- If that approval is taken back, the minutes keep the old spelling and the roll keeps the new. The old one can then be picked again, to mend them.
- A form goes by the book as it is when it's saved. If another tab has already respelled that member, there's nothing to respell. If another tab has started or left practice, it's refused.
- An older version of the page offers the spellings in approved minutes again once it saves, so reload tabs that are still open.

These must always hold:

- Respelling never changes a wording, a count, an outcome, or how many were present at a meeting.
- A respelling that's refused changes nothing anywhere.

## Punctuation

This must always hold:

- An amendment never strikes a comma, bracket or quote that she didn't pick.

Marks and spaces:

- Each of `. , ; : ! ? ( ) [ ] “ ” "` at either end of a word is tapped by itself. "..." is one piece, and ".5" is one word. Any other character is part of its word, as in "members'", and that includes single quotes and braces.
- An amendment leaves no space just inside a bracket or a quote. A straight quote opens if it starts a word, and closes if it ends one. One that's typed by itself goes on the piece that was tapped.
- Wordings that an earlier version of the page adopted, and amendments that it moved, stay as they were. An older version may space a newer amendment's straight quotes differently, and saves it that way, so reload tabs that are still open. An amendment that was half typed in such a tab keeps its words, but has to be tapped again if its taps came after a mark.

Periods:

- Letters with two or more periods, such as "p.m." or "Ph.D.", are one word with their last period. So are "7p.m." and "non-U.S.". Any other period at the end of a word is punctuation, and is tapped by itself.
- A main motion that ends in such an abbreviation still ends with a period once that's replaced, struck or added to, unless the new words end with "!" or "?".
- Striking the words between a ".", "!" or "?" and a period strikes that period too. So do new words that end with "!" or "?" just before one.
- New words that start with a period lose it just after a ".", "!" or "?".
- A wording that an earlier version of the page adopted stays as it was, with any stray periods, even through Undo and Redo. An amendment that it left open still strikes the passage that was moved, which may be "p.m" without its period.

The page goes by spelling, and not by sense, so check the preview in these cases:

- The period of "Inc." or "St." counts as punctuation. Tap it too, to strike it or to insert after it.
- If "p.m." ends a sentence in the middle of a motion, or inside a closing quote or bracket, that sentence's period goes with it. Type one after the new words.
- If an amendment is itself amended to start with a period, it keeps that even just after "p.m.". If it's amended to end with "!" or "?", a period after it stays.
- If an amendment is itself amended to start with a closing mark, or to end with an opening one, the motion keeps its own space beside that.
- Striking just the marks and the space between two words, such as ") (", runs the words together. Strike each mark by itself.
- A web address that ends a sentence, such as "club.org.", counts as an abbreviation.
- With nothing tapped, words that start with a capital and end with ".", "!" or "?" are added as a new sentence, unless they're just an abbreviation. For "Tuesday at 7 p.m.", use Insert after.

## Where the brief was silent

The procedure is a small part of Robert's Rules, and isn't all of it.

- An amendment that gets no second, or is ruled out of order, counts as settled.
- A wording is kept on one line, with single spaces, so a pasted list loses its line breaks.
- Only the top question can be withdrawn. An amendment can be amended, in the words that it inserts, but no deeper.
- A voice vote is recorded as the chair declares it. In a count, abstentions aren't votes cast. More votes than members present gets a warning, and isn't refused.
- Postponed, referred and tabled motions are unfinished. They're taken up without a vote whenever the floor is open, and are carried over until they're settled. Each appears once in the minutes of every meeting that it waits through.
- Business that was brought forward and never taken up reads "Unfinished. Not taken up.", and so do its amendments. It's carried over as "Not taken up. At an earlier meeting: ", and then the old reason. The waiting list during a meeting gives just the old reason.
- A motion about procedure that's pending at adjournment is marked unfinished, and isn't carried over. Closing debate applies to one question, and lapses at adjournment.
- Names are optional, and nothing stops a mover from seconding. The club and its officers are fixed when a meeting is called to order, until its minutes can be corrected.
- On the roll and under Attendance, a comma separates names, so type "Bob Smith Jr." without one. An entry that's only Jr, Sr, II, III or IV, in any capitals and with or without a period, is refused with a message, and the names around it are taken. One from an earlier meeting isn't offered to tap. A roll that's already recorded stays as it is unless it's corrected, and counts as it did.
- A roll offers those who were at the start or the end of any of the last six meetings. Someone who both arrived late and left early has to be typed again.
- The page guesses at nothing else, so "Smith, Bob", "Ann Lee, PhD" and "Al Day, V" each count as two. Two members with one name have to be told apart: "Bob Smith, Jr., Bob Smith, Sr." leaves one Bob Smith. A comma after a double quote that hasn't been closed separates nothing.
- Without a quorum, a question whose vote would need one can't be marked as not seconded, or withdrawn once it's seconded. Until then its mover can withdraw it, and the chair can always rule it out of order. What an earlier version of the page recorded stands, though Redo is held to today's rules on what's in order. A count that's redone keeps the threshold that it was recorded with.
- A time in the minutes gives its day if that isn't the day of the call to order.
- Only the latest meeting can be reopened or discarded, and each asks first. Once it's reopened, Redo adjourns it at its first time, and adjourning afresh records a new one.
- A yes reopens just the meeting that was asked about, in its own book. If another tab has since changed that meeting or called a newer one to order, nothing is reopened, and the page says so.
- Restore replaces the whole book, so a backup from the middle of a meeting comes back with that meeting open. If the club's book has changed at all since Restore asked, a yes does nothing, and the page says so. Practice isn't such a change, and nor is one that has been undone.

## The code

In site/src, rules/ has the procedure, with no vars or views. A meeting is saved as its events, and the rest is replayed from those. Its corrections are saved beside them, and laid over them as they're read. A respelling that approved minutes can't take is saved in the book, for the roll to use. desk.stet, pad.stet, pencil.stet and drafts.stet hold the page's state, views/ has its screens, and forms/ has what the keys and Correct open.

It uses Stet's look, icons, tabs, dialog, toasts, shortcuts, combobox, uploads and data_table. It leaves these parts:

- **diff_view** works out a change from two texts. An amendment has to be marked exactly as it was moved.
- **undo** keeps copies in memory. Dropping the last event does the same job, and outlasts a reload.
- **tooltips** need a pointer or the focus, so a dark key's reason goes on the keypad's display, where a tap gets it too.
- **dialog** is only used for confirmations and corrections. The keypad's forms aren't modal, so that the question stays in view.
- **sortable**, **tree_view**, **panes** and **menus** have no job here. The order of the stack is set by procedure, and every key is meant to be in sight.
