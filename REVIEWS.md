# Reviews

## January 8, 2027, at 4e969de

**No bug was found.**

### What was tried
All of it was on the built page, in Chromium.
- 120 random mixes of 12 offices, period, minimum, quotes (with $1, $9,999 and many ties), the switch, departments, applications and a dragged brush, against a model written for this review. The summary, the periods' buttons, the last running total and the comparison with list prices all agreed.
- The whole office's download for each of those, carried out day by day. No machine lost an application that it uses, no saving came before its renewal, each seat that left arrived, Keep and Unknown machines had no rows, and each machine ended at the model's price.
- Twenty spellings of a quote, a mistake beside a good quote, Apply twice, and two tabs changing settings with a form or a sheet open.
- The brush by mouse, finger and keyboard, and the search, sorting and pages of Workstations as the list shrinks.
- A month's first and last days, February 29, far time zones, four other languages, damaged settings, storage that's full or blocked, and widths from 320 to 1,400 pixels.

### For the owner to decide
README.md allows each of these, but they could hurt. They're in the first office on January 8, 2027, with 90 days, Any and moves on, unless they say otherwise.

1. **One department's download can take a license from someone who's using it.** Select Marketing and download. A row says to move Lumen from DES-19 to MKT-03 on March 1. DES-19 used Lumen today, and can spare it only because it buys Press Pack on February 1. That purchase isn't in the file, and nothing in the file says that the move depends on it. Someone who carries out only Marketing's plan leaves DES-19 with no Lumen. Should such a move name what has to happen first?
2. **The warning about a late report is only in the machine's sheet.** With 30 days, OPS-11 is told to cancel Planner Pack, and so lose Flowline, though 14 of those days are unreported. Workstations shows a plain Switch, and the download has only the date of the last report. At 90 days, eight late machines have cancellations. Should the list or the download mark them?
3. **Use that stopped long ago still buys a seat today.** With 365 days, MKT-20 last launched Reel 328 days ago. It's told to buy Studio Suite today for $590, while its Press Pack is paid for until January 2028. The spec does ask for the cover. Should the page offer removing the application instead?
4. **An Unlicensed machine ignores the minimum, even for the part of its change that's optional.** With 365 days and $100, OPS-33 needs Podium, and is also told to give up Quill, which saves only $90. The ticket names no exception, and the spec forces only the new seat. Is this what's wanted?
5. **"Invent another" and "Use list prices" can't be undone, and don't ask first.** After one click on the first, "Full office" doesn't bring back the office that was being worked on. One click on the second drops every quote.

### Small things, not counted as bugs
- Type 12.50 in Quill's blank quote, and save 60 for Quill in another tab. The first tab's field turns to 60, and Apply closes with no refusal.
- On a 320 pixel phone, a sheet's "Today" wraps under "A year ago", at the wrong end of the launches, and the last of a card's eight icons need a sideways scroll. At 360 both fit.
- In a 1,024 pixel window with a scroll bar, the edge of "Saved so far" is cut off until the table is scrolled.
- Searching Workstations for "$810", as the saving is shown, finds nothing. "810" finds it.

## January 8, 2027, a second review, at 3ef1145

**No bug was found.**

### What was tried
This looked where the review above didn't, on the built page, in Chromium.
- Every workstation's sheet in six mixes of four offices, period, minimum, quotes and switch, or 1,440 sheets. Each cover, kind of advice, saving, late warning and icon was worked out again from the launches that the sheet draws, and so was which seat moves to which machine, in order of name. All agreed, and the sheets' steps were exactly the download's rows.
- 720 random clicks, drags, keys and quotes in one tab. After every twelve, its charts, tables and figures matched a fresh tab's with the same choices.
- Settings saved by real builds from before the moves and before the minimum. They open unchanged, with Any. An old tab that's still open says that it can't save, and overwrites nothing.
- Going Back to the page, or waking a frozen tab, after another tab changed the settings.
- Replacing a saved quote with a mistake, a blank or spaces, and then Apply, Enter, Escape, Cancel or "Use list prices". No quote was lost by accident.
- Each sort of both tables, hiding columns, where the focus goes, the slider's thumbs meeting, printing, dark mode and high contrast.

### For the owner to decide
These are in the first office on January 8, 2027, with 90 days, Any and moves on, unless they say otherwise.

1. **A download doesn't say which settings or selection it's for.** Download at 90 days, and again at 30. Both files are named seat-plan-2027-01-08.csv, and neither gives its period, minimum or quotes. One keeps MKT-18's All Access, and the other cancels it. Nothing marks a selection's file as only a part of the plan either. Whoever is sent one can't tell a trial from the real plan. Should the file or its name say?
2. **In high contrast, the charts are blank.** With the browser's forced colors on, as under Windows' contrast themes, the bars, dots and staircase vanish, and only their figures stay. "What's used together" no longer shows which applications a row is about, used and idle icons look the same in Workstations, and a selected department's name and saving can hardly be read. Does the page have to work there?
3. **A change that saves very little still gets through beside a larger one.** With $100 and moves off, SAL-48 saves $240 by canceling Gantry. It's also told to cancel Office Suite and buy Quill and Podium, which is three more steps for $10. DES-21, OPS-08, OPS-20 and OPS-33 likewise switch for $20 or less beyond what canceling alone would save. The ticket does say that the whole saving counts, but this is the work that it set out to avoid. Should the minimum apply to that part too?

The owner has already answered two of the first review's questions, in the ticket that f21e241 added. Old use is covered however long ago it was (3), and there's no undo (5).

### Small things, not counted as bugs
- The table of renewals doesn't explain a payment that a move put off. Select Unlicensed, and August 1 saves −$600 with a dash under each of Cancel, Buy and Move. Only the sheets and the download show the four Flowline seats behind it.
- The slider gives a screen reader the positions 0 to 12, and not days. The range "Last used 1–30 days ago" is given as 1 and 5.

## What became of these
The ticket that 57f8c6b added settled most of what was still open.
- **Fixed:** the first review's question 1 and the overwritten quote, and the second's questions 1 and 2 and the unexplained payments.
- **Staying as they are:** the first review's questions 2 and 4, and the second's question 3.
