# Reviews

## 2027-01-09, at 6956960

One small bug was found. Nothing mixed custodians, repeated a code or gave a wrong row on a list.

### What was tried

All of it was on the built page, in Chromium.
- About 1,300 random steps on two devices with two tabs each: printing, recording, withdrawing, removing, backups, reloads and refused writes. After each, the runs and every downloaded list were compared with a separate model.
- 30 random surveys with long and accented text, on both papers and all three settings for sides. They were checked for mixed pieces, backs behind their fronts, codes, purposes, lost questions, overlaps and the PDF's page count. A survey of 3,800 questions opens in 1.4 s, and 100 forms of 96 questions are ready to print in 1.5 s.
- Removing a run: by a double tap at 360 pixels, from the table's second page, with storage really full, with each key refused in turn, just before the browser was killed, and beside tabs that ran two real earlier builds.
- Backups that were cut short, doubled, edited or indented, odd characters in titles, damaged storage, coming back by the Back button, and printing a list in dark mode.

### Bug

**1. The question can say that no choices are recorded, and Remove then erases some.**
- Input: print 2 forms of the example, and choose Remove on that run. Leave the question open. In a second tab, record both forms. Go back to the first tab, read the question, and accept.
- Right answer: the question says that 2 are recorded, or is asked again, before anything is erased. The ticket and README.md have it give "how many have choices recorded", and that count is how the keeper tells a canceled print from one that's in use.
- What it did: the question still said "has 2 forms, none with choices recorded", while the table behind it said "2 of 2". Accepting erased both forms' choices, with no further word. No backup had them.

### For the owner to decide

Each of these was seen. They follow the ticket or README.md, but could hurt someone.
1. **Bringing a run back can turn a No into a Yes.** Record a form as all Yes, save a backup, correct the form to all No, remove the run, and open the backup. The form is all Yes again, and isn't named for checking. Without the removal, it would have stayed No and been named.
2. **A removed run comes back unannounced.** Remove a run on one device, and open a newer backup from another that still lists it. The run and its erased choices return, and the page says only "The backup has been added to what was here."
3. **Runs can look the same, so it's easy to remove the wrong one.** Cancel a print, mend a purpose, and print as many again that day. The two rows and their questions read alike, and name no version. The only clues are their order and their downloaded codes.
4. **The question doesn't mention withdrawals.** A run whose only record is a withdrawn form is described as having "none with choices recorded". Once it's removed, no list says "Withdrawn" for that form.
5. **A removal can swap version numbers.** Print with the first purpose as "To write", then "To call", then "To write" again, and remove the first run. Both versions remain, but 1 has become 2, and 2 has become 1.
6. **A list that's handed out doesn't give its version.** In that example, the river team's two lists have the same heading, date, purposes and file name. Each says that a part which isn't on it must not be used, so either can be taken to replace the other.
7. **The warning about damaged records goes at the next print,** before any backup has been opened. A withdrawal that was made after the last backup is then missing, and nothing on the page still says so.
8. **A swapped Yes and No can be printed.** The Yes box may say "No." or "Kāo / No", with "Yes." or "Āe / Yes" on the No box. Only the bare English words are caught.
9. **Two tabs that save at the same instant lose one of the saves.** It happened in all 10 scripted tries, and is unlikely by hand.

## 2027-01-09, at 8808985

A second review of the same code, which looked where the first didn't. Two small bugs were found, and each needs unusual input. Nothing mixed custodians or repeated a code. The bug above is still open.

### What was tried

All of it was on the built page, in headless Chromium, mostly by real clicks and keys.
- 1,000 random steps in the editor: adding, removing, moving and assigning, with Undo, Redo and reloads. The saved survey was compared with a separate model after each. So were 70 prints, for what the run remembers, and for each question's name, purpose and custodian on the printout.
- Dragging, double clicks, a held Enter, Ctrl+Z and Ctrl+P in dialogs, macrons by dead key, pasted control characters, and 60 forms entered at about 8 ms a key.
- Survey files that were cut short, doubled, too large or had a byte-order mark. Undoing a replaced survey, a damaged saved one, unsaved edits beside another tab, and blocked storage.
- The pages and codes of PDFs on the wrong paper, in landscape, scaled and with headers. A form with 60 custodians, large fonts, high contrast, another time zone, and formulas in a downloaded list.
- Whether a removed run's choices are left in localStorage or IndexedDB. They aren't.

The browser's own print dialog couldn't be driven here, so it's still untried.

### Bugs

**1. A confirmed withdrawal is dropped if another tab has just removed the run.**
- Input: print 1 form of the example, record it as all Yes, and save a backup. Look it up, choose "Withdraw the whole form", and leave the question open. Remove the run in a second tab. Go back, choose Withdraw, and then open the backup.
- Right answer: the form is Withdrawn, or the page says that the withdrawal wasn't saved. README.md has the page say when a change isn't saved, and has a withdrawal outlast bringing a run back.
- What it did: the question stayed open, saying "This is final", and took the answer. Nothing was saved, and the page said only that the code's run was removed. After the backup, the river team's list said "Use C1–C4" for that form.

**2. Runs that are alike on paper can get two sets of lists, with no version numbers.**
- Input: print 1 form of the example. Paste its title in again with the ā as "a" and a combining macron (U+0304), as copied text can have it. Print 1 more, and record both as all Yes.
- Right answer: three lists, each with both forms. README.md says "Runs that are alike as printed share lists", and pictures of the two consent pages in the preview matched to the pixel.
- What it did: Codes showed "Our awa, our whānau" twice, with no version numbers, and six lists. The river team's two lists read the same apart from their one row. Each left out the other's form, and said that a part which isn't listed must not be used. A zero-width space (U+200B) after the title doubles the lists too.

### For the owner to decide

Each of these was seen. No rule forbids them, but they could hurt someone.
1. **A form that's recorded by mistake can't be made unrecorded.** Type a code and press Enter twice. The form is saved as all No, counts as recorded, and is "Don't use" on the lists. Its choices can be corrected, but only removing its whole run erases them.
2. **Opening a backup twice clears the codes to check.** Record a No, save a backup, correct it to Yes, and open the backup. The form is No again, and is named for checking. Open the same file again, and it's still No, but is no longer named.
3. **A doubled space splits a part.** Type "Five years" with two spaces for "Using the river". The form gains a part D and a fourth sheet, though C and D have the same custodian and keeping period on paper. A no-break space or "five years" does it too, with no warning, and the next print starts a new version.
4. **A run's downloaded codes don't say which run they're from.** The file has only codes, and after a removal, "codes-1.txt" is the name of a different run's.
5. **A survey's file that's over 1 MB is refused without giving its size as the reason.** The page says "That file isn't a survey that this page can open", so a sound file could be thrown away as damaged.
6. **With the browser's font at 20 pixels, the Codes tab is out of sight** in a window 1,400 pixels wide, until the tabs are scrolled sideways.
