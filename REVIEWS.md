# Reviews

## 2027-01-09, at 6956960

One small bug was found. Nothing mixed custodians, repeated a code or gave a wrong row on a list.

### What was tried

All of it was on the built page, in Chromium.
- About 1,300 random steps on two devices with two tabs each: printing, recording, withdrawing, removing, backups, reloads and refused writes. After each, the runs and every downloaded list were compared with a separate model.
- 30 random surveys with long and accented text, on both papers and all three settings for sides. They were checked for mixed pieces, backs behind their fronts, codes, purposes, lost questions, overlaps and the PDF's page count. A survey of 3,800 questions opens in 1.4 s, and 100 forms of 96 questions are ready to print in 1.5 s.
- Removing a run: by a double tap at 360 pixels, from the table's second page, with storage really full, with each key refused in turn, just before the browser was killed, and beside tabs that ran two real earlier builds.
- Backups that were cut short, doubled, edited or indented, odd characters in titles, damaged storage, coming back by the Back button, and printing a list in dark mode.

### Bug

**1. The question can say that no choices are recorded, and Remove then erases some.**
- Input: print 2 forms of the example, and choose Remove on that run. Leave the question open. In a second tab, record both forms. Go back to the first tab, read the question, and accept.
- Right answer: the question says that 2 are recorded, or is asked again, before anything is erased. The ticket and README.md have it give "how many have choices recorded", and that count is how the keeper tells a canceled print from one that's in use.
- What it did: the question still said "has 2 forms, none with choices recorded", while the table behind it said "2 of 2". Accepting erased both forms' choices, with no further word. No backup had them.

### For the owner to decide

Each of these was seen. They follow the ticket or README.md, but could hurt someone.
1. **Bringing a run back can turn a No into a Yes.** Record a form as all Yes, save a backup, correct the form to all No, remove the run, and open the backup. The form is all Yes again, and isn't named for checking. Without the removal, it would have stayed No and been named.
2. **A removed run comes back unannounced.** Remove a run on one device, and open a newer backup from another that still lists it. The run and its erased choices return, and the page says only "The backup has been added to what was here."
3. **Runs can look the same, so it's easy to remove the wrong one.** Cancel a print, mend a purpose, and print as many again that day. The two rows and their questions read alike, and name no version. The only clues are their order and their downloaded codes.
4. **The question doesn't mention withdrawals.** A run whose only record is a withdrawn form is described as having "none with choices recorded". Once it's removed, no list says "Withdrawn" for that form.
5. **A removal can swap version numbers.** Print with the first purpose as "To write", then "To call", then "To write" again, and remove the first run. Both versions remain, but 1 has become 2, and 2 has become 1.
6. **A list that's handed out doesn't give its version.** In that example, the river team's two lists have the same heading, date, purposes and file name. Each says that a part which isn't on it must not be used, so either can be taken to replace the other.
7. **The warning about damaged records goes at the next print,** before any backup has been opened. A withdrawal that was made after the last backup is then missing, and nothing on the page still says so.
8. **A swapped Yes and No can be printed.** The Yes box may say "No." or "Kāo / No", with "Yes." or "Āe / Yes" on the No box. Only the bare English words are caught.
9. **Two tabs that save at the same instant lose one of the saves.** It happened in all 10 scripted tries, and is unlikely by hand.
