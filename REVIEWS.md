# Reviews

## 2027-01-08, at 55a53b4

There are two bugs, both in what the page shows. I found no wrong figure, no leak and no lost saved data.

The steps use `tested_town` and `ann_in` from src/small_town.tests. Take a `tab.screenshot` before the
last step. Both bugs need Chromium's layout, `tab.texts` returns the words that are cut off, and
without a picture first, `tab.click("Keep mine")` sometimes went through.

### Bugs

**1. My week can't be saved once an hour that I typed has also changed elsewhere.**
- *Input:* Ann has 35 hours at School indoors. On My week she types 9 for Library indoors and 30 for
  School indoors. Her other device saves 40 for School indoors. She presses "Save my week". One device
  on a weak signal is enough, too: she saves 30, the replies are lost for three minutes, and she then
  corrects it to 31 and saves again.
- *Right answer:* She can read what has changed, choose a number, and save. The form itself says
  "Please check it and try again".
- *What it did:* Under the field there's only "This chang…", at 390 and at 1,280 pixels. The other
  number, "Keep mine" and "Use theirs" are cut off, and no click, tap or scroll reaches them. Each
  further Save is refused, even after she types 30 again, or 31. A reload loses all that she typed,
  including the 9. She can only save by tabbing to the hidden buttons, or by typing the 40 that she
  can't see.
- *Also:* That field's other messages are cut to "Enter a nu…" (for `1,5`) and "Enter from …" (for
  `200`). When two moderators rename the same thing, "Keep mine" can't be reached either: for a
  carrier at both widths, and in "Edit a place" at 390.

**2. Residents can only read the start of a result's note.**
- *Input:* Ed reports that Summit worked at School indoors, with the note "Worked by the north window
  of the gym, but drops anywhere else in the building". Ann opens that square.
- *Right answer:* She can read all of it. NOTES.md says that a resident may see each result's note,
  and the form takes 200 characters.
- *What it did:* It shows "Worked by the north window of the gym, b…" at 1,280 pixels, and "Worked by
  the north window of t…" at 390, with no way to open the rest. So she misses the warning. A tester's
  own note is cut after about 24 characters on a phone.

### For the owner to decide
I saw each of these. They may be as you want them.
- **"It's outdoors only" hides results with no question.** Ticking it in Edit School and saving took
  the same 4 results off the grid, and the same 35 hours off Bo's chart, that Retire asks about.
  Unticking it is the way back.
- **The figures can go stale while the question is open.** Di reported at Clinic while "Retire Clinic?"
  was open. A minute later it still said "no residents use it", and confirming hid her result.
- **Restore is refused once if another moderator did the retiring while Town was open,** even an hour
  later. It says "this has changed", though Town already shows that change. The ticket has "Restoring
  still acts at once". The earlier release's code has the same check.
- **Signing out in another tab drops a begun report without asking.** That guards privacy, but rule 14
  and its exceptions don't mention it. I tried a report at an own place.
- **A sheet that went because its carrier or place was retired opens again, empty, when that's
  restored.** On Compare it covers the chart, with no press.
- **Names that look the same can both be listed:** "Miller's" and "Miller’s", as a phone may type it,
  or "School" and "Ｓchool". Results would be split between them.

### What else I tried
- *On the built server:* opening data that the previous release had saved; a visitor and a resident
  asking for the figures; a moderator re-inviting or withdrawing an invited admin; days from year 0
  to 9999; odd names; eight confirmations at once; retiring and restoring; a kill and a restart; and a
  data file cut short, which it refused to open.
- *At size:* 100 places, 6 carriers and 10,437 results, sent by six callers at once. The figures for
  20 places and all 6 carriers matched a separate count. Reports took 0.2 s to fetch, and 6,695 results
  were removed in one call.
- *On the page:* double presses, Back, late and lost replies, and being demoted or disabled during the
  question; a begun report through a restart, an ended session and three days; another person signing
  in at the same browser; odd ways to type hours; and what an admin's open page receives when Ann adds
  a place.
- *Drawn at random:* 60 runs of typing hours while places were added, deleted and retired, and another
  device saved. With "Keep mine" pressed by keyboard, each saved the right hours.
