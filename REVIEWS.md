# Reviews

The four bugs below have since been fixed, and a disabled admin's invitations no longer work. The owner
has settled that signing out drops a begun report.

## 2027-01-08, at 55a53b4

There are two bugs, both in what the page shows. I found no wrong figure, no leak and no lost saved data.

The steps use `tested_town` and `ann_in` from src/small_town.tests. Take a `tab.screenshot` before the
last step. Both bugs need Chromium's layout, `tab.texts` returns the words that are cut off, and
without a picture first, `tab.click("Keep mine")` sometimes went through.

### Bugs

**1. My week can't be saved once an hour that I typed has also changed elsewhere.**
- *Input:* Ann has 35 hours at School indoors. On My week she types 9 for Library indoors and 30 for
  School indoors. Her other device saves 40 for School indoors. She presses "Save my week". One device
  on a weak signal is enough, too: she saves 30, the replies are lost for three minutes, and she then
  corrects it to 31 and saves again.
- *Right answer:* She can read what has changed, choose a number, and save. The form itself says
  "Please check it and try again".
- *What it did:* Under the field there's only "This chang…", at 390 and at 1,280 pixels. The other
  number, "Keep mine" and "Use theirs" are cut off, and no click, tap or scroll reaches them. Each
  further Save is refused, even after she types 30 again, or 31. A reload loses all that she typed,
  including the 9. She can only save by tabbing to the hidden buttons, or by typing the 40 that she
  can't see.
- *Also:* That field's other messages are cut to "Enter a nu…" (for `1,5`) and "Enter from …" (for
  `200`). When two moderators rename the same thing, "Keep mine" can't be reached either: for a
  carrier at both widths, and in "Edit a place" at 390.

**2. Residents can only read the start of a result's note.**
- *Input:* Ed reports that Summit worked at School indoors, with the note "Worked by the north window
  of the gym, but drops anywhere else in the building". Ann opens that square.
- *Right answer:* She can read all of it. NOTES.md says that a resident may see each result's note,
  and the form takes 200 characters.
- *What it did:* It shows "Worked by the north window of the gym, b…" at 1,280 pixels, and "Worked by
  the north window of t…" at 390, with no way to open the rest. So she misses the warning. A tester's
  own note is cut after about 24 characters on a phone.

### For the owner to decide
I saw each of these. They may be as you want them.
- **"It's outdoors only" hides results with no question.** Ticking it in Edit School and saving took
  the same 4 results off the grid, and the same 35 hours off Bo's chart, that Retire asks about.
  Unticking it is the way back.
- **The figures can go stale while the question is open.** Di reported at Clinic while "Retire Clinic?"
  was open. A minute later it still said "no residents use it", and confirming hid her result.
- **Restore is refused once if another moderator did the retiring while Town was open,** even an hour
  later. It says "this has changed", though Town already shows that change. The ticket has "Restoring
  still acts at once". The earlier release's code has the same check.
- **Signing out in another tab drops a begun report without asking.** That guards privacy, but rule 14
  and its exceptions don't mention it. I tried a report at an own place.
- **A sheet that went because its carrier or place was retired opens again, empty, when that's
  restored.** On Compare it covers the chart, with no press.
- **Names that look the same can both be listed:** "Miller's" and "Miller’s", as a phone may type it,
  or "School" and "Ｓchool". Results would be split between them.

### What else I tried
- *On the built server:* opening data that the previous release had saved; a visitor and a resident
  asking for the figures; a moderator re-inviting or withdrawing an invited admin; days from year 0
  to 9999; odd names; eight confirmations at once; retiring and restoring; a kill and a restart; and a
  data file cut short, which it refused to open.
- *At size:* 100 places, 6 carriers and 10,437 results, sent by six callers at once. The figures for
  20 places and all 6 carriers matched a separate count. Reports took 0.2 s to fetch, and 6,695 results
  were removed in one call.
- *On the page:* double presses, Back, late and lost replies, and being demoted or disabled during the
  question; a begun report through a restart, an ended session and three days; another person signing
  in at the same browser; odd ways to type hours; and what an admin's open page receives when Ann adds
  a place.
- *Drawn at random:* 60 runs of typing hours while places were added, deleted and retired, and another
  device saved. With "Keep mine" pressed by keyboard, each saved the right hours.

## 2027-01-08, a second review, at 8ee6785

This looked where the one above didn't: accounts and mail, People, Reports, and the built server's page
in Chromium. There are two more bugs, both on My week. I found no wrong figure, no leak and no lost
saved data. The code hasn't changed, so the two bugs above are still open.

Both show in a scene that begins from `tested_town` and `ann_in`. The first needs Chromium's layout, so
take a `tab.screenshot` before asking `tab.overflows_horizontally(css("html"))`.

### Bugs

**1. On a phone, a place's directions run under My week's fields, and long ones push the menu off the screen.**
- *Input:* A moderator lists Grange, and under "Where it is" types "Two miles north on County Road 12,
  then left at the grain elevator, by the creek". That's the 80 characters that the form allows. Ann
  opens My week at 390 by 844 pixels.
- *Right answer:* The directions stay clear of the fields, and the page fits the phone, as Coverage
  does with the same place. One moderator's entry affects every resident.
- *What it did:* The directions stay on one line, which passes behind both of Grange's fields and off
  the right edge. Ann reads "Two miles north on County R", and then scraps between the boxes. The page
  is 505 pixels wide, and scrolls sideways. With Chromium emulating a phone, the bar with Coverage, My
  week and Compare is then below the bottom of the screen. Scrolling down brought it back without Compare.
- *Also:* Ordinary lengths are enough. At 390 pixels, the first 28 characters already reach the fields,
  and the first 64 widen the page. At 320 pixels, 52 characters widen it. It fits at 1,280.

**2. Hours at a place that appeared while I was typing are refused as a conflict, though there's none.**
- *Input:* On My week, Ann types 9 for Library indoors. On her other device she adds Home, with no
  hours. Its row appears, she types 80 for Home indoors, and she presses "Save my week" three times.
- *Right answer:* The second press saves. NOTES.md says that if I add a place on another device while
  I'm typing, "my next save is stopped once". Nobody else has entered a number for Home.
- *What it did:* Every press is refused. Below the form it says "This changed while you were editing",
  with "Keep mine" and "Use theirs". It names no place, marks no field and shows no other number. "Use
  theirs" erases her 80, and the next press saves the week without it.
- *Also:* One device is enough, if a moderator lists a place while she's typing and she enters hours
  there. If a moderator retires Field after she has typed 4 there, it says "“4” was removed while you
  were editing", which names the hours in place of Field.
- This is the lesser bug. Unlike in the first review's bug 1, these buttons can be reached, and "Keep
  mine" then saves the right hours.

### For the owner to decide
I saw each of these. They may be as you want them.
- **"Make admin" acts on one tap, with no question.** On a phone it's right beside "Disable". So the
  slip of a thumb that Retire now guards against can make a prankster an admin, who may then demote or
  disable every other admin.
- **A disabled admin's invitations still work.** Zed invited a second address as an admin, and was then
  disabled. The link still gave a working admin's account. People lists that invitation, but not who
  sent it.
- **An invitation that the mail relay refuses looks like any other.** The form clears, and People says
  "invited". And one that arrives names neither the app nor who sent it: it's "You're invited", a link,
  and a line about choosing a password.
- **The verdict can name a carrier that nobody has tested.** With all of Ann's hours at one spot, where
  Summit failed and Prairie has no result, the headline is "No carrier beats Prairie". That's true,
  but it reads as advice to buy it.

### What else I tried
- *Accounts, with a mail relay on the loopback address:* one link used by eight callers at once;
  withdrawn and replaced links; lost replies to setting and changing a password; a relay that was down
  through a restart; three forms of SITE_URL; two admins demoting each other at once, 100 times; and
  restarts with ADMIN_EMAIL naming a demoted, disabled, invited or existing account.
- *Reports:* selected rows that were then searched away, withdrawn or replaced; a filter whose tester's
  results had all gone; and searching 11,640 results and removing one tester's 1,164, in under 3 seconds.
- *In Chromium:* plain HTTP under a router's name; nine tabs at once; Back after signing out; signing
  out and opening a square with no connection; an ended session with hours typed; typing during a save;
  double clicks on People; two moderators editing one place; bad links to squares; a phone on its side;
  and time zones from UTC−11 to UTC+14.
- *Drawn at random:* 60 runs of typing hours while a moderator added, renamed, retired and restored
  places, or made them outdoors only. The fields always held what was typed. 48 runs saved just that,
  in one or two presses, and 12 stopped at bug 2.
- *Running it:* a second server on the same data, and DATA_THERE with no data, were both refused.
  `stet release` passed. I couldn't try its `--verify`, `stet deploy docker` or out/backup, since the
  toolchain here lacks those tools.
