# Notes

## Open questions
None.

## Rules that must always hold
A *spot* is a place, either indoors or outdoors. A place is the town's, or one resident's *own*. My
*week* is my hours, my own places, my results there and my ticks. The carriers that I *compare* are the
listed ones that I haven't unticked.

| Who | May see | May do |
|-|-|-|
| A visitor | The town's places, the carriers, and the grid with its counts | Accept an invitation, or sign in |
| A resident | Also each result's date and note, and their week and chart | Report and withdraw their results, and change their week |
| A moderator | Also who sent each result on the grid, how much each town place and carrier is used, and the accounts | Also list, edit and retire the town's places and carriers, remove results from the grid, and invite or disable residents |
| An admin | The same as a moderator | Also give roles, and disable moderators and other admins |

### My week
1. Nobody else can see or change my week, or tell that I have one, not even an admin. Nothing that's
   worked out from it reaches them, on the grid, in its totals, in Reports or anywhere else.
2. My hours never add up to more than 168, at the town's places and my own together.
3. I have at most 10 places of my own. Deleting one takes its hours and results with it, and nothing
   else. A screen that's out of date can't bring them back.
4. I can always save a valid week without reloading or retyping it, whatever changes while I type. A
   number that changed elsewhere is never overwritten unless I've been shown it and chosen mine.
   - Hours from another device stop my next save, and each new number is shown in its row, with its
     place's name. Where I've typed a different one, no save goes through until I've chosen, and I'm asked
     again if it changes again.
   - A place that I delete on another device stops my next save once, and takes what I typed there.
   - A town place that's added or retired asks nothing, and nor does a place that I add or rename, or
     delete on this device. The hours that I typed at the places that remain are kept, even at a retired
     one. If the page hadn't heard that a place came or went, the first save is refused, and the second works.

### Results
5. Only my latest result for a spot and a carrier counts. An older test never replaces a newer one.
6. Nobody can report in my name or alter my result. Only I can remove it, or a moderator if it's on
   the grid.
7. A result is only accepted for a listed carrier, at a spot that's listed or is my own, and never for
   a future day.
8. A spot is working if every result that counts there worked, failing if every one failed, disputed
   if any disagree, and untested if there are none. At my own spots only my result counts.
9. I'm asked before I leave a report that I've begun, by any way out, and if I stay it's as I typed
   it. An untouched form closes at once, and so does one that has just been sent.

### Compare
10. Under each carrier that I compare, each of my hours counts once. Those at untested or disputed spots
    are shown as doubt, and never as working service.
11. The spot that I'm told to test is the one where I spend the most hours, of those that lack a result
    for any carrier that I compare. It may be my own.
12. Nothing on Compare claims anything about a carrier that I've unticked, and unticking loses no result.

### The town's lists
13. Only a moderator can change the town's places and the carriers. They're retired and never deleted, and
    retiring and then restoring loses nobody's results, hours or ticks. Town never retires anything until
    the moderator confirms, and then only the one that the question named. Restoring doesn't ask.
    - The question says how many results it would hide from the grid as that is when it opens, and how many
      people sent those, whatever their role, and even if they're disabled. Nobody and nothing is counted
      twice, and results that are gone or already hidden aren't counted. It says that hours, or a carrier's
      results at own places, are left out.
    - Asking changes nothing, and nor do "Cancel" and Escape.
    - If the place or carrier is changed while the question is open, confirming only says so, even if that
      change has been undone. A new result doesn't stop it, and nor does an earlier change that Town had shown.
14. A place is never given another place's name, even a retired one's, and nor is a carrier. Capitals,
    spaces of every kind and invisible characters make no difference. A new name has something
    visible in it, and no line break. My own places are only compared with each other, and the town's
    with the town's.

### Accounts
15. Nobody gets a new account without an invitation from a moderator or an admin, apart from an admin who's
    named in the server's settings. An invitation belongs to whoever last sent it. Disabling them, or giving
    them any lower role, withdraws it for good and frees its address, unless it has been accepted or is from
    a release that didn't record its sender.

### Everywhere
16. No account, result or saved week is lost in an upgrade, even of someone who joined by themselves.
17. From 320 to 1,280 pixels wide, every note, set of directions and form's message can be read in full,
    every choice can be tapped, and no page scrolls sideways.

## Other rules

### Hours and own places
- Hours are rounded to a hundredth. A week that lists a place twice is refused.
- Hours at a spot that's no longer listed are kept, and count toward the 168. The chart leaves them out, and
  says so.
- My week has my own places above the town's, in the order that I added them. Each is marked "Only you"
  wherever it's shown, and deleting one asks first.
- A place that's outdoors only, such as a ball field, has no indoor spot. For my own, that's fixed when I add
  it, and indoor hours there are refused.
- Hours that aren't saved yet aren't kept on the device, so the page asks before they're left. Nor is
  a name that's typed for my own place, or a report that's begun there.

### Reporting
- A result has the day of its test, since people in a dead spot have to report later. "Latest" goes
  by that day, and on the same day by which was sent last.
- The day must have begun somewhere on Earth, and be at most 365 days ago. Once it's accepted, a result
  counts until it's replaced, withdrawn or removed, even if its tester is disabled.
- Withdrawing a result doesn't bring back the one that it replaced.
- A report's form suggests today, until the tester begins to fill it in. A reload suggests today again.
- Back, a reload and closing the tab ask about a begun report in the browser's own pop-up. A phone may
  skip that for the last two.
- A begun report's sheet goes without asking if its spot or carrier is retired, or its place is deleted.
  The page says why, and quotes the note. Signing out, in any tab, drops it without asking too.
- A report that's discarded while it's being sent may still arrive, and the question says so.

### Comparing
- Carriers with equal ranges are in order of name.
- Of two untested spots with equal hours, the one that lacks more carriers is named, and then the first
  by name. A town place comes before mine of the same name, as rule 14 compares them.
- Whenever "Where to test next" names a town spot, it says that moderators see where I test. At my own
  spots, that card and the form say that only I see the test.
- My own spot is on Compare, and so can be tested, once I've saved hours there. Clearing those hours
  keeps its results.
- Every carrier begins ticked, even one that's listed later. My choice is kept with my account, through
  a carrier's being renamed, retired or restored. The unticked ones are named beside the verdict.
- If unticking leaves fewer than two carriers, there's no verdict. With none, there's no chart, no spot to
  test and no "Spot by spot".

### Names
- A name that breaks rule 14 and was saved earlier is kept. Its place or carrier can still be renamed,
  retired, restored beside its twin, or edited under that same name.

### Accounts
- The sign-in screen says to ask a town moderator for an invitation.
- A script's calls with no Idempotency-Key don't count toward an account's 2,000 changes in a day, since
  their replies aren't kept.

### Narrow screens
- Where the carriers' names don't fit across the grid or "Spot by spot" with their words whole, each
  place has a line for each carrier instead. On a phone, that's from about four carriers.
- The top bar shows as much of my name as fits, and only my initials in a window under 960 pixels wide.
