# Notes

## Open questions
None.

## Rules that must always hold
A *spot* is a place, either indoors or outdoors. A place is the town's, or one resident's own. The
carriers that I *compare* are the listed ones that I haven't unticked.

| Who | May see | May do |
|-|-|-|
| A visitor | The town's places, the carriers and the grid | Accept an invitation, or sign in |
| A resident | Also each result's date and note, and their own places, hours and chart | Report and withdraw their own results, keep their own places, enter their own hours, and tick carriers |
| A moderator | Also who sent each result on the grid, how much each town place and carrier is used, and the accounts | Also list, edit and retire the town's places and carriers, remove results from the grid, and invite or disable residents |
| An admin | The same as a moderator | Also give roles, and disable moderators and other admins |

1. Nobody else can see my weekly hours, my own places, my results there, my choice of carriers or
   anything worked out from them, or tell that I have any, not even an admin. Moderators do see which
   of the town's spots I test, so they may guess that I spend time there.
2. Nobody else can change any of those.
3. My week never adds up to more than 168 hours, at the town's places and my own together.
4. Only my latest result for a spot and a carrier counts. An older test never replaces a newer one.
5. Nobody can report in my name or alter my result. Only I can remove it, or a moderator if it's on
   the grid.
6. A result is only accepted for a listed carrier, at a spot that's listed or is my own, and never for
   a future day.
7. A spot is working if every result that counts there worked, failing if every one failed, disputed
   if they disagree, and untested if there are none. At my own spots only my result counts, so they're
   never disputed.
8. Under each carrier that I compare, each of my hours counts once. Those at untested or disputed spots
   are shown as doubt, and never as working service.
9. The spot that I'm told to test is the one where I spend the most hours, of those that lack a result
   for a carrier that I compare. It may be my own.
10. Only a moderator can change the town's places and the carriers. They're retired and never deleted,
    so nobody's results, hours or choice of carriers are lost with them.
11. Nobody gets a new account unless a moderator or an admin invites them, apart from an admin who's
    named in the server's settings.
12. No account, result or saved week is lost in an upgrade, even of someone who joined by themselves.
13. A place is never given another place's name, even a retired one's, and nor is a carrier. Capitals,
    spaces of every kind and invisible characters make no difference. A new name has something
    visible in it, and no line break. My own places are only compared with each other, and the town's
    with the town's.
14. I'm asked before I leave a report that I've begun, by any way out, and if I stay it's as I typed
    it. An untouched form closes at once, and so does one that has just been sent.
15. I have at most 10 places of my own. Deleting one takes its hours and results with it, and nothing
    else. A screen that's out of date can't bring them back.
16. Results at my own spots never reach the grid, its totals or Reports.
17. Nothing on Compare claims anything about a carrier that I've unticked, and unticking loses no result.
18. Town never retires anything until the moderator confirms, and then only the one that the question
    named. Asking changes nothing, and retiring and then restoring loses nothing.
19. That question says how many results retiring it would hide from the grid, and how many residents
    sent those. Neither figure counts anyone or anything twice.
20. Nobody joins by an invitation whose sender has since been disabled or demoted, unless it's from a
    release that didn't record its sender.
21. From 320 to 1,280 pixels wide, every note, set of directions and form's message can be read in full,
    every choice can be tapped, and no page scrolls sideways.
22. I can always save a valid week without reloading or retyping it. A number that changed elsewhere is
    never overwritten unless I've been shown it and chosen mine. Any question about a row names its place.

## Other rules
The owner has settled these:
- Residents join by invitation only, and the sign-in screen says to ask a town moderator for one.
- An invitation belongs to whoever last sent it. Disabling them, or giving them any lower role, withdraws
  it unless it has been accepted, and frees its address. Enabling or promoting them doesn't bring it back.
- Moderators see who sent each result on the grid, so that they can stop a prankster. Whenever "Where
  to test next" names a town spot, it says what that gives away. A result that's sent from there is like
  any other. At my own spots, that card and the form say that only I see the test.
- My own place is marked "Only you" wherever it's shown. It's outdoors only, or not, for as long as I
  keep it. Deleting one asks first. Adding, renaming or deleting one keeps the other hours that I've typed.
- Every carrier begins ticked, even one that's listed later. My choice is kept with my account, through
  a carrier's being renamed, retired or restored. The unticked ones are named beside the verdict.
- If unticking leaves fewer than two carriers, there's no verdict. With none, there's no chart and no
  spot to test.
- The question before retiring has the figures as they are when it opens. They count testers of any
  role, even disabled ones. They leave out results that were replaced, withdrawn or removed, and those
  already hidden by a retired place or carrier, or by a place's being outdoors only. A carrier's count
  only the grid, and leave out results at residents' own places, which the question says.
- "Cancel" and Escape change nothing. If another moderator edits or retires it while the question is
  open, confirming changes nothing, and says that it has changed. Restoring doesn't ask.
- A retired twin may be restored, so that both are listed again.
- A begun report's sheet goes without asking if its spot or carrier is retired, or its place is deleted.
  The page says why, and quotes the note. Signing out, in any tab, drops it without asking too.
- The chart is ordered by worst case, so a carrier that mostly fails comes above an untested one.
- Reporting needs a connection, and nothing is queued.
- The town has no time zone setting. The server takes any day that has begun somewhere on Earth.
- For me, a spot is untested if any carrier that I compare lacks a result there.
- Any disagreement is a dispute, even nine to one.
- Visitors see the grid and its counts, but no dates or notes.
- Results don't expire.
- An account can make 2,000 changes in a day. After that it can still read, and sign in and out.
  A script's calls with no Idempotency-Key aren't counted, since their replies aren't kept.

We chose these:
- A result has the day of its test, since people in a dead spot have to report later. "Latest" goes
  by that day, and on the same day by which was sent last.
- A test from more than 365 days ago isn't accepted.
- A report's form suggests today, until the tester begins to fill it in. A reload suggests today again.
- Back, a reload and closing the tab ask about a begun report in the browser's own pop-up. A phone may
  skip that for the last two.
- A report that's discarded while it's being sent may still arrive, and the question says so.
- Withdrawing a result doesn't bring back the one that it replaced.
- Residents don't see who sent a result, since where someone tests hints at where they spend the week.
- A name that breaks rule 13 and was saved earlier is kept. Its place or carrier can still be renamed,
  retired, restored, or edited under that same name.
- Where the carriers' names don't fit across the grid or "Spot by spot" with their words whole, each
  place has a line for each carrier instead. On a phone, that's from about four carriers.
- The top bar shows as much of my name as fits, and only my initials in a window under 960 pixels wide.
- A place can be outdoors only, such as a ball field, and then has no indoor spot.
- Hours at a spot that's no longer listed are kept, but left out of the chart, which says so.
- Carriers are ranked by their worst case, so that a lack of tests never helps one. Ties go by the
  best case, and then by name. One is only called the best if its worst case beats every other's best
  case, and is only called beaten if another's worst case beats its best.
- Of two untested spots with equal hours, the one that lacks more carriers is named, and then the first
  by name. A town place comes before mine of the same name, as rule 13 compares them.
- A week that lists a place twice is refused.
- Hours that aren't saved yet aren't kept on the device, so the page asks before they're left. Nor is
  a name that's typed for my own place, or a report that's begun there.
- Hours are rounded to a hundredth. Time that isn't spent at a listed place, or my own, isn't counted.
- My week has my own places above the town's, in the order that I added them. Indoor hours at one that's
  outdoors only are refused.
- If another device saves hours while I'm typing, my next save is stopped, and each new number is shown in
  its row. Where I've typed a different one, no save goes through until I've chosen. If it changes again,
  I'm asked again.
- If I delete a place on another device while I'm typing hours, my next save is stopped once, to say that
  the week has changed. Hours that I typed at a deleted place go with it.
- A place that's added or retired while I'm typing asks nothing, and a retired one keeps the hours that I
  typed. If the page hadn't heard of that change, the first save is refused, and the second works.
- My own spot is on Compare, and so can be tested, once I've saved hours there. Clearing those hours
  keeps its results.
- With no carrier ticked, "Spot by spot" goes too.
- Hours at a place don't count as using it, since they're private. The question before retiring says so.
- A change that's made while that question is open stops it even if it has been undone, as by retiring
  and restoring. One from before it opened doesn't, if Town had shown it, and nor does a new result.
- A disabled resident's results go on counting until a moderator removes them.
