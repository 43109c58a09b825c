# Notes

## Open questions
The first two should be settled before the app goes online.

- **Who is a resident?** We take anyone with an email address, and each address is a tester, even
  mal+1@ and mal+2@. So a stranger can read the notes, turn any untested square to working and any
  other to disputed, or fill the server with accounts, and can join again once they're disabled. The
  alternative is invitations only, which is one line in share/joining.stet.
- **May moderators see who sent each result?** We say yes, so that they can stop a prankster. But a
  resident who follows "Where to test next" then shows them which untested spots they use, in order
  of hours, though not the hours themselves. That's a gap in rule 1. The alternative is to hide
  testers from moderators, and let them disable whoever sent a result without learning who it is.
- **Should the chart's first carrier be the one with the best worst case?** We say yes. So one that's
  known to fail for 30 of my 40 hours comes above one that nobody has tested, though the verdict says
  that it's too soon to tell. The alternative is to go by the middle of each range.
- **Should reporting work with no connection?** It doesn't. A form that's already open keeps what was
  typed, but its tester has to press Send again. A queue would keep results on the device.
- **What's the town's time zone?** Without it, rule 6 lets the server take a day that has only begun
  further east. Only the page refuses that, by the device's own calendar.
- **Is a spot "untested" if it has been tested with some carriers and not others?** We say yes, since
  one missing carrier is enough to spoil a comparison. The app names the carriers that are missing.
- **When is a spot disputed?** Whenever testers disagree, even nine to one. A majority would show a
  spot as working although a neighbor's latest call failed there.
- **Does "everyone" include visitors who haven't signed in?** We say yes for the grid and its counts,
  and no for the dates and notes behind them.
- **Should old results expire?** The brief doesn't say so, and they don't. Each shows its date.
  So one call that worked years ago still counts as working service. It could become doubt instead.

## Rules that must always hold
A *spot* is a place, either indoors or outdoors.

| Who | May see | May do |
|-|-|-|
| A visitor | The places, the carriers and the grid | Join, or sign in |
| A resident | Also each result's date and note, and their own hours and chart | Report and withdraw their own results, and enter their own hours |
| A moderator | Also who sent each result, and the accounts | Also list, edit and retire places and carriers, remove results, and invite or disable residents |
| An admin | The same as a moderator | Also give roles, and disable moderators and other admins |

1. Nobody else can see my weekly hours or anything worked out from them, not even an admin.
2. Nobody else can change my hours.
3. My week never adds up to more than 168 hours.
4. Only my latest result for a spot and a carrier counts. An older test never replaces a newer one.
5. Nobody can report in my name or alter my result. Only I or a moderator can remove it.
6. A result is only accepted for a spot and a carrier that are listed, and never for a future day.
7. A spot is working if every result that counts there worked, failing if every one failed, disputed
   if they disagree, and untested if there are none.
8. My hours at untested or disputed spots are shown as doubt, and never as working service.
9. The spot that I'm told to test is the untested one where I spend the most hours.
10. Only a moderator can change the places and the carriers. They're retired and never deleted, so
    nobody's results or hours are lost with them.

## Other rules
- A result has the day of its test, since people in a dead spot have to report later. "Latest" goes
  by that day, and on the same day by which was sent last.
- A test from more than 365 days ago isn't accepted. The server doesn't know the town's time zone, so
  it takes any day that has begun somewhere on Earth.
- A report's form suggests today, until the tester begins to fill it in. A reload suggests today again.
- Withdrawing a result doesn't bring back the one that it replaced.
- Residents don't see who sent a result, since where someone tests hints at where they spend the week.
- Two places can't share a name, whatever its capitals, and nor can two carriers. Names that differ by
  an inner space or an invisible character count as different.
- A place can be outdoors only, such as a ball field, and then has no indoor spot.
- Hours at a spot that's no longer listed are kept, but left out of the chart, which says so.
- Carriers are ranked by their worst case, so that a lack of tests never helps one. Ties go by the
  best case, and then by name. One is only called the best if its worst case beats every other's best
  case, and is only called beaten if another's worst case beats its best.
- Of two untested spots with equal hours, the one that lacks more carriers is named, and then the first
  by name.
- A week that lists a place twice is refused.
- Hours that aren't saved yet aren't kept on the device, so the page asks before they're left.
- Hours are rounded to a hundredth. Time that isn't spent at a listed place isn't counted.
- An account can make 2,000 changes in a day. After that it can still read, and sign in and out.
  A script's calls with no Idempotency-Key aren't counted, since their replies aren't kept.
- A disabled resident's results go on counting until a moderator removes them.
