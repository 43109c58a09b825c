# Notes

## Open questions
- **Is a spot "untested" if it has been tested with some carriers and not others?** We say yes, since
  one missing carrier is enough to spoil a comparison. The app names the carriers that are missing.
- **When is a spot disputed?** Whenever testers disagree, even nine to one. A majority would show a
  spot as working although a neighbor's latest call failed there.
- **Does "everyone" include visitors who haven't signed in?** We say yes for the grid and its counts,
  and no for the dates and notes behind them.
- **Should old results expire?** The brief doesn't say so, and they don't. Each shows its date.

## Rules that must always hold
A *spot* is a place, either indoors or outdoors.

| Who | May see | May do |
|-|-|-|
| A visitor | The places, the carriers and the grid | Join, or sign in |
| A resident | Also each result's date and note, and their own hours and chart | Report and withdraw their own results, and enter their own hours |
| A moderator | Also who sent each result, and the accounts | Also list, edit and retire places and carriers, remove results, and invite or disable residents |
| An admin | The same as a moderator | Also give roles, and disable moderators and other admins |

1. Nobody else can see my weekly hours or anything worked out from them, not even an admin.
2. Nobody else can change my hours.
3. My week never adds up to more than 168 hours.
4. Only my latest result for a spot and a carrier counts. An older test never replaces a newer one.
5. Nobody can report in my name or alter my result. Only I or a moderator can remove it.
6. A result is only accepted for a spot and a carrier that are listed, and never for a future day.
7. A spot is working if every result that counts there worked, failing if every one failed, disputed
   if they disagree, and untested if there are none.
8. My hours at untested or disputed spots are shown as doubt, and never as working service.
9. The spot that I'm told to test is the untested one where I spend the most hours.
10. Only a moderator can change the places and the carriers. They're retired and never deleted, so
    nobody's results or hours are lost with them.

## Other rules
- A result has the day of its test, since people in a dead spot have to report later. "Latest" goes
  by that day, and on the same day by which was sent last.
- A test from more than 365 days ago isn't accepted. The server doesn't know the town's time zone, so
  it takes any day that has begun somewhere on Earth.
- Withdrawing a result doesn't bring back the one that it replaced.
- Residents don't see who sent a result, since where someone tests hints at where they spend the week.
- Two places can't share a name, whatever its capitals, and nor can two carriers.
- A place can be outdoors only, such as a ball field, and then has no indoor spot.
- Hours at a spot that's no longer listed are kept, but left out of the chart, which says so.
- Carriers are ranked by their worst case, so that a lack of tests never helps one. Ties go by the
  best case, and then by name. One is only called the best if its worst case beats every other's best
  case, and is only called beaten if another's worst case beats its best.
- Of two untested spots with equal hours, the one that lacks more carriers is named, and then the first
  by name.
- A week that lists a place twice is refused.
- Hours are rounded to a hundredth. Time that isn't spent at a listed place isn't counted.
- A disabled resident's results go on counting until a moderator removes them.
