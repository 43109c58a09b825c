# Notes

## Open questions
- **May a retired twin be restored?** A town that had "Feed Store" twice can retire one and bring it
  back, so that both are listed again. We allow it, since it undoes retiring the wrong one, and twins'
  results aren't merged. The alternative is to have a moderator rename it first.
- **Should a begun report stay open if its spot or carrier is retired?** It can't be sent then, so
  there's nothing to ask. The sheet goes, and the page says why and quotes the note.

## Rules that must always hold
A *spot* is a place, either indoors or outdoors.

| Who | May see | May do |
|-|-|-|
| A visitor | The places, the carriers and the grid | Accept an invitation, or sign in |
| A resident | Also each result's date and note, and their own hours and chart | Report and withdraw their own results, and enter their own hours |
| A moderator | Also who sent each result, and the accounts | Also list, edit and retire places and carriers, remove results, and invite or disable residents |
| An admin | The same as a moderator | Also give roles, and disable moderators and other admins |

1. Nobody else can see my weekly hours or anything worked out from them, not even an admin.
   Moderators do see where I test, so they may guess that I spend time there.
2. Nobody else can change my hours.
3. My week never adds up to more than 168 hours.
4. Only my latest result for a spot and a carrier counts. An older test never replaces a newer one.
5. Nobody can report in my name or alter my result. Only I or a moderator can remove it.
6. A result is only accepted for a spot and a carrier that are listed, and never for a future day.
7. A spot is working if every result that counts there worked, failing if every one failed, disputed
   if they disagree, and untested if there are none.
8. My hours at untested or disputed spots are shown as doubt, and never as working service.
9. The spot that I'm told to test is the untested one where I spend the most hours.
10. Only a moderator can change the places and the carriers. They're retired and never deleted, so
    nobody's results or hours are lost with them.
11. Nobody gets a new account unless a moderator or an admin invites them, apart from an admin who's
    named in the server's settings.
12. No account, result or saved week is lost in an upgrade, even of someone who joined by themselves.
13. A place is never given another place's name, even a retired one's, and nor is a carrier. Capitals,
    spaces of every kind and invisible characters make no difference. A new name has something
    visible in it, and no line break.
14. I'm asked before I leave a report that I've begun, by any way out, and if I stay it's as I typed
    it. An untouched form closes at once, and so does one that has just been sent.

## Other rules
The owner has settled these:
- Residents join by invitation only, and the sign-in screen says to ask a town moderator for one.
- Moderators see who sent each result, so that they can stop a prankster. Whenever "Where to test next"
  names a spot, it says what that gives away. A result that's sent from there is like any other.
- The chart is ordered by worst case, so a carrier that mostly fails comes above an untested one.
- Reporting needs a connection, and nothing is queued.
- The town has no time zone setting. The server takes any day that has begun somewhere on Earth.
- A spot is untested if any listed carrier lacks a result there.
- Any disagreement is a dispute, even nine to one.
- Visitors see the grid and its counts, but no dates or notes.
- Results don't expire.
- An account can make 2,000 changes in a day. After that it can still read, and sign in and out.
  A script's calls with no Idempotency-Key aren't counted, since their replies aren't kept.

We chose these:
- A result has the day of its test, since people in a dead spot have to report later. "Latest" goes
  by that day, and on the same day by which was sent last.
- A test from more than 365 days ago isn't accepted.
- A report's form suggests today, until the tester begins to fill it in. A reload suggests today again.
- Back, a reload and closing the tab ask about a begun report in the browser's own pop-up. A phone may
  skip that for the last two.
- A report that's discarded while it's being sent may still arrive, and the question says so.
- Withdrawing a result doesn't bring back the one that it replaced.
- Residents don't see who sent a result, since where someone tests hints at where they spend the week.
- A name that breaks rule 13 and was saved earlier is kept. Its place or carrier can still be renamed,
  retired, restored, or edited under that same name.
- Where the carriers' names don't fit across the grid or "Spot by spot" with their words whole, each
  place has a line for each carrier instead. On a phone, that's from about four carriers.
- A place can be outdoors only, such as a ball field, and then has no indoor spot.
- Hours at a spot that's no longer listed are kept, but left out of the chart, which says so.
- Carriers are ranked by their worst case, so that a lack of tests never helps one. Ties go by the
  best case, and then by name. One is only called the best if its worst case beats every other's best
  case, and is only called beaten if another's worst case beats its best.
- Of two untested spots with equal hours, the one that lacks more carriers is named, and then the first
  by name.
- A week that lists a place twice is refused.
- Hours that aren't saved yet aren't kept on the device, so the page asks before they're left.
- Hours are rounded to a hundredth. Time that isn't spent at a listed place isn't counted.
- A disabled resident's results go on counting until a moderator removes them.
