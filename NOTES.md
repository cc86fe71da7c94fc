# Notes

There are no open questions about the spec.

## Rules that must always hold

### The front page
1. There are ten places. They're filled one at a time, and each goes to the open suggestion with the
   most remaining weight. No suggestion has two, and one that nobody endorses may fill a spare one.
2. My endorsement counts in full until one of my choices is placed, then as a half, as a third after
   two, and so on. Each recent win that I endorse counts as one of my choices already placed, though it
   has no place itself.
3. Weights are compared exactly, and a tie goes to the suggestion that was really posted first, even if
   it's reworded or reopened, or the clock is set back. Its time of posting never changes.
4. Everyone sees the same ranking, whether or not they're signed in.

### Endorsements
5. Only a resident can endorse, only an open suggestion, and at most once.
6. Only I can give, take back or move my endorsement. A planner's pick of a cover moves nobody's.
7. What I've endorsed can't be reworded or deleted under me.
8. Nobody else is shown what I endorse, whether I've moved an endorsement, where I'm represented or
   which wins are mine, not even a planner or an admin. If two boards differ only in other people's
   endorsements, and have the same totals, order of places and wins, I'm sent exactly the same, whoever
   I am. So no weight or number of residents is sent.
9. The log never says who gave, took back or moved an endorsement. Nor does it say who was refused a
   move or the taking back of a recent win, since only supporters are. It may show other refusals.
10. My endorsements still count once my account is disabled or made a planner's. Otherwise the office
    could find out what I endorse by doing that and watching the totals.

### Suggestions and replies
11. Only a resident can post a suggestion, and only in their own name.
12. Only its author can reword or delete a suggestion, and not once a planner has answered it.
13. Only a planner can reply to a suggestion, retire it, follow it up or reopen it.
14. Each change of status comes with a reply that gives the reason and the new status. No reply gives a
    change or a time that isn't true, and none ever changes.

### Wins
15. A suggestion becomes a win just when a planner retires it as "Going ahead" or "Done" while it holds
    a place.
16. A win stands until it's changed to "Not going ahead" or reopened. "Done" doesn't make it any newer.
    A reopened suggestion that's agreed to again is judged afresh.
17. The recent wins are the ten newest that stand, in the order that they were really made, whatever
    the clock said. So when one ends, an older one may be recent again.
18. While a win is recent, its supporters never change. Any other endorsement can be taken back.

### Duplicates
19. A planner may pick a suggestion's cover only as they retire it as "Duplicate". The cover is a
    different suggestion, is open, and has the title and district that they picked it by. The pick
    lasts until the duplicate is reopened.
20. A move takes back my endorsement of the duplicate, and leaves me endorsing the cover that I was
    shown. It happens whole or not at all, and touches no other endorsement.

### Joining
21. Two spellings of one domain, such as münchen.de and xn--mnchen-3ya.de, never let an inbox join
    twice, whichever came first. munchen.de is another domain, and strasse.de isn't straße.de.

### Text
22. Nothing that someone else typed can make my suggestion read differently from what I wrote, beyond
    the spelling of the same district. My district never gains an invisible character that I didn't
    type. Picking a district from the form's list counts as typing it.
23. A new or reworded title or district has a space for each line break or tab. It has no other control
    character, and none that sets the direction of writing. The joiners that Persian and emoji need stay.
24. What's already saved opens with the same words, totals and order, even if it couldn't be saved now.

### Who may do what
| Person | Sees | Does |
|-|-|-|
| Visitor | The front page, recent wins, suggestions, their totals, their covers, and planners' replies with their names | Joins or signs in |
| Resident | Also their own endorsements, where they're represented, their recent wins, and which suggestions are their own, even if removed | Posts, endorses, and moves an endorsement or takes it back |
| Planner | What a visitor does, and authors' names, removed suggestions and the accounts | Replies, retires, picks a cover, follows up and reopens. Invites and disables residents |
| Admin | What a planner does | What a planner does, and gives roles |

## Other rules that a user would notice

### Accounts
- A confirmed inbox is a resident. An office can admit people by invitation only, by setting
  `anyone_may_join` to false in share/joining.stet.
- You can't join if your inbox already has an account or an invitation, even a disabled one. Capitals,
  a `+tag` and the dots in a Gmail address make no difference. A planner can still invite you.
- The log gives accounts by their ids. Posts and replies aren't logged.

### Posting
- A title has up to 100 characters, a district 40, and details or a reply 2,000.
- Posting a suggestion doesn't endorse it. Its author may, like any other resident.
- A resident can have posted at most five suggestions in the last 24 hours, not counting any that
  they've deleted.
- A resident can try to reword or delete 20 times at once, and then once every two minutes. A restart
  of the server resets that.

### Districts
- A district is only a label on a suggestion. The count never looks at it, and nobody is asked where
  they live. A blank one means "Citywide", which the public filter doesn't offer.
- Capitals, extra spaces and invisible characters don't make a district a different one. But an older
  district that U+202E draws backward stays apart.
- A district takes the spelling that's already on the board. A Persian or emoji one that you type with
  joiners keeps your spelling, unless the board's has the same ones.
- A district that's saved in several spellings has one color, and each filter offers it once. Each
  suggestion keeps the spelling that it was saved with.

### Searching
- A search for a suggestion or a district ignores capitals, accents and invisible characters, in what's
  saved and in what you type.
- "Already suggested?" shows up to three open suggestions. A title has one of your words only if it has
  it whole, however short it is. Capitals and punctuation don't matter, and accents and emoji only
  decide between titles that are otherwise the same.

### The front page
- The mark on a place that beats a bigger suggestion says that some of the bigger one's supporters
  already hold a place or a recent win, and links to "How it works".
- Two rows of squares give each place's district, on this front page and if only totals counted. They
  appear once an open suggestion has a supporter.
- The front page lists the recent wins, newest first, and has no list if there are none. My private
  note lists those that I endorse.

### Retiring
- A planner can follow up "Going ahead" with "Done" or "Not going ahead", whether or not it's a win.
  Any other change of reason takes a reopening.
- Before retiring a suggestion that holds a place, a planner is told that agreeing to it makes a win,
  and what that costs its supporters. Gaining or losing a place doesn't make their screen stale, so
  they're given the rule for any other suggestion too. That warning goes once they choose a reason
  that can't make a win.
- A retired suggestion keeps its endorsements, which count again if it's reopened. Unless it's a
  recent win, they don't reduce their owners' weight meanwhile.
- A suggestion that's retired as "Removed" is hidden from everyone but planners and its author, until
  it's reopened. Its supporters don't see it among their endorsements, and as a cover it's as if it
  were deleted.

### Moving
- A duplicate's page shows "Covered by", with the cover's linked title, details and total. Its
  supporters also see "Move my endorsement". Where the move would be refused, the button is disabled
  and says why.
- Deleting the cover, or reopening the duplicate, takes away the link and the button. Whoever has moved
  stays moved.
- A move to a retired cover, or by a supporter who's now a planner, is refused unless it only takes
  back. It never goes on to the cover's own cover.

### Stale screens and slips
- If a suggestion changed after your screen showed it, your endorsement, move, reply or decision is
  refused once, so that you can read it again. For a planner, a colleague's reply counts as a change.
  For a move, so does a different cover, even one with the same words.
- If a cover's title or district changes after a planner picks it, they're refused once and shown the
  new words, and their explanation is kept. New details or supporters don't stop them.
- Escape, or a click outside a dialog, asks before it discards a rewording, a decision or an invitation.
