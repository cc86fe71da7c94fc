# Notes

## Open questions
- **Does picking a district from the form's list count as typing it?** Rule 27 says that mine never
  gains an invisible character, and rule 28 that joiners stay. The list drops all that's invisible but
  the joiners after an emoji or in a script such as Persian, which would be misspelled without them. So a
  pick can put those in my field. A name that I type out never gains them.

## Rules that must always hold

### The front page
1. There are ten places. They're filled one at a time, and each goes to the open suggestion with the
   most remaining weight. A suggestion that nobody endorses may fill a spare one.
2. My endorsement counts in full until one of my choices is placed, then as a half, as a third after
   two, and so on. Each recent win that I endorse counts as one of my choices already placed.
3. Weights are compared exactly, and a tie goes to the older suggestion. That's the one that was
   really posted first, and so has the earlier id, even if it's reworded or the clock is set back. Its
   time of posting never changes.
4. No suggestion has two places, and a retired one has none, even if it's a win.
5. Everyone sees the same ranking, whether or not they're signed in.

### Endorsements
6. I endorse a suggestion at most once.
7. Only I can give, take back or move my endorsement.
8. Nobody else is shown what I endorse, where I'm represented or which wins are mine, not even a
   planner or an admin. If two boards differ only in other people's endorsements, and have the same
   totals, order of places and wins, I'm sent exactly the same, whoever I am. So no weight or number
   of residents is sent. README.md says what a change in a total or the order can still give away.
9. Only a resident can endorse, and only an open suggestion.
10. What I've endorsed can't be reworded or deleted under me.
11. The log never says who gave or took back an endorsement, though it may show a refused attempt.
    It never says who tried to take back a recent win, since only its supporters are refused.
12. My endorsements still count once my account is disabled or made a planner's. Otherwise the office
    could find out what I endorse by doing that and watching the totals.

### Suggestions and replies
13. Only a resident can post a suggestion, and only in their own name.
14. Only its author can reword or delete a suggestion, and not once a planner has answered it.
15. Only a planner can reply to a suggestion, retire it, follow it up or reopen it.
16. No status changes without a reason on the record, and the record never changes.
17. That reason's reply gives the new status, and no reply gives a change or a time that isn't true.

### Wins
18. A suggestion becomes a win just when a planner retires it as "Going ahead" or "Done" while it holds
    a place. Nothing that was retired before there were wins is one.
19. A win stands until it's changed to "Not going ahead" or reopened. "Done" leaves it as it was, and
    no newer. A reopened suggestion that's agreed to again is judged afresh.
20. The recent wins are the ten newest that stand, in the order that they were really made, whatever
    the clock said. So when one ends, an older one may be recent again.
21. While a win is recent, its supporters never change. Any other endorsement can be taken back.

### Duplicates
22. A planner may pick a suggestion's *cover* only as they retire it as "Duplicate". The cover is a
    different suggestion, is open, and has the title and district that they picked it by. The pick
    lasts until the duplicate is reopened.
23. A pick moves nobody's endorsement. Only my own press moves mine.
24. A move takes back my endorsement of the duplicate, and leaves me endorsing the cover that I was
    shown. It happens whole or not at all, and touches no other endorsement.
25. Nobody else is shown who moved, and the log doesn't say. Nor does it say who was refused a move,
    since only the duplicate's supporters are.

### Joining
26. Two spellings of one domain, such as münchen.de and xn--mnchen-3ya.de, never let an inbox join
    twice, whichever came first. munchen.de is another domain, and strasse.de isn't straße.de.

### Text
27. Nothing that someone else typed can make my suggestion read differently from what I wrote, beyond
    the spelling of the same district. My district never gains an invisible character that I didn't
    type.
28. A new or reworded title or district has a space for each line break or tab. It has no other control
    character, and none that sets the direction of writing. The joiners that Persian and emoji need stay.
29. What's already saved opens with the same words, totals and order, even if it couldn't be saved now.

### Who may do what
| Person | Sees | Does |
|-|-|-|
| Visitor | The front page, recent wins, suggestions, their totals, their covers and planners' replies | Joins or signs in |
| Resident | Also their own endorsements, where they're represented, and their recent wins | Posts, endorses, and moves an endorsement or takes it back |
| Planner | What a visitor does, and authors' names, removed suggestions and the accounts | Replies, retires, picks a cover, follows up and reopens. Invites and disables residents |
| Admin | What a planner does | What a planner does, and gives roles |

## Other rules that a user would notice
- A confirmed inbox is a resident, so someone with several inboxes has several voices. An office that
  wants more can admit people by invitation only, by setting `anyone_may_join` to false in
  share/joining.stet.
- You can't join if your inbox already has an account or an invitation, even a disabled one. Capitals,
  a `+tag` and the dots in a Gmail address make no difference. A planner can still invite you, and
  accounts that already share an inbox stay.
- The log says who changed a role, disabled or enabled an account, or sent or withdrew an invitation,
  with what they did, to whom and when. It gives accounts by their ids. Posts and replies aren't logged.
- "Already suggested?" shows up to three open suggestions. The very same title comes first, and then
  titles that have every word that you typed, whole and however short. Capitals and punctuation don't
  matter, and accents and emoji only decide between titles that are otherwise the same.
- Posting a suggestion doesn't endorse it. Its author may, like any other resident.
- A resident can have posted at most five suggestions in the last 24 hours, not counting any that
  they've deleted.
- A resident can try to reword or delete 20 times at once, and then once every two minutes. A restart
  of the server resets that.
- A place is marked just when an open suggestion that's lower down, or has no place, has more
  supporters. The mark says that some of those already hold a place or a recent win, and links to
  "How it works".
- Two rows of squares give each place's district, on this front page and if only totals counted. They
  appear once an open suggestion has a supporter.
- A title has up to 100 characters, a district 40, and details or a reply 2,000.
- A district is only a label on a suggestion. The count never looks at it, and nobody is asked where
  they live. It takes the spelling that's already on the board, and a blank one means "Citywide".
  Capitals, extra spaces, invisible characters and the differences under README.md's "Limits" don't make
  it a different one. But an older district that U+202E draws backward stays apart.
- A district that's saved in several spellings has one color, and each filter offers it once. Each
  suggestion keeps the spelling that it was saved with.
- A Persian or emoji district that you type with joiners keeps your spelling, unless the board's has the
  same ones.
- A search for a suggestion or a district ignores invisible characters, in what's saved and in what you
  type. Details keep their line breaks.
- A planner can follow up "Going ahead" with "Done" or "Not going ahead", whether or not it's a win.
  Any other change of reason takes a reopening.
- Before retiring a suggestion that holds a place, a planner is told that agreeing to it makes a win,
  and what that costs its supporters. Gaining or losing a place doesn't make their screen stale, so
  they're given the rule for any other suggestion too. That warning goes once they choose a reason
  that can't make a win.
- If a cover's title or district changes after a planner picks it, they're refused once and shown the
  new words, and their explanation is kept. New details or supporters don't stop them.
- Taking back a recent win that you don't endorse changes nothing, and isn't refused.
- The front page lists the recent wins, newest first, and has no list if there are none. My private
  note lists those that I endorse, and its shares allow for them.
- A duplicate's page shows "Covered by", with the cover's linked title, details and total. Its
  supporters also see "Move my endorsement", with no deadline. Where the move would be refused, the
  button is disabled and says why.
- Being picked doesn't stop a cover's author from rewording or deleting it. Deleting it, or reopening
  the duplicate, takes away the link and the button. Whoever has moved stays moved.
- A move to a retired cover, or by a supporter who's now a planner, is refused unless it only takes
  back. It never goes on to the cover's own cover.
- A "Removed" cover is shown only to planners and its author. For anyone else it's as if it were
  deleted, until it's reopened.
- A move changes nothing, and isn't refused, if you don't endorse the duplicate or its link has gone.
- A move is refused once if the cover's words changed after your screen showed them, or if it's now a
  different suggestion, even one with the same words.
- Reopening a suggestion doesn't change its age.
- If a suggestion changed after your screen showed it, your endorsement, reply or decision is
  refused once, so that you can read it again. For a planner, a colleague's reply counts as a change.
- Escape, or a click outside a dialog, asks before it discards a rewording, a decision or an invitation.
- A retired suggestion keeps its endorsements, which count again if it's reopened. Unless it's a
  recent win, they don't reduce their owners' weight meanwhile, and can still be taken back.
- A suggestion that's retired as "Removed" is hidden from everyone but planners and its author. That
  includes its supporters, who don't see it among their endorsements unless it's reopened.
- Only planners and the author see who posted a suggestion. A planner's reply shows their name to all.
