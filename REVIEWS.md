# Reviews

## 2027-01-08, of d5a53a0
I found three small bugs, and none in the count, the wins or the move itself.

### What I tried
I used the built server, Chromium and scenes. These all went right:
- **The count.** With 4,000 residents, 2,000 suggestions and 38,721 endorsements, it matched exact
  fractions while 24 wins were made and 6 ended. The page's note was right for someone with four wins
  and ten places. No list took over 30 ms.
- **Moves.** 295 supporters each sent theirs twice, from 32 callers, and I killed the server halfway.
  Each move was whole or absent, and none that had been answered was lost.
- **The page.** Double clicks, a phone's width, a rewording before a move, clearing a pick, a pick that
  a colleague retires, a reload in the dialog, and Back or a second tab after signing out.
- **Secrets and odd input.** The log with a full, failing or slow disk, someone else's idempotency
  key, a disabled account, broken and huge requests, and some 35 spellings of email addresses.

### Bugs, worst first
**1. One inbox gets two voices if its domain has a letter such as ü.**
- **Input:** Call `account/join` as `anna@münchen.de`, and then as `anna@xn--mnchen-3ya.de`, each with
  its code. Endorse one suggestion from both accounts.
- **Right answer:** The second is refused, and the total is 1. Those are two spellings of one address,
  and NOTES.md says "You can't join if your inbox already has an account".
- **What it did:** It addressed both codes to `anna@xn--mnchen-3ya.de`, made both accounts, and gave a
  total of 2. It also let in both `k@straße.de` and `k@xn--strae-oqa.de`.

**2. Whoever names a district first can spoil its name on other people's suggestions.**
- **Input:** Ed posts with the district `"\u202B" + "\u200F".join("Old Mill")`, in Python's notation.
  Bo then types a plain "Old Mill" on the page, and posts Library.
- **Right answer:** Library's district reads "Old Mill". Ed's invisible characters shouldn't change
  what Bo's suggestion says.
- **What it did:** In Chromium, the front page gives Library's district as "lliM dlO".
- **A milder case,** which a paste could cause: Ann posts with `"River\u200Bside"`, and then Bo with a
  plain "Riverside". A search for "riverside" should find Bo's suggestion, and finds neither.

**3. A planner can publish a cover whose words they never saw.**
- **Input:** A planner begins to retire Swim as "Duplicate", and picks "Lido (Citywide, by cy)". Cy
  rewords Lido to "Casino". A few seconds later, the planner presses "Retire it".
- **Right answer:** It's refused once. NOTES.md says "If a suggestion changed after your screen showed
  it, your endorsement, reply or decision is refused once, so that you can read it again".
- **What it did:** The field still said Lido, and there was no warning. Swim's page then said "Covered
  by Casino", above the planner's permanent reply "Same as Lido." No endorsement moved. The harm is
  small, since Cy may also reword it after the pick.

### For the owner to decide
README.md or NOTES.md allows each of these. I tried them, and each could hurt a user.
1. **Should a move follow a chain of duplicates?** Cover A with B, and later B with C, as could happen
   with the ticket's three wordings. A's supporters are refused a move to either, though the ticket says
   that they can move "for as long as it stays a duplicate". The planner isn't warned. It's the same
   once B is "Going ahead". This is the first open question in NOTES.md.
2. **Should planners see both the authors and the order?** Ann and Bo each post a suggestion, Ann's
   first, and are its only supporters. Ann also endorses Shelter. The order is then Shelter, Bo's,
   Ann's, and otherwise it would be Shelter, Ann's, Bo's. The desk names the authors, so a planner who
   guesses that authors endorse their own learns that Ann backs Shelter, from one look. README.md's
   examples only warn of someone who watches as the board changes.
3. **Should there be a way to strike out fake accounts?** A planner invited pat+0@ to pat+3@ of their
   own inbox as residents, and took first place with those four. An admin disabled all four, and it kept
   its total and its place. The only cure is to retire the suggestion, which hurts any real supporters.
