# Reviews

The five bugs below have been fixed. The owner has settled the questions, and NOTES.md and README.md's
"Limits" have the answers.

## 2027-01-08, of d5a53a0
I found three small bugs, and none in the count, the wins or the move itself.

### What I tried
I used the built server, Chromium and scenes. These all went right:
- **The count.** With 4,000 residents, 2,000 suggestions and 38,721 endorsements, it matched exact
  fractions while 24 wins were made and 6 ended. The page's note was right for someone with four wins
  and ten places. No list took over 30 ms.
- **Moves.** 295 supporters each sent theirs twice, from 32 callers, and I killed the server halfway.
  Each move was whole or absent, and none that had been answered was lost.
- **The page.** Double clicks, a phone's width, a rewording before a move, clearing a pick, a pick that
  a colleague retires, a reload in the dialog, and Back or a second tab after signing out.
- **Secrets and odd input.** The log with a full, failing or slow disk, someone else's idempotency
  key, a disabled account, broken and huge requests, and some 35 spellings of email addresses.

### Bugs, worst first
**1. One inbox gets two voices if its domain has a letter such as ü.**
- **Input:** Call `account/join` as `anna@münchen.de`, and then as `anna@xn--mnchen-3ya.de`, each with
  its code. Endorse one suggestion from both accounts.
- **Right answer:** The second is refused, and the total is 1. Those are two spellings of one address,
  and NOTES.md says "You can't join if your inbox already has an account".
- **What it did:** It addressed both codes to `anna@xn--mnchen-3ya.de`, made both accounts, and gave a
  total of 2. It also let in both `k@straße.de` and `k@xn--strae-oqa.de`.

**2. Whoever names a district first can spoil its name on other people's suggestions.**
- **Input:** Ed posts with the district `"\u202B" + "\u200F".join("Old Mill")`, in Python's notation.
  Bo then types a plain "Old Mill" on the page, and posts Library.
- **Right answer:** Library's district reads "Old Mill". Ed's invisible characters shouldn't change
  what Bo's suggestion says.
- **What it did:** In Chromium, the front page gives Library's district as "lliM dlO".
- **A milder case,** which a paste could cause: Ann posts with `"River\u200Bside"`, and then Bo with a
  plain "Riverside". A search for "riverside" should find Bo's suggestion, and finds neither.

**3. A planner can publish a cover whose words they never saw.**
- **Input:** A planner begins to retire Swim as "Duplicate", and picks "Lido (Citywide, by cy)". Cy
  rewords Lido to "Casino". A few seconds later, the planner presses "Retire it".
- **Right answer:** It's refused once. NOTES.md says "If a suggestion changed after your screen showed
  it, your endorsement, reply or decision is refused once, so that you can read it again".
- **What it did:** The field still said Lido, and there was no warning. Swim's page then said "Covered
  by Casino", above the planner's permanent reply "Same as Lido." No endorsement moved. The harm is
  small, since Cy may also reword it after the pick.

### For the owner to decide
README.md or NOTES.md allows each of these. I tried them, and each could hurt a user.
1. **Should a move follow a chain of duplicates?** Cover A with B, and later B with C, as could happen
   with the ticket's three wordings. A's supporters are refused a move to either, though the ticket says
   that they can move "for as long as it stays a duplicate". The planner isn't warned. It's the same
   once B is "Going ahead". This is the first open question in NOTES.md.
2. **Should planners see both the authors and the order?** Ann and Bo each post a suggestion, Ann's
   first, and are its only supporters. Ann also endorses Shelter. The order is then Shelter, Bo's,
   Ann's, and otherwise it would be Shelter, Ann's, Bo's. The desk names the authors, so a planner who
   guesses that authors endorse their own learns that Ann backs Shelter, from one look. README.md's
   examples only warn of someone who watches as the board changes.
3. **Should there be a way to strike out fake accounts?** A planner invited pat+0@ to pat+3@ of their
   own inbox as residents, and took first place with those four. An admin disabled all four, and it kept
   its total and its place. The only cure is to retire the suggestion, which hurts any real supporters.

## 2027-01-08, of f276aa6
This looks where the review above didn't, at the same code. I found two more small bugs, both in how
text is compared. Neither loses data, miscounts or gives away an endorsement.

### What I tried
I used the built server and Chromium. These all went right:
- **Accounts.** Inviting again, or over an existing account or a higher role. Old links after a disabling
  or a new password. Two admins demoting each other at once, and a promotion racing an endorsement.
- **Mail.** A relay that refuses, defers or hangs on some addresses among good ones, and a kill while
  it was down. Each good code and invitation arrived.
- **The data folder.** Each file cut short, damaged or deleted, and a second server on it. The server
  either had all the data or refused to start.
- **Forms.** Editing in two tabs, repeated Escapes, a cover that's typed but not picked, a reply to
  something just deleted, and a draft after signing out. Going Back to a new post empties the form if it
  had a district, but a notice quotes the text.
- **Odd text** in titles, districts, names, searches and addresses: HTML, control characters, line
  breaks, other scripts and huge page numbers.
- **A busy board.** It had 2,000 suggestions with the longest details, and 200 scripted callers polling
  a search while others endorsed. No endorsement took over 0.2 s, and no front page over 1.3 s.
- **The log** under `stet run`, and with other values of STET_AUDIT. It named no endorser.

I couldn't try out/backup, since `stet deploy` needs a tool that isn't installed here.

### Bugs, worst first
**1. "Already suggested?" can miss an open suggestion with the very same title.**
- **Input:** Ann posts "Free parking on Sundays", "Bike parking at the station", "Park and ride for
  match days", "A new dog park" and "Bus to the zoo". Bo opens "Make a suggestion", and types "A new dog
  park" as his title. He then tries "Bus to the zoo".
- **Right answer:** Each time, Ann's suggestion with that title is shown. The panel says "Similar titles
  show up here as you type", and it's there to stop two versions of an idea from splitting supporters.
- **What it did:** For the dog park it showed the three about parking, and not the dog park. For the bus
  it showed nothing, as it did for a second "A new gym". So Bo is led to think that his idea is new.

**2. Capitals split a district in two if its name is Turkish or Greek.**
- **Input:** Bo posts with the district "Kadıköy", and then Cy with "KADIKÖY", which is the same name in
  capitals. Cy doesn't pick the spelling that the field offers.
- **Right answer:** There's one district, with both suggestions. NOTES.md says "Capitals, extra spaces
  and invisible characters don't make it a different one".
- **What it did:** It listed two districts, and the filter for "Kadıköy" left out Cy's suggestion.
  "Κυψέλη" and "ΚΥΨΕΛΗ" split too.
- **A likelier case,** which NOTES.md doesn't rule out: "King's Cross" and "King’s Cross" are two
  districts as well, though they look alike. Many phones type the curly apostrophe by themselves.

### For the owner to decide
README.md or NOTES.md allows each of these. I tried them, and each could hurt a user.
1. **Should planners see each account the moment that it joins?** Di, a visitor, presses Endorse, is
   asked to join, and then presses it again. A planner with People and the desk open sees "Di" appear,
   and seconds later sees one total go up. README.md warns of someone who knows just when you endorse,
   but here the app itself tells them. Di was told "Nobody is shown what you endorse" as she joined.
2. **Should a planner be able to tell which account posted something?** Two residents join as "Sam Lee",
   and one posts spam. The desk and the suggestion give only the name, and People lists both. A planner
   has to guess which to disable, and a spammer can take a neighbor's name on purpose.
3. **Should a supporter be able to take back a "Removed" suggestion?** Rule 21 allows it, but the page
   has no way to. If it's Di's only choice, her note says "None of your choices has a place yet" while
   "You endorsed" is empty. Her endorsement counts again if the suggestion is reopened.
4. **Are eight colors enough?** The ninth district to be named gets the first one's color. In "Places by
   district", their squares then look like one district's, and only a tooltip tells them apart.
