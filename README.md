# Front Page

Front Page is a city suggestion board whose ten top places go to groups of supporters in proportion to
their size. It's for a planning office whose largest district would otherwise fill every top spot.
Residents post and endorse suggestions, and each gets a private note of where they're represented.
Planners reply to suggestions or retire them.

The places are filled one at a time. Once one of a resident's choices is placed, their endorsements
count as a half, then a third, and so on. That method is known as sequential proportional approval
voting.

## Starting it

You need Stet, and Node 22.15 or later. Run this in the project's folder:

    ADMIN_EMAIL=you@example.com ADMIN_PASSWORD=a-long-password stet run --watch

Then open http://127.0.0.1:8081. The admin is the first planner, and makes others on the People screen.
Admins can demote or disable each other. To be a resident, create another account, with the code that
the server prints in place of mailing it.

## An example of the count

Three residents want a park and a bus, and two others want a shelter. Stop any server that you've
started, and start one on an empty board of its own:

```sh
rm -rf tmp/example && DATA=tmp/example stet run 2>&1 | tee example.log
```

Once it says that it's listening, paste this into a second terminal, in the same folder. It makes the
calls that the page would, and needs curl and jq.

```sh
call() {
  curl -sS -b "tmp/$1.cookie" -c "tmp/$1.cookie" -H "content-type: application/json" \
    -d "$3" "http://127.0.0.1:8080/_calls/$2"
}
join_as() {
  account=$(jq -n --arg name "$1" '{$name, email: "\($name)@example.com", password: "a-long-password"}')
  call "$1" account/join "$account" && sleep 1
  code=$(grep -oE 'mail: +\w{4}-\w{4}-\w{4}' example.log | tail -n 1 | awk '{print $2}')
  call "$1" account/join "$(echo "$account" | jq --arg code "$code" '. + {$code}')"
}
words() { jq -n --arg title "$1" '{$title, details: "", district: ""}'; }
post() { call "$1" suggestions/post "{\"typed\": $(words "$2")}"; }
endorse() { call "$1" endorsing/endorse "{\"choice\": $2, \"seen\": $(words "$3")}"; }

{
  for name in ann bo cy di ed; do join_as $name; done
  park=$(post ann Park) bus=$(post ann Bus) shelter=$(post di Shelter)
  for name in ann bo cy; do endorse $name $park Park; endorse $name $bus Bus; done
  for name in di ed; do endorse $name $shelter Shelter; done
} > /dev/null
call visitor ranking/front_page '{}' | jq -r '.places[].card | "\(.wording.title) \(.supporters)"'
```

It prints each place, with its number of supporters:

```
Park 3
Shelter 2
Bus 3
```

Park ties with Bus for first place, and takes it because it's older. Its three supporters then count as
a half each, which leaves Bus a weight of one and a half, so Shelter's two supporters win second place.
Open http://127.0.0.1:8080 to see that front page, where Shelter is marked as beating a bigger
suggestion. To see a private note, sign in as ann@example.com, with the password `a-long-password`.

## Wins and duplicates

A suggestion that holds a place when a planner retires it as "Going ahead" or "Done" becomes a *win*.
The ten newest that still stand are the recent wins. They use no place, but each counts as a choice
that's already placed for everyone who endorses it, so groups take turns as the office works down the
page. **Endorsing can tie you to a win,** since you can't take your endorsement back while the win is
recent. A win ends if it's reopened or changed to "Not going ahead".

A planner who retires a suggestion as "Duplicate" may pick the open one that covers it. The duplicate's
page then links to that *cover*, and each supporter can move their own endorsement across with one
press, with no deadline. If the cover has been retired since, it can't gain a supporter that way.

## What the board can give away

Of other people's endorsements, anyone is shown only each suggestion's total and the order of the ten
places. That goes for planners and admins too, so nobody can check the count from the page.
**A total or the order may still change as someone endorses, and that can give something away, above
all on a small board.** Someone who knows just when you endorse can see which total went up, and if
other places move too, they may learn what else you endorse. The same goes for a move, where the totals
also show whether you already endorsed the cover. The order also shifts as a win is made or ends, which
can hint at what else its supporters endorse, though not at who they are. Whoever can read the data
folder can read every endorsement.

## Limits
- "Already suggested?" begins with the very same title, and those that have every word that you typed.
  The rest is a guess, so it can miss the same idea in other words.
- In comparing districts, I, İ, ı and i are one letter, accents on Greek letters don't count, and
  straight and curly apostrophes are the same. Other accents count, so "Bär" and "Bar" are two districts,
  and so are "Côte" and "COTE".
- Authors' names beside the order, or a new account on People, can hint to a planner at what someone
  endorses.
- Disabling a fake account doesn't strike out its endorsements.
- A planner can't tell apart two authors with one name.
- The page can't take back an endorsement of a "Removed" suggestion.
- Colors repeat after eight districts.

## Working on it

Start reading at share/count.stet, which is the count. src/state.stet and src/rules.stet have the
saved data and its rules, and src/access.stet says who may see and do what. The page is in site/.
NOTES.md has the rest of the board's rules, and AGENTS.md says where a change belongs.

These run the proofs and the tests, which also need Python 3.9 and Chromium:

    stet prove --thorough
    stet test --thorough --scripts

## What's proved

The proofs are about the server, and one calculation in the private note. That the page shows what
it's sent, and sends what it showed you, is only tested. They go by each account's role, and **who can
get an account or a role is only tested.** They take Stet's store and its sign-in on trust, and say
nothing of a call that panics.

**The front page** that the server sends has these properties (src/ranking_rules.stet):
- It has ten places, or one for each open suggestion if there are fewer. No suggestion has two, and a
  retired one has none.
- Each place goes to the most remaining weight, with no rounding. Each recent win counts as a place
  that its supporters already hold.
- A tie goes to the suggestion with the earlier id. That it's the older one is checked at run time.
- The recent wins are the ten newest that stand, or all of them if there are fewer, newest first
  (src/wins.stet).
- Each suggestion has its own words, and its total is the number of accounts that endorse it. Each
  account counts once, both in the total and in the weight.
- A place is marked as beating a bigger suggestion just when an open one that's lower down, or has no
  place, has more supporters.
- Suppose that 20 residents have no place or recent win yet, and agree on an open suggestion. Another
  needs at least 20 supporters to be placed ahead of it. It needs 40 if its supporters each hold a place
  or a recent win already, 60 if they each hold two, and so on. The same goes for a group of any size
  (share/count_rules.stet). It isn't proved that every group ends up with its full share of the ten.

**Every change that this build saves** keeps these rules (src/rules.stet, src/planning.stet), though
older data isn't checked again:
- Only you can give or take back your endorsement. Only a resident can give one, and only to an open
  suggestion.
- Only a resident can post, and only in their own name. A suggestion gets the server's time when it's
  posted, and that never changes.
- Only its author can reword or delete a suggestion, and not while anyone else endorses it or it has
  a reply.
- Only a planner can set someone else's name.
- Only a planner can reply, retire, follow up or reopen. Each change of status adds a reply that
  records it. No reply records a change that didn't happen or the wrong time, and none is ever changed.
- A planner can pick a cover only while retiring a suggestion as "Duplicate". It has to be another
  suggestion that's open then, with the title and district that the planner's page sent. The pick is
  saved as it was sent, and stays until the duplicate's status changes.
- Retiring a suggestion changes nobody's endorsements, with a pick or without.
- A suggestion becomes a win just when it's retired as "Going ahead" or "Done" while it holds a place.
  It's then the newest win. It keeps that age, and ends just when its status is neither of those.
- While a win is recent, its supporters never change.

**Your own endorsements** change only as you ask (src/endorsing.stet):
- If endorsing or taking back succeeds, that endorsement is as you asked, and no other has changed.
- Taking back is refused just when it's your endorsement of a recent win.
- A move is whole or nothing. It takes back your endorsement of the duplicate, leaves you endorsing the
  cover, and changes no other endorsement.
- A move does nothing if you don't endorse the duplicate, or it has no cover that you may see.
  Otherwise it goes through, unless the cover or its words differ from what your page sent, or it would
  give or take back an endorsement that you couldn't by hand.
- The list that's sent for your private note has all of your endorsements, and nobody else's.
- Given that list and the front page, the note finds just the places that you hold, each with the share
  that the count gave you, allowing for your wins. If you hold none, it finds the share that you had for
  every place. The note's list of your wins is only tested.

**The secret** is proved in part (src/privacy.stet). The totals and the order can themselves give
something away, as the warning above says. Beyond those, this much holds:
- The front page, its recent wins and the planners' desk show nothing of anyone's endorsements. They're
  the same for any two sets of endorsements that give the same totals and order.
- A suggestion's details, and what you're allowed to do to it, show no more than its total and its
  cover's.
- When you endorse, take back or move, the answer doesn't depend on anyone else's endorsements, even if
  it's a refusal.

## What's checked at run time
A change that breaks any of these is refused, but it isn't proved that none tries:
- A new suggestion's id comes after all the others. That's what makes an earlier id the older
  suggestion, even if the clock has been set back.
- A new or reworded title or district has no control character, and none that sets the direction of
  writing.

Each count also checks that no recent win is listed twice or is still open, and stops if one is.

## What's only tested

**The count.** src/model.tests compares the front page with a slow model, on generated boards and
histories. That covers the proved parts, and also the row of squares for "If only totals counted".
Other tests check that everyone is sent the same ranking. They also check that groups which endorse only
their own suggestions each get their share of places, rounded down, on a board with no wins.

**The rest of the secret.** No other call shows more of other people's endorsements than the totals and
the order. src/privacy.tests swaps the endorser, or changes how ballots overlap, and checks that every
route sends the same bytes to a fellow supporter, the author, an admin and a visitor. Its suggestions
are open, retired, removed and reopened, wins are made and ended, endorsements are moved and taken back,
and the endorser is promoted and disabled. It doesn't compare how long a reply takes. Other tests check
that residents aren't shown other authors' names or removed suggestions, even as covers.

**The log.** It never names whoever gives, moves or takes back an endorsement, is refused a move, or
tries to take back a recent win, though it says when people sign in. It says who changed a role,
disabled or enabled an account, or sent or withdrew an invitation, to whom and when. That line is
written just after the change is saved, so a crash can lose it.

**Accounts.** Only an admin can give a role, and a planner can't disable another planner or an admin. An
inbox can't join twice by the usual aliases, or by another spelling of its domain. Nothing stops a
person who has several inboxes.

**Posts and decisions.** A valid request is accepted, within the limits on posting and revising. A post,
a reply or a decision is saved with the words and the reason that were sent, apart from the control
characters in a title or a district, and the district's spelling. A follow-up can only be to "Done" or
"Not going ahead".

**Districts and searches.** A district that you type gains no invisible character from anyone else's,
and a search ignores such characters. Tests also check which spellings are one district, what the lists
and the desk show, and the order of "Already suggested?".

**The page.** All that it shows and sends is only tested, as is how it copes with races, stale screens,
lost replies and restarts. A duplicate's page is sent its cover's words and total. A planner's page
sends the cover's words that are in its field, and shows the new ones if it's refused.

**Older data.** A board from before there were wins or covers opens with none, and older titles and
districts open as they were saved. test/data has boards that the last such builds saved.

## Speed
The front page is counted afresh for each request. By hand, that took about 0.15 s with 20,000
residents, 2,000 suggestions and 200,000 endorsements. A much larger or busier board would need a cache.
Wins add under a tenth to that. Making one runs the count twice, since the rules check it.

## Stet's parts
The page uses the starter's look, data_table and its pagination, dialog, toasts, tabs, menus, tooltips,
combobox, relative_time, avatar and icons. The front page, its recent wins and the residents' list of
suggestions aren't data tables, since the first two have a fixed order and the last is prose to read.
There's no part for charts, so the squares are plain CSS.

## Putting it online
Stet's pages are experimental.

For a hosting service, run `stet release --verify --target x86_64-linux-gnu` and then `stet deploy docker`, which adds a Dockerfile and out/backup. Ship everything in out/, and give it these settings. `stet doc DEPLOY BACKUPS` has the rest.
- HOST=0.0.0.0 serves other machines, and PORT is 8080 by default. HOSTS lists the names that people call it by, separated by commas, such as notes.example.com or a router's nas.lan or nas.fritz.box. The server refuses any other, apart from an address or a local name such as localhost.
- STET_BEHIND_PROXY=https says that a proxy in front of it handles TLS. With no proxy, as on a local network, set it to `none`. Passwords and cookies then travel unencrypted.
- DATA is the folder that it saves in, which has to be on a disk that lasts. After the first start, set DATA_THERE=1, so that it won't start empty if that disk is missing. Back it up with `out/backup --from FOLDER --to NEW_FOLDER`, and never with cp.
- ADMIN_EMAIL and ADMIN_PASSWORD add an admin. Use an address that's yours, since its mail can reset the password. If no admin can sign in, a new address adds another.
- SMTP is the mail relay's HOST:PORT, and SMTP_LOGIN is user:password@HOST if it needs a login. MAIL_FROM is the sender's address, and SITE_URL is where a mail's links lead.
- Leave STET_AUDIT unset. `all` would log who endorses, so the server refuses to start with it. A proxy's access log can give that away too, by each caller's address, so leave /_calls/endorsing/ out of it.
