# Front Page

A city suggestion board whose ten top places go to groups of supporters in proportion to their size.
Residents post and endorse suggestions, and each gets a private note of where they're represented.
Planners reply to suggestions or retire them. Anyone can follow the count a place at a time.

Once one of a resident's choices is placed, their endorsements count as a half, then a third, and so
on. That method is known as sequential proportional approval voting. NOTES.md has the rest of the
rules, and the open questions.

## Starting it

    ADMIN_EMAIL=you@example.com ADMIN_PASSWORD=a-long-password stet run --watch

Open http://127.0.0.1:8081. The admin is the first planner, and makes others on the People screen.
Admins can demote or disable each other. To be a resident, create another account, with the code that
the server prints in place of mailing it. This and the tests need Node 22.15 or later.

    stet prove --thorough
    stet test --thorough --scripts    # The scripts need Python 3.9 and Chromium.

Start reading at share/count.stet, which is the count. src/state.stet and src/rules.stet have the
saved data and its rules, and src/access.stet says who may see and do what. The page is in site/.

## What's proved

Of the count, for any ballots:
- It fills ten places, or as many as there are suggestions, and gives no suggestion two.
- Each place goes to the most remaining weight, with no rounding, and a tie goes to the suggestion
  that's listed first.
- A large group can't crowd out a smaller one. If a winner's supporters all hold *n* places already,
  they're at least *n* + 1 times as many as any group that holds none yet and agrees on another
  suggestion.

Listing just the open suggestions, oldest first, turning the saved endorsements into ballots, and
showing the result are only tested.

Of every change that the server saves, taking Stet's store on trust:
- Only you can give or take back your endorsement. Only a resident can give one, and only to an open
  suggestion.
- Only a resident can post, and only in their own name.
- Only its author can reword or delete a suggestion, and not while anyone else endorses it or it has
  a reply. That its total of endorsements is right, which this goes by, is only tested.
- Only a planner can reply, retire or reopen. Retiring and reopening each add a reply, and no reply
  is ever changed.

## What's only tested
- An endorsement counts once, however often it's sent. Its table's key is the resident and the
  suggestion.
- Nobody is shown who else endorsed a suggestion. A test swaps the endorser, and checks that the
  author, an admin and a visitor are sent the same bytes. Whoever can read the data folder can still
  find out, and NOTES.md says what the public weights can give away on a very small board.
- Authors' names and removed suggestions are hidden from other residents.
- Everyone gets the same ranking, and each private note is right.
- Groups that endorse only their own suggestions each get their share of places, rounded down.
- Everything on the page, the daily limit, races, stale screens, lost replies and restarts.

The front page is counted afresh for each request. By hand, that took about 0.15 s with 20,000
residents, 2,000 suggestions and 200,000 endorsements. A much larger or busier board would need a cache.

## Stet's parts
The page uses the starter's look, data_table and its pagination, dialog, toasts, tabs, menus, tooltips,
combobox, relative_time, avatar and icons. The front page, the count and the residents' list of
suggestions aren't data tables, since the first two have a fixed order and the last is prose to read.
There's no part for charts, so the bars and squares are plain CSS.

## Putting it online
Stet's pages are experimental.

For a hosting service, run `stet release --verify --target x86_64-linux-gnu` and then `stet deploy docker`, which adds a Dockerfile and out/backup. Ship everything in out/, and give it these settings. `stet doc DEPLOY BACKUPS` has the rest.
- HOST=0.0.0.0 serves other machines, and PORT is 8080 by default. HOSTS lists the names that people call it by, separated by commas, such as notes.example.com or a router's nas.lan or nas.fritz.box. The server refuses any other, apart from an address or a local name such as localhost.
- STET_BEHIND_PROXY=https says that a proxy in front of it handles TLS. With no proxy, as on a local network, set it to `none`. Passwords and cookies then travel unencrypted.
- DATA is the folder that it saves in, which has to be on a disk that lasts. After the first start, set DATA_THERE=1, so that it won't start empty if that disk is missing. Back it up with `out/backup --from FOLDER --to NEW_FOLDER`, and never with cp.
- ADMIN_EMAIL and ADMIN_PASSWORD add an admin. Use an address that's yours, since its mail can reset the password. If no admin can sign in, a new address adds another.
- SMTP is the mail relay's HOST:PORT, and SMTP_LOGIN is user:password@HOST if it needs a login. MAIL_FROM is the sender's address, and SITE_URL is where a mail's links lead.
