# Whom to Interview Next

A fieldwork app for door-to-door pollsters, written in Stet. A coordinator lists a village's sampled houses and its reserves. At each door an interviewer lists the adults, and the server draws the one to interview. She records each visit, and is told which houses to revisit now and when to return to the rest. A house that refuses or uses up its attempts is *given up*, and the next reserve opens. The coordinator follows every house's standing and the response rate, and can download the houses as a spreadsheet.

NOTES.md has the rules. Drawing a resident needs a connection to the server. A visit can be recorded later, with the time that it was made. The app can't know whether a typed time is true. It only refuses one that doesn't fit what's on record.

## Starting it
It needs Node 22.15 or later.

    ADMIN_EMAIL=you@example.com ADMIN_PASSWORD=a-long-password stet run --watch

Open http://127.0.0.1:8081 and sign in. Invite interviewers under People, whose mail `stet run` prints. Then create a poll, list its houses, choose its team and start fieldwork. With no settings the server still starts, but has no account to sign in to.

    stet prove --thorough            # proves the claims
    stet test --thorough --scripts   # runs the tests, whose scripts need Python 3 and Chromium
    stet accept                      # records the saved types, after they change

## What's proved
These are proved of every change that the server can save, and are checked again at each save:
- A house's list of adults and its chosen resident are never changed or removed.
- A house joins the line for a reserve exactly when it's given up, and never leaves it or changes its place.
- Once fieldwork starts, the sample, the reserves' order and the number of attempts are fixed. More reserves can only go at the end.
- Only a coordinator changes a poll's settings, stage, team or addresses.
- A house is only listed or visited during fieldwork, by the poll's team or a coordinator, while it's in play and neither completed nor given up.
- An interview is only recorded at a house that has a draw, and is never dated before the minute of that draw. This says nothing of visits that an earlier release saved.
- A visit is saved in its recorder's name, and is never edited. Only a house's latest is taken back, by its recorder or a coordinator, and not once the house is given up.

These are proved of the functions that decide:
- The open reserves are the first ones in the listed order, one for each house in that line, until they run out.
- A house is given up exactly when its latest visit was a refusal, or went unanswered with all its attempts used.
- A visit only counts as an attempt if nobody was available, at least two hours after the last attempt and at a different time of day.
- A visit that's turned down, or is waiting to be confirmed, changes no poll, house or resident.
- A draw is one random number, with one value for each adult. The runtime is trusted to make those equally likely.
- The check that guards a poll's residents lets in its team and the coordinators, and nobody else. Looking up one house for them is refused unless it's in play.

## What's only tested
- That the draw which is saved is the one that was made, and that its spread over 1,400 houses is even.
- That a good listing or visit is accepted, and what people are told when one isn't.
- That a visit is saved in the minute that was typed, and not before fieldwork started, its reserve opened or the house's latest visit.
- That taking visits back and entering them in order, as the app advises, gives the same attempts as recording them at the door.
- Working out a visit's time of day, and the advice on when to return.
- The response rate and the other figures, the spreadsheet, and everything on the page.
- That no reply gives away a resident to someone outside the team, or a waiting reserve's address to an interviewer.
- Several people acting at once, screens that are out of date, lost replies, crashes and restarts.

## Reading the code
Start with src/poll.stet, src/house.stet, src/attempts.stet and src/listing.stet, which have the data and its logic. src/state.stet and src/rules.stet hold every change to the rules, and src/access.stet says who may see and do what. src/routes.stet lists the files that the page calls. The page is in site/src/, and share/ has what both sides use. src/village.tests has the scenes' helpers.

The page uses Stet's look, data_table, sortable, combobox, dialog, menus, toasts, tooltips and icons. It leaves out tabs, since a poll's three screens have addresses of their own and so are links.

## Putting it online
Stet's pages are experimental, and `stet doc KNOWN.pages` lists their known bugs.

For a hosting service, run `stet release --verify --target x86_64-linux-gnu` and then `stet deploy docker`, which adds a Dockerfile and out/backup. Ship everything in out/, and give it these settings. `stet doc DEPLOY BACKUPS` has the rest.
- HOST=0.0.0.0 serves other machines, and PORT is 8080 by default. HOSTS lists the names that people call it by, separated by commas, such as notes.example.com or a router's nas.lan or nas.fritz.box. The server refuses any other, apart from an address or a local name such as localhost.
- STET_BEHIND_PROXY=https says that a proxy in front of it handles TLS. With no proxy, as on a local network, set it to `none`. Passwords and cookies then travel unencrypted.
- DATA is the folder that it saves in, which has to be on a disk that lasts. After the first start, set DATA_THERE=1, so that it won't start empty if that disk is missing. Back it up with `out/backup --from FOLDER --to NEW_FOLDER`, and never with cp.
- ADMIN_EMAIL and ADMIN_PASSWORD add an admin. Any admin can demote or disable another. Use an address that's yours, since its mail can reset the password. If no admin can sign in, a new address adds another.
- SMTP is the mail relay's HOST:PORT, and SMTP_LOGIN is user:password@HOST if it needs a login. MAIL_FROM is the sender's address, and SITE_URL is where a mail's links lead.
