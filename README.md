# Whom to Interview Next

This is a web app for door-to-door pollsters, written in Stet. It chooses fairly whom to interview at each house, and decides when to go back and when to move on to a reserve.

A coordinator lists a village's sampled houses and, in order, its reserves. At each door an interviewer lists the adults, and the server draws one. She records each visit or appointment, and is told which houses to try again at another time of day. A house that refuses or uses up its attempts is *given up*, and the next reserve opens. The coordinator follows every house's standing and the response rate, and can download the houses as a spreadsheet. If the team was at the wrong door, the coordinator can start that house over, which removes its visits.

## Running a first poll
You need Stet, and Node 22.15 or later. Start the server from this folder. It adds the account that you name here, and saves everything in data/.

    ADMIN_EMAIL=you@example.com ADMIN_PASSWORD=a-long-password stet run

1. **Sign in.** Once it prints `ready 8080`, open http://127.0.0.1:8080 and sign in with that address and password.
2. **Invite an interviewer.** Under People, enter `Ann` and `ann@example.com`, and press Invite. No mail is set up, so the server prints her link. Open it, without its quotes, in a private window. Set a password such as `another-long-password`, and sign in there as Ann.
3. **Create a poll.** Back in your own window, go to Polls and press New poll. Name it `Ferry poll`, and press Create poll.
4. **List its houses.** Each goes on a line, with any directions after a semicolon or a tab. Paste these into New sampled houses, and press Add sampled houses:

       1 Ferry Road; blue door
       2 Ferry Road
       3 Ferry Road

   Then paste these into New reserves, and press Add reserves:

       1 Weir Lane
       2 Weir Lane

5. **Start fieldwork.** Type `Ann` into Interviewers, and choose her. Press Start fieldwork, and then Start.
6. **Draw a resident.** In Ann's window, open Ferry poll and then 1 Ferry Road. List `Ida` and `Joel`, press Draw one at random, and then Draw. The screen asks for one of them, and will always name the same one. Choose Completed, and press Record visit.
7. **Record a refusal.** Go back to Where to next, and open 2 Ferry Road. Choose Refused, press Record visit, and then Give it up. Ann is told "Recorded. The reserve at 1 Weir Lane is now open."
8. **See the response rate.** In your own window, open Progress, which only coordinators have. The rate is **25%**, or "1 of 4 in play", since both the refusal and its reserve count. Without reserves it's 33.3%.

A house is *in play* if it's sampled, or is a reserve that has opened. NOTES.md has the rest of the rules, such as when an unanswered knock uses an attempt.

## What's proved and what's only tested
Both promises in SPEC.md are proved of every change that the server can save:
- **A house's resident is never redrawn,** even if two interviewers list it at once. Nothing changes or removes its adults or its draw.
- **Exactly one reserve opens for each house that's given up,** in the listed order, until they run out. Nothing else opens one. That Where to next lists it, and that people are told the right one, are only tested.

These are also proved of every change, and checked again at each save:
- Only a coordinator sets up a poll. Fieldwork fixes its sample, its addresses, its reserves' order, its attempts and its calling hours, though not its time zone. A closed poll's response rates don't change.
- Only the team or a coordinator lists adults or records a visit, during fieldwork, at an unfinished house in play.
- A visit is saved in its recorder's name and never edited. It's only removed by being taken back or by starting over, and never at a house that's given up.
- A visit isn't dated in the future, in a closed spell, or before fieldwork, its reserve's opening or the house's latest visit. An interview is never from before the minute of its draw.
- An unanswered visit uses an attempt exactly when the house is due, which is never outside the calling hours or ahead of an appointment.
- A house has at most three appointments, each within 14 days of its visit, and making one uses no attempt. After 100 visits it only takes an attempt, an interview or a refusal.
- A new or changed address, or name of a poll or a user, has something in it that can be seen.

These are proved of today's calls, so a new call needs its own proofs:
- The draw gives each listed adult the same chance, and the one who's drawn is the one who's saved and sent to the page. No call can save a made-up draw, though a new one could draw several times and pick.
- A visit that fits the rules is accepted if its screen is up to date, and is saved as it was reported, in its typed minute. One that's turned down changes nothing, and no house is given up without asking.
- Taking a visit back removes just that one. Starting over removes just that house's visits, and only if the coordinator's list of them is current.
- The Progress screen's response rates, and its counts of the houses still to get and the reserves left, are those of the saved poll.
- No reply to an interviewer's calls about polls depends on who lives in another team's houses, or on where a waiting reserve is. That leaves out how long a reply takes, and the next reserve once she agrees to give a house up, even if none then opens.

The proofs are about the server, and about calls that don't panic. They say nothing of what an earlier release saved, and they trust Stet's store, sign-in, random numbers, Unicode tables and time zones. These are **only tested:**
- The whole page, including the day that its form offers and what it does with no signal. The proofs take what it sends to be what the person meant. A phone whose clock is wrong is only tried in the arithmetic.
- Reading a typed time, and finding a poll's time zone and the village's day. Every rule about an appointment's time, or a visit that's recorded later, relies on that.
- Which characters can't be seen, which spellings count as the same name or address, and reading a pasted list.
- The advice on when to return, the rest of what each screen is sent, the spreadsheet, and the wording and order of refusals.
- That good names, good changes to a poll and taking a visit back are accepted, and that the fullest house's visits fit in a request.
- That taking visits back and entering them in order gives the same attempts as at the door. A typed time has no seconds, so a knock within a minute of the two-hour mark may count differently.
- Who may invite, disable or give out roles, that others are kept out of the coordinators' calls, and that email addresses and another team's addresses and notes stay private.

A few rules are checked on every call instead, such as the bounds on calling hours and that only a coordinator sets someone else's name. The tests also play random fieldwork against a poll that's kept by hand, and try several people acting at once, lost replies, crashes and a poll of 2,000 houses.

## Limits
At the door:
- **Drawing a resident needs a connection to the server.** A visit can be recorded later, with the time that it was made.
- **The app can't know whether a typed time is true.** It only refuses one that doesn't fit what's on record.
- **A visit that couldn't be sent is forgotten if she leaves its screen,** or if the poll is closed in the meantime. When she enters it again she has to tick "I made this visit earlier" herself, or it's saved as made now.
- **An interview that's waiting for a signal is lost if a teammate gives the house up first.** It can never be recorded, and the house counts as a refusal or as never reached.
- **Day relies on the phone's clock** to tell how long it has been without a signal. It starts empty on a phone whose clock is already on a later day, or whose browser doesn't know the village's time zone. It can be a day early if the clock is set back while there's no signal, or if it's slow and midnight has only just passed.

Starting a house over:
- **A house that's given up is never started over,** even if the team was at the wrong door. Three knocks can give a house up on its first day.
- **The adults and the chosen resident stay,** even if they were listed for practice. The spreadsheet goes on counting those adults.
- **The question only counts the visits.** It doesn't say that one of them is an interview, and nothing brings that back.

Setting up:
- **Commas separate nothing in a pasted list,** so a row from a comma-separated file is read as one long address.
- **Straight and curly apostrophes are different.** So `1 O'Neil Road` and `1 O’Neil Road` can both be in a poll, and one adult can be listed twice in that way.
- **Changing the time zone during fieldwork leaves no record,** though it moves the calling hours and the times of day.
- **The team's list doesn't tell apart two people with the same name,** and whoever is chosen can read that poll's residents. A name can't be corrected once its invitation is accepted, so invite them under names that differ.
- **Nobody is told when an invitation can't be delivered.** Only the server's log says so.
- **A closed spell that a fast clock dated can't be mended.** See "The server needs the right time", below.

Data from earlier releases:
- **The first release didn't keep the times when a poll was closed or a reserve was added.** Its polls still open, with their visits. But a new visit isn't checked against a closed spell that began under it, or against the addition of a reserve that it saved.
- **A poll from before there were calling hours has midnight to midnight.**
- **Going back to an earlier release takes a backup,** once this one has saved calling hours, an appointment or one of those times, if that release lacks them.

## Working on the code
    stet prove --thorough            # proves the claims
    stet test --thorough --scripts   # runs the tests, whose scripts need Python 3 and Chromium
    stet accept                      # records the saved types, after they change

`stet run --watch` takes each edit as you make it, and serves the page on port 8081. The links that it prints still say 8080, so change that by hand.

The server is in src/, the page is in site/src/, and share/ has what both use.
- **The data and its logic** are in src/poll.stet, src/house.stet, src/attempts.stet, src/listing.stet and share/calling_hours.stet. Start with those.
- **The rules on saving** are named in src/state.stet, and written out in the same order in src/rules.stet.
- **Who may see and do what** is in src/access.stet, and src/privacy.stet has the proofs about secrets.
- **The calls** are in the files that src/routes.stet lists. src/addresses.stet reads a pasted list, and src/new_names.stet says what a new name needs.
- **A visit** is recorded by src/visits.stet. src/visit_checks.stet has its refusals in order, src/visit_rows.stet what its screen lists, and src/visit_specs.stet what its claims mean. Its form is site/src/visit_form.stet, with earlier_time.stet and visit_sending.stet.
- **The tests** are filed by subject. src/village.tests has the scenes' helpers, src/index_cards.tests is the poll that's kept by hand, and src/first_poll.tests plays the example above.

The page uses Stet's look, data_table, sortable, combobox, dialog, menus, toasts, tooltips and icons. It leaves out tabs, since a poll's three screens have addresses of their own and so are links. The question about starting a house over uses dialog's `AlertDialog` and not its `confirm`, which would withdraw the question when a change takes its button away.

## Putting it online
Stet's pages are experimental. For a hosting service, run `stet release --verify --target x86_64-linux-gnu` and then `stet deploy docker`, which adds a Dockerfile and out/backup. Ship everything in out/, and give it these settings.
- HOST=0.0.0.0 serves other machines, and PORT is 8080 by default. HOSTS lists the names that people call it by, separated by commas, such as notes.example.com or a router's nas.lan or nas.fritz.box. The server refuses any other, apart from an address or a local name such as localhost.
- STET_BEHIND_PROXY=https says that a proxy in front of it handles TLS. With no proxy, as on a local network, set it to `none`. Passwords and cookies then travel unencrypted.
- DATA is the folder that it saves in, which has to be on a disk that lasts. After the first start, set DATA_THERE=1, so that it won't start empty if that disk is missing. Back it up with `out/backup --from FOLDER --to NEW_FOLDER`, and never with cp.
- ADMIN_EMAIL and ADMIN_PASSWORD add an admin. Any admin can demote or disable another. Use an address that's yours, since its mail can reset the password. If no admin can sign in, a new address adds another.
- SMTP is the mail relay's HOST:PORT, and SMTP_LOGIN is user:password@HOST if it needs a login. MAIL_FROM is the sender's address, and SITE_URL is where a mail's links lead.

**The server needs the right time,** so keep its clock synchronized. Nothing is ever redated. If the clock runs fast and is then put right:
- A house takes no visit until the clock passes the start of fieldwork, its opening as a reserve and its latest visit. An interview has to wait for the time of its draw too.
- The advice on when to return can name the wrong day.
- A misdated visit can be taken back, unless it gave its house up. Otherwise it keeps its time, and any attempt that it used.
- A closed spell keeps its wrong times. Visits are refused for those hours, even if they're still to come, and not for the hours when the poll was really closed.
