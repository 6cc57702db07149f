# Whom to Interview Next

A fieldwork app for door-to-door pollsters, written in Stet. A coordinator lists a village's sampled houses and its reserves. At each door an interviewer lists the adults, and the server draws the one to interview. She records each visit, and is told which houses have appointments, which to revisit now and when to return to the rest. An unanswered knock only counts within the poll's calling hours, and not ahead of an appointment. A house that refuses or uses up its attempts is *given up*, and the next reserve opens. The coordinator follows every house's standing and the response rate, and can download the houses as a spreadsheet. If the team was at the wrong door, the coordinator can start that house over, which removes its visits.

Houses are typed or pasted one to a line, with any directions after a semicolon or a tab. Commas separate nothing, so a row from a comma-separated file is read as one long address.

NOTES.md has the rules. Drawing a resident needs a connection to the server. A visit can be recorded later, with the time that it was made. The app can't know whether a typed time is true. It only refuses one that doesn't fit what's on record.

The first release didn't keep the times when a poll was closed or a reserve was added. Its polls still open, and their visits stay. But a visit isn't checked against a closed spell that began under that release, or against the addition of a reserve that it saved. A poll from before there were calling hours has midnight to midnight. Once this release has saved calling hours, an appointment or one of those times, going back to a release that lacks them takes a backup.

## Limits
At the door:
- **A visit that couldn't be sent is forgotten if she leaves its screen,** or if the poll is closed in the meantime. When she enters it again she has to tick "I made this visit earlier" herself, or it's saved as made now.
- **An interview that's waiting for a signal is lost if a teammate gives the house up first.** It can never be recorded, and the house counts as a refusal or as never reached.
- **Day relies on the phone's clock** to tell how long it has been without a signal. It starts empty on a phone whose clock is already on a later day, or whose browser doesn't know the village's time zone. It can be a day early if the clock is set back while there's no signal, or if it's slow and midnight has only just passed.

Starting a house over:
- **A house that's given up is never started over,** even if the team was at the wrong door. Three knocks can give a house up on its first day.
- **The adults and the chosen resident stay,** even if they were listed for practice. The spreadsheet goes on counting those adults.
- **The question only counts the visits.** It doesn't say that one of them is an interview, and nothing brings that back.

Setting up:
- **Straight and curly apostrophes are different.** So `1 O'Neil Road` and `1 O’Neil Road` can both be in a poll, and one adult can be listed twice in that way.
- **Changing the time zone during fieldwork leaves no record,** though it moves the calling hours and the times of day.
- **The team's list doesn't tell apart two people with the same name,** and whoever is chosen can read that poll's residents. A name can't be corrected once its invitation is accepted, so invite them under names that differ.
- **Nobody is told when an invitation can't be delivered.** Only the server's log says so.
- **A closed spell that a fast clock dated can't be mended.** See "The server needs the right time", below.

## Starting it
It needs Node 22.15 or later.

    ADMIN_EMAIL=you@example.com ADMIN_PASSWORD=a-long-password stet run --watch

Open http://127.0.0.1:8081 and sign in. Invite interviewers under People, whose mail `stet run` prints. Then create a poll, list its houses, choose its team and start fieldwork. With no settings the server still starts, but has no account to sign in to.

    stet prove --thorough            # proves the claims
    stet test --thorough --scripts   # runs the tests, whose scripts need Python 3 and Chromium
    stet accept                      # records the saved types, after they change

## What's proved
The proofs are about the server, and about calls that don't panic. They trust Stet's store, sign-in, random numbers, Unicode tables and time zones. Three gaps run through all of them:
- **The page is only tested.** The proofs start from what it sends, which they take to be what the person meant.
- **Reading a typed time is only tested,** as is finding a poll's time zone and the village's day. Every rule about an appointment's time, or a visit that's recorded later, relies on that.
- **Which characters can't be seen is only tested.** The rules about names and addresses share that test with the code.

### Of every change that the server can save
These are checked again at each save. They say nothing of what an earlier release saved.
- A house's list of adults and its chosen resident are never changed or removed.
- A house joins the *line for a reserve* exactly when it's given up, and never leaves it or changes its place.
- Once fieldwork starts, its start, the sample, the reserves' order, every house's address, the number of attempts and the calling hours are fixed. More reserves can only go at the end. The time zone isn't fixed, and the calling hours follow it.
- While a poll is closed, its sample, its reserves, its line for reserves and its houses' visits don't change. So nor do its response rates.
- Only a coordinator changes a poll's settings, stage, team or addresses.
- A new or changed address has something in it that can be seen, and so does a new or changed name of a poll or a user.
- Adults are only listed, and visits only recorded, during fieldwork and by the poll's team or a coordinator. The house has to be *in play*, which means sampled or an open reserve, and neither completed nor given up.
- The server's clock dates the start of fieldwork, a reserve that's added after that, a draw, the recording of a visit, a closing and a reopening.
- Each spell when a poll was closed is saved as it ends, and is never changed or removed.
- A visit isn't dated in the future, before fieldwork started, before the house's latest visit, or in a minute throughout which its poll was closed.
- A visit to a reserve isn't dated before that reserve was added, or before the house that it replaces was recorded as given up.
- A visit's time of day is the village's at that time, and it uses an attempt exactly when it fits "An attempt", below.
- No attempt is used outside the calling hours, or by a visit from before the time of the appointment that stands.
- An appointment is for after its visit, and no later than the 14th day after that visit's day. A house has at most three.
- Making an appointment never uses an attempt, gives a house up or opens a reserve.
- An appointment outlasts an unanswered visit from before its time, and any other visit replaces or ends it. Taking a visit back restores what stood before, and starting the house over leaves none. Nothing else changes its agreed day and time.
- Once a house has 100 visits, only an attempt, an interview or a refusal is added.
- An interview is only recorded at a house that has a draw, and is never dated before the minute of that draw.
- A visit is saved in its recorder's name, and is never edited.
- There are just two ways to remove a visit. Its recorder or a coordinator can take back a house's latest, and a coordinator can start the house over, which removes them all. Both happen only during fieldwork, and not once the house is given up.

### Of today's calls
A call that's added later needs its own proofs.
- **The draw** is one random number, which gives each listed adult the same chance. Every name that was sent is listed, unless nothing in it can be seen, and none twice. No draw is made with a name that can't be seen. Which spellings count as the same name is only tested.
- **The resident** who's drawn is the one who's saved, and the one who's sent for the house's screen and its card. No call can save a made-up draw, though a new one could draw several times and pick.
- **A list of adults** whose names pass their checks is accepted wherever the rules above allow one. It's drawn from unless another came first.
- **A visit** that fits the rules above is accepted, if the screen is up to date. It's saved with the outcome, note and times that were sent, and changes no resident. One that's turned down changes no poll, house or resident.
- **A typed time** is saved in the minute that the village's clocks show for it. If the start of fieldwork, the reserve's opening, the house's latest visit or an interview's draw is later in that minute, the visit counts as made at the latest of them, and so isn't refused for being before them.
- **A house is only given up after asking.** Until the caller agrees, nothing changes, and she's asked about no other visit.
- **Taking a visit back** removes just that one.
- **Starting a house over** removes all of its visits and changes nothing else, there or at any other house. If it's turned down, nothing changes.
- **A coordinator can start a house over** exactly when fieldwork is on, the house is in play, has visits and isn't given up, and the list of visits that she sends is still the current one. That the list shows every visit is only tested.
- **An attempt** is exactly an unanswered visit that's within the calling hours, not ahead of an appointment, at least two hours after the last attempt, and at a time of day that's left to try. Each round of three has a morning, an afternoon and an evening, and none comes twice running. Those begin at midnight, noon and 5 PM, for any date from 1970 until late 9999.
- **A house is given up** exactly when its latest visit was a refusal, or all its attempts are used and that visit wasn't an interview.
- **The open reserves** are the first ones in the listed order, one for each house in the line, until they run out. That Where to next lists them, and that people are told the right reserve for a house, are only tested.
- **The Progress screen's counts** are those of the saved poll: the interviews and houses in both response rates, the houses still to get, the reserves left and the houses with no replacement.
- **Access.** A poll's residents are guarded by one check, which lets in its team and the coordinators, and nobody else. A house's screen is refused unless the house is in play.
- **Secrets.** No reply or refusal to an interviewer's seven calls about polls depends on who lives in another team's houses, or on where a waiting reserve is. That leaves out the next reserve, for any visit that's sent with agreement to give the house up, even if no reserve then opens. It also leaves out another team's addresses and notes, and how long a reply takes.

The compiler also checks that only two functions look inside a saved list of residents. One is behind the check under "Access". The other is proved to return just the time of the draw, and only the rules on saving can call it.

## What's checked at run time
- Only a coordinator sets someone else's name.
- Calling hours start by 11 AM and end at 6 PM or later.
- A poll's houses exist, its time zone is known, and taking a visit back doesn't give a house up. A call that finds otherwise fails, and saves nothing.

## What's only tested
- That the draw's spread over 1,400 houses is even, and that good names pass their checks.
- Which spellings count as the same name or address, that a poll has no house twice, and reading a pasted list, with its quotes and either separator.
- Finding a poll's time zone and the village's day, and turning a typed time into an instant, even when the clocks change.
- That a good change to a poll, or taking a visit back, is accepted, and what people are told after any call.
- That taking visits back and entering them in order, as the app advises, gives the same attempts as recording them at the door. A typed time has no seconds, so a knock within a minute of the two-hour mark may count differently.
- The day that the form offers for a visit, that only the interviewer changes it, and that a hidden field has no say. A phone whose clock is wrong is only tried in the arithmetic, and not on the page.
- That a visit which couldn't be sent isn't saved as made when it's tried again, and that fieldwork doesn't start with typing left unsaved.
- Which houses Where to next lists, and the standing, attempts, visits and replacement that are sent for each house's screen.
- The advice on when to return, the appointment that a screen shows, their order, and when one is overdue.
- The Progress screen's table and its figures by time of day and by interviewer, the spreadsheet with its byte-order mark, and everything on the page.
- That interviewers and visitors are kept out of the coordinators' calls, and learn no resident, waiting reserve or email address from them. Also that an interviewer can't read another team's addresses or notes.
- Who may invite or disable someone, and that only an admin gives out roles.
- Random fieldwork by three people, against a poll that's kept by hand. It has 1 to 6 attempts, three time zones, calling hours, appointments, late visits, visits taken back, houses started over, added reserves, closings and a house with 100 visits.
- That the fullest house's visits fit in a request, so that it can be finished or started over.
- Several people acting at once. Five races of five calls are tried in every order, and in a sample of the ways that they can overlap.
- Screens that are out of date, lost replies, crashes, restarts and a server's clock that's set back.

## Reading the code
Start with src/poll.stet, src/house.stet, src/attempts.stet, share/calling_hours.stet and src/listing.stet, which have the data and its logic. src/state.stet and src/rules.stet hold every change to the rules, and src/access.stet says who may see and do what. src/privacy.stet has the proofs about secrets. src/routes.stet lists the files that the page calls. src/addresses.stet reads a pasted list. The page is in site/src/, and share/ has what both sides use. src/village.tests has the scenes' helpers, and src/index_cards.tests is the poll that's kept by hand.

The page uses Stet's look, data_table, sortable, combobox, dialog, menus, toasts, tooltips and icons. It leaves out tabs, since a poll's three screens have addresses of their own and so are links. The question about starting a house over uses dialog's `AlertDialog` and not its `confirm`, which would withdraw the question when a change takes its button away.

## Putting it online
Stet's pages are experimental, and `stet doc KNOWN.pages` lists their known bugs.

For a hosting service, run `stet release --verify --target x86_64-linux-gnu` and then `stet deploy docker`, which adds a Dockerfile and out/backup. Ship everything in out/, and give it these settings. `stet doc DEPLOY BACKUPS` has the rest.
- HOST=0.0.0.0 serves other machines, and PORT is 8080 by default. HOSTS lists the names that people call it by, separated by commas, such as notes.example.com or a router's nas.lan or nas.fritz.box. The server refuses any other, apart from an address or a local name such as localhost.
- STET_BEHIND_PROXY=https says that a proxy in front of it handles TLS. With no proxy, as on a local network, set it to `none`. Passwords and cookies then travel unencrypted.
- DATA is the folder that it saves in, which has to be on a disk that lasts. After the first start, set DATA_THERE=1, so that it won't start empty if that disk is missing. Back it up with `out/backup --from FOLDER --to NEW_FOLDER`, and never with cp.
- ADMIN_EMAIL and ADMIN_PASSWORD add an admin. Any admin can demote or disable another. Use an address that's yours, since its mail can reset the password. If no admin can sign in, a new address adds another.
- SMTP is the mail relay's HOST:PORT, and SMTP_LOGIN is user:password@HOST if it needs a login. MAIL_FROM is the sender's address, and SITE_URL is where a mail's links lead.

**The server needs the right time,** so keep its clock synchronized. Nothing is ever redated. If the clock runs fast and is then put right:
- A house takes no visit until the clock passes the start of fieldwork, its opening as a reserve and its latest visit. An interview has to wait for the time of its draw too.
- The advice on when to return can name the wrong day.
- A misdated visit can be taken back, unless it gave its house up. Otherwise it keeps its time, and any attempt that it used.
- A closed spell keeps its wrong times. Visits are refused for those hours, even if they're still to come, and not for the hours when the poll was really closed.
