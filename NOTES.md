# Notes

## Open questions
None.

## Rules that always hold
A house is *given up* when it refuses or uses up its required attempts.

1. A house's resident is drawn once. Nobody can redraw them or change the list that they were drawn from. If two interviewers list a house at once, the first list to be saved stands, and both are shown the same resident.
2. The server makes the draw, and each listed adult has the same chance.
3. Each house that's given up opens exactly one reserve, the next in the listed order, until the reserves run out. Nothing else opens one, and one that has opened never closes. A reserve that's given up is replaced in the same way.
4. Once fieldwork starts, the sample, the number of attempts and the calling hours are fixed, and each house keeps its address and its place in its list. More reserves can only go at the end, and are then fixed too.
5. A house is only listed or visited during fieldwork, while it's in play and isn't completed or given up.
6. An interview is only recorded once its resident is drawn, and never as made before the minute of that draw, whoever drew and whoever records it.
7. An unanswered visit only uses up an attempt if the house was due for one. No house is due outside the calling hours.
8. A visit is recorded in the name of whoever recorded it, and is never edited. Only the latest at a house can be taken back, by that person or a coordinator, and not if it gave the house up. The only other way to remove a visit is to start its house over, and not if the house is given up.
9. Nothing in the app tells anyone to record a visit at a time when it wasn't made.
10. A visit that the app turns down changes nothing: not the resident, the attempts or the reserves.
11. A house's visits are in order of time, and a typed time is never moved out of its minute to make it fit. No visit is dated in the future, before fieldwork started, before its reserve opened, or in a minute throughout which its poll was closed. A reserve opens when it's added or when the house that it replaces is recorded as given up, whichever is later.
12. A visit's time of day is the one that the village's clocks showed when it was made.
13. While a poll is closed, its houses in play and its response rates don't change.
14. Nothing is ever redated, even if the server's clock was wrong.
15. While an appointment stands, no visit made before its time uses an attempt.
16. Making an appointment never uses an attempt, gives a house up, opens a reserve or changes the resident.
17. Only a coordinator starts a house over, and only during fieldwork.
18. A house that's started over loses all of its visits or none, and no other house's visits change.
19. Once the form asks when a visit was made, only the interviewer changes that day and time.
20. No house or adult is added with nothing visible as its address or name.

### Who may see and do what
- **A visitor** can only sign in. Nobody joins without an invitation.
- **An interviewer** sees the polls whose team she is on. There she sees the houses in play, with their adults and visits, lists adults and records visits. She can't see which houses are waiting in reserve.
- **A coordinator** can do that in every poll. Only a coordinator sets up a poll, chooses its team, starts and closes it, and opens its Progress screen. Coordinators invite and disable interviewers.
- **An admin** is a coordinator who also gives out roles.

## Other rules that a user would notice
### Attempts
- Not every unanswered knock uses up an attempt, or three knocks in five minutes would swap a hard house for an easier one.
- Morning is before noon, afternoon is from noon until 5 PM, and evening is from then until midnight, all in the poll's time zone.
- A poll requires from 1 to 6 attempts. Within the calling hours, a house is due at any time of day that it hasn't been tried in, once two hours have passed since its last attempt.
- After all three times of day have been tried, a new round begins, but not with the time of day that was tried last.
- A visit when the house isn't due is still recorded, until the house has 100 visits. From then on it only takes an attempt, an interview or a refusal, so it can always be finished. A visit that's taken back no longer counts toward the 100.
- An interview or a refusal counts whenever it happens.
- An empty house is recorded as "nobody available" until its attempts are used up.
- A refusal can't be undone, since its reserve has opened and someone may be on their way there. The app asks before it records any visit that gives a house up.
- Correcting a poll's time zone doesn't change the time of day that an earlier visit counted as.

### Calling hours
- They're whole hours of village time, with the start included and the end left out. They start by 11 AM and end at 6 PM or later, so that every time of day can be reached.
- The form for a new poll offers 9 AM to 9 PM. A poll that was saved without any has midnight to midnight.
- Outside them, "nobody available" is recorded and uses no attempt, and the other outcomes count as usual.
- Advice on returning gives the first time at which a knock would count. Where to next shows the hours, unless they're the whole day.
- Correcting the time zone doesn't change whether an earlier visit used an attempt, even if it's then shown outside the hours.

### Appointments
- "Appointment made" is a visit like any other, and the adults needn't be listed first. Its agreed time may be at any hour that's after the visit, up to the end of the 14th day after the visit's day. If the visit is recorded later, that time may already have passed.
- A new appointment replaces the one that stands, and a house gets three in all. One that can't be added is told of the 100 visits first, then of the three, and only then of its agreed time.
- "Nobody available" before the agreed time leaves the appointment standing. At or after that time it ends it, and uses an attempt only if the house is due anyway. Both go by when the visit was made.
- At 100 visits, a knock that uses no attempt is refused even if it would have ended an appointment, which then still stands.
- An interview or a refusal ends an appointment whenever it happens. Time passing doesn't, and nor does closing the poll.
- Taking a visit back leaves the appointment, and the count of three, as they were before that visit.
- Correcting the time zone leaves an agreed day and time as they were typed, and neither ends an appointment nor revives one. When the clocks change, an agreed time is read like any other typed time.
- Where to next lists these houses first and in no other group, earliest first, with ties in their listed order. The agreed time takes the place of the advice on returning, and is "Overdue" from an hour later. A closed poll still shows that time, but neither the group nor "Overdue".
- Such a house's standing is "Appointment". It's still to get, and in play for the response rates.

### Visits recorded later
- A visit can be recorded later, with the time that it was made. That's refused if it breaks rule 6 or 11.
- So is a visit that's recorded as now, which can only happen if the server's clock has been set back.
- A typed time has no seconds, so it may be in the minute of the house's latest visit, of its reserve's opening or of the start of fieldwork. It counts as made at the latest of those in that minute, or at the draw for an interview, if that's later still. It's listed after the earlier visits, and shows the typed minute.
- It may also be in the minute when the poll was closed, or the one when it was reopened. A visit that was made before a closing can be entered after the reopening.
- If a visit can't be sent, or the question about giving its house up is answered over five minutes late, the form ticks "I made this visit earlier" and asks for its time.
- With that box unticked, a visit is recorded as made now, whatever its hidden Day and Village time hold.
- Day starts as the village's day when she ticks that box, or the day on which she pressed Record visit if the form ticks it. A day that she has typed stays until a visit is recorded, even if the box is unticked and ticked again.
- Day starts empty if the form can't be sure of it. That's when the server's last time, plus what has passed on the phone since, could be on either side of midnight, or when the phone's clock is already on a later day.
- Someone whose visit is from before the house's latest is told to leave it out, or to have the later visits taken back and enter them all in order.
- A refusal or an unanswered visit may be dated before the house's draw. An interview that's refused for being before it leaves the draw standing.
- When the village's clocks go back, a typed time that they show twice is taken as the first, unless the visit has to follow something that they showed in that minute the second time. When they go forward, one that they skip moves forward with them.

### Starting a house over
- A coordinator gets "Start this house over" during fieldwork, at a house that has visits. At one that's given up, the button is disabled and says why, even if the team was at the wrong door or no reserve has opened for it. A completed house can be started over.
- It asks first, with the address and the number of visits. If a resident has been drawn, it adds that they stay.
- It's refused if the visits have changed since the question was asked. A change from before that doesn't stop it.
- The visits and their notes go, whoever recorded them, and count in no figure. So the house is "Not visited", with no attempt used, no rest to wait out and no appointment. It may have three appointments and 100 visits again.
- The house keeps its code, address, directions, adults and resident, even if they were listed at the wrong door or for practice. A reserve still replaces the same house, and keeps the time that it opened.
- A new visit may be dated before the ones that were removed, within rules 6 and 11.

### The response rate
- It's the completed interviews divided by every house in play: the sample and the reserves that have opened. So replacing a house never hides its refusal. The rate of the original sample alone is shown beside it.

### Houses
- A poll has up to 2,000 houses, and no address twice. A pasted list with one bad line adds nothing, and that includes a spreadsheet's cell with a line break in it.
- A pasted line's cells are separated by tabs if it has one that isn't in a quoted cell, and otherwise by semicolons. The first cell is the address, and all the rest are the directions.
- A cell that's wholly in quotes, with any inside it doubled, is one cell, even with spaces around it. It loses the outer pair, and doubled quotes become single, before lengths and repeats are checked. Other quotes stay. A cell that opens a quote and doesn't close it is taken to have a line break.
- A name, an address or a pasted line is empty if it has only spaces and marks that can't be seen, which include control characters and a blank Braille cell. That goes for a poll's name and a person's too. Such marks inside real text stay, and so does a name or an address that's already saved, whose house can still have its directions corrected.
- Two addresses, or two adults' names, are the same if they differ only in case, in the kind or number of spaces between words, or in marks that can't be seen. Accents count, but the dot on a Turkish i doesn't.
- A house's code is its place in its list, such as S4 in the sample or R2 in the reserves.
- Reserves that are added after they ran out open at once for the houses that went without, earliest first.
- A closed poll takes no more reserves until it's reopened, and no screen offers to add them. Progress still says how many houses went without.
- A coordinator can correct a house's directions at any time, and its address only while planning. After that, even a change of case or spacing is refused, along with any directions that came with it.
- Fieldwork can't be started while the Setup screen has settings or houses that were typed and not saved.
- A poll can only be discarded before its fieldwork starts.
- The spreadsheet has the houses in play and how many adults each has, but no names or notes.
- A coordinator can close a poll and reopen it. Its team can still read it while it's closed. Closing it a second time, from a screen that's out of date, doesn't redate the closing, and the same goes for reopening.
- A house lists from 1 to 50 adults, whose names have to differ. Names and notes that haven't been sent yet aren't kept on the phone, so a reload clears them.
- If the adults were listed wrongly, the list and the draw stand, since a correction would be a way to redraw. The interviewer can say so in a visit's note.
