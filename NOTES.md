# Notes

## Rules that always hold
A house is *given up* when it refuses or uses up its required attempts. It's *in play* if it's sampled, or is a reserve that has opened.

1. The server draws a house's resident once, and each listed adult has the same chance. Nobody can redraw them or change the list, even if it's wrong, since a correction would be a way to redraw. If two interviewers list a house at once, the first list to be saved stands, and both are shown the same resident.
2. Each house that's given up opens exactly one reserve, the next in the listed order, until the reserves run out. Nothing else opens one, and one that has opened never closes. A reserve that's given up is replaced in the same way.
3. Once fieldwork starts, the sample, the number of attempts and the calling hours are fixed, and each house keeps its address and its place in its list. More reserves can only go at the end, and are then fixed too.
4. A house is only listed or visited during fieldwork, while it's in play and isn't completed or given up. While a poll is closed, its houses in play and its response rates don't change.
5. Only an unanswered visit uses an attempt, and only if the house was due for one. No house is due outside the calling hours, or before the time of an appointment that stands.
6. Making an appointment never gives a house up, opens a reserve or changes the resident.
7. A visit is saved in its recorder's name, and is never edited. One that the app turns down changes nothing.
8. There are two ways to remove a visit, and both work only during fieldwork, at a house that isn't given up. Its recorder or a coordinator can take back the house's latest. A coordinator can start the house over, which removes all of its visits or none, and no other house's.
9. A house's visits are in order of time. None is dated in the future, before fieldwork started, before its reserve opened, or in a minute throughout which its poll was closed. A reserve opens when it's added or when the house that it replaces is recorded as given up, whichever is later.
10. An interview is only recorded once its resident is drawn, and never as made before the minute of that draw, whoever drew and whoever records it.
11. Nothing in the app tells anyone to record a visit at a time when it wasn't made. Once the form asks for that day and time, only the interviewer changes them, and they're never moved out of their minute to make them fit.
12. A visit's time of day is the one that the village's clocks showed when it was made. Nothing is ever redated, even if the server's clock was wrong.
13. No house or adult is added with nothing visible as its address or name.

### Who may see and do what
- **A visitor** can only sign in. Nobody joins without an invitation.
- **An interviewer** sees the polls whose team she is on, even once they're closed. There she sees the houses in play, with their adults and visits, lists adults and records visits. She can't see which houses are waiting in reserve.
- **A coordinator** can do that in every poll. Only a coordinator sets up a poll, chooses its team, starts, closes and reopens it, and opens its Progress screen. Coordinators invite and disable interviewers.
- **An admin** is a coordinator who also gives out roles.

## Other rules that a user would notice
### Attempts
- A poll requires from 1 to 6 attempts. Morning is before noon, afternoon is from noon until 5 PM, and evening is from then until midnight, all in the poll's time zone.
- A house is due at any time of day that it hasn't been tried in, once two hours have passed since its last attempt. After all three have been tried, a new round begins, but not with the one that was tried last.
- Calling hours are whole hours of village time, with the start included and the end left out. They start by 11 AM and end at 6 PM or later, so that every time of day can be reached. A new poll is offered 9 AM to 9 PM, and Where to next shows them unless they're the whole day.
- A visit is recorded whether or not the house is due, and an interview or a refusal counts at any hour. An empty house is recorded as "Nobody available" until its attempts are used up.
- Advice on returning gives the first time at which a knock would count.
- The app asks before it records any visit that gives a house up, since someone may then set out for its reserve.
- A house that has 100 visits only takes an attempt, an interview or a refusal, so it can always be finished. Any other knock is refused, even one that would have ended an appointment. Visits that have been removed don't count toward the 100.

### Appointments
- "Appointment made" is a visit like any other, and the adults needn't be listed first. Its agreed time may be at any hour that's after the visit, up to the end of the 14th day after the visit's day. If the visit is recorded later, that time may already have passed.
- A new appointment replaces the one that stands, and a house gets three in all. One that can't be added is told of the 100 visits first, then of the three, and only then of its agreed time.
- An interview or a refusal ends an appointment, and so does "Nobody available" if that visit was made at or after the agreed time. Time passing doesn't end one, and nor does closing the poll.
- Taking a visit back leaves the appointment, and the count of three, as they were before that visit.
- Such a house's standing is "Appointment", and it counts as still to get. Where to next lists these houses first and in no other group, earliest first, with ties in their listed order.
- The agreed time takes the place of the advice on returning, and is "Overdue" from an hour later. A closed poll still shows that time, but neither the group nor "Overdue".

### Visits recorded later
- Rules 9 and 10 hold for a visit that's recorded as now too, so it can be refused if the server's clock has been set back.
- A typed time has no seconds, so it may be in the minute of the house's latest visit, of its reserve's opening, of the start of fieldwork or, for an interview, of the draw. It counts as made at the latest of those in that minute. It's listed after the earlier visits, and shows the typed minute.
- It may also be in the minute when the poll was closed or reopened, and a visit from before a closing can be entered after the reopening. Any visit but an interview may be from before the draw.
- Someone whose visit is from before the house's latest is told to leave it out, or to have the later visits taken back and enter them all in order.
- If a visit can't be sent, or the question about giving its house up is answered over five minutes late, the form ticks "I made this visit earlier" and asks for its time. With that box unticked, a visit is recorded as made now, whatever its hidden Day and Village time hold.
- Day starts as the village's day when she ticks that box, or the day on which she pressed Record visit if the form ticks it. A day that she has typed stays until a visit is recorded, even if the box is unticked and ticked again.
- Day starts empty if the server's last time, plus what has passed on the phone since, could be on either side of midnight.

### When the village's clocks change
- A typed or agreed time that they show twice is taken as the first, unless a visit has to follow something that they showed in that minute the second time. One that they skip moves forward with them.
- Correcting a poll's time zone doesn't change an earlier visit's time of day or whether it used an attempt, even if it's then shown outside the calling hours. An agreed day and time stay as they were typed, and no appointment is ended or revived.

### Starting a house over
- A coordinator gets "Start this house over" during fieldwork, at any house that has visits, even a completed one. At one that's given up, the button is disabled and says why, even if no reserve has opened for it.
- It asks first, with the address and the number of visits, and adds that any resident stays. It's refused if the visits have changed since the question was asked.
- Only the visits go, with their notes, whoever recorded them. The house is then as if they had never been made: it's "Not visited", with no attempt used, no rest to wait out and no appointment. It may have three appointments again, and a new visit may be dated before the ones that were removed.

### Houses and adults
- A poll has up to 2,000 houses, and no address twice. A house lists from 1 to 50 adults, whose names have to differ.
- Two addresses, or two adults' names, are the same if they differ only in case, in the kind or number of spaces between words, or in marks that can't be seen. Accents count, but the dot on a Turkish i doesn't.
- A name, an address or a pasted line is empty if it has only spaces and marks that can't be seen, which include control characters and a blank Braille cell. That goes for a poll's name and a person's too. Such marks inside real text stay, and so does a name or an address that's already saved, whose house can still have its directions corrected.
- A pasted line's cells are separated by tabs if it has one that isn't in a quoted cell, and otherwise by semicolons. The first cell is the address, and all the rest are the directions.
- A cell that's wholly in quotes, with any inside it doubled, is one cell, even with spaces around it. It loses the outer pair, and doubled quotes become single, before lengths and repeats are checked. Other quotes stay.
- A pasted list with one bad line adds nothing. That includes a cell with a line break in it, and so any cell that opens a quote and doesn't close it.
- A house's code is its place in its list, such as S4 in the sample or R2 in the reserves.
- A coordinator can correct a house's directions at any time. Once fieldwork has started, even a change to its address's case or spacing is refused, along with any directions that came with it.
- Names and notes that haven't been sent yet aren't kept on the phone, so a reload clears them.

### Running a poll
- Fieldwork can't be started while the Setup screen has settings or houses that were typed and not saved. A poll can only be discarded before it starts.
- Reserves that are added after they ran out open at once for the houses that went without, earliest first.
- A closed poll takes no more reserves until it's reopened, and no screen offers to add them. Progress still says how many houses went without.
- Closing or reopening a poll a second time, from a screen that's out of date, doesn't redate the first.
- The response rate is the completed interviews divided by every house in play, so replacing a house never hides its refusal. The rate of the original sample alone is shown beside it.
- The spreadsheet has the houses in play and how many adults each has, but no names or notes.
