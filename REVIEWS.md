# Reviews

## January 8, 2027, at 852a374
I tried the built server over HTTP and in Chromium, and the page in scenes.
- **Starting over:** by a visitor, at a waiting reserve, sent twice, racing a refusal, on a bad network, and before a kill and restart.
- **At the door:** screens that are out of date, no signal, a frozen tab, midnight, and dates from year 0 to 9999.
- **Setting up:** odd pasted lists and names, every time zone, and invitations by someone of a lower rank.
- **Size:** 2,000 houses with a chain of 1,900 reserves, where the slowest screen took about 3 seconds, and the longest texts on a phone.

I found four bugs. None is in starting a house over, and none breaks a claim.

### Bugs, worst first
**1. A visit that's sent the next day is saved under the wrong day.**
- Input: in a UTC poll, S1 has an appointment for March 2 at 9:30 AM. Ann knocks on March 1 at 10:00 AM with no signal, and presses Record visit. The form asks for the visit's time, with Day showing March 1, so she types 10:00 and puts her phone away. On March 2 at about 11:00 AM she has a signal, and presses Record visit.
- Right answer: a knock on March 1 at 10:00 AM, as she left the form. It uses no attempt and leaves the appointment standing (NOTES.md, rule 15).
- What it did: Day changed to March 2 by itself, with no notice, and the typed time stayed. The knock was saved as "Mar 2, 10:00 AM", used the morning attempt and ended the appointment. On a house's last attempt she's asked "Give up 1 Ferry Road?" instead, which names no day and can't be undone.
- Also seen in Chromium, across a real midnight. There the changed day put the visit in the future, and it got "That time hasn't come yet in the village." A day that she has typed herself stays.

**2. A line break in a cell adds a phantom house, if the columns are separated by semicolons.**
- Input: paste these three lines into New sampled houses. They're two rows, as a spreadsheet writes them in a CSV file with semicolons, which is the separator that the form asks for.

      4 Ferry Road;"blue door
      past the well"
      5 Ferry Road;red gate

- Right answer: nothing is added, as happens with tabs. NOTES.md says that a list with one bad line adds nothing, "and that includes a spreadsheet's cell with a line break in it".
- What it did: it added three houses with no warning, one of them at `past the well"`. Once fieldwork starts, that house can't be removed, and it counts in both response rates.

**3. A line with only an invisible mark is listed as an adult, and can be drawn.**
- Input: type Ida as Adult 1, and paste a right-to-left mark (U+200F) as Adult 2, which then looks empty. Draw. A left-to-right mark (U+200E) does the same.
- Right answer: Ida is the only adult, as when the line has only spaces, or else the list is refused. NOTES.md says that marks which can't be seen make no difference to a name.
- What it did: it asked "You've listed 2 adults: Ida; .", drew the empty one, and showed "Ask for" with no name. That draw can never be changed. Likewise, a pasted line with only U+200E became a sampled house with no visible address.

**4. A half-typed time blocks a visit after its field is hidden.**
- Input, in Chromium: tick "I made this visit earlier", type just the hour in Village time, and untick it. Choose Nobody available, and press Record visit.
- Right answer: the visit is recorded as made now.
- What it did: each press recorded nothing, and said "Village time: Enter a time." That field isn't on the screen.

### For the owner to decide
I saw each of these. They look deliberate, but could hurt a user. The first two are also the open questions in NOTES.md.
1. **Should a wrong door that's given up stay lost?** Knocks at 9:00 AM, 12:10 PM and 5:10 PM give a house up on its first day, and starting it over is then refused. So the ticket's "two days knocking at the wrong door" may be past mending, and the real house is never tried.
2. **Should a practice list outlast starting over?** After listing "Test A" and "Test B" and starting over, the house still asks for Test A, and its three real adults can't be listed. The spreadsheet gives it 2 adults, which is the figure that weighting uses.
3. **Should the question say that an interview will go?** At a completed house it only counts the visits, as in "Its 1 visit will be removed.", and nothing brings the interview back.
4. **Should a typed time be allowed in the minute of the latest visit, or of a reserve's opening?** After a knock at 10:00:20, a refusal typed as 10:00 is "before this house's latest visit". At a reserve that opened at 10:00:20, it's "before this reserve opened". Only a later minute than the true one is accepted.
5. **Should changing the time zone during fieldwork leave a record?** It moves the calling hours and the times of day, though the hours are called fixed. After a change from UTC to Dubai, knocks at 9:00 and 11:05 AM UTC had used the morning and afternoon attempts.
6. **Should there be a way to mend a closed spell that a fast clock dated?** If a poll is reopened while the clock is three hours fast, and the clock is then put right, a visit an hour later gets "The poll was closed at that time." The poll is open, and no house takes a visit until those hours have passed.

## January 8, 2027, at 9f71c00
The code is the same as for the review above, so its four bugs are still open. I looked where it didn't, with the built server over HTTP and in Chromium, and with the page in scenes.
- **Earlier releases:** polls saved by bae7378 and 3b48372, including a closed one and a house with 120 visits. I also left a tab open across the upgrade, and tried going back.
- **Storage:** data files cut short, a folder reached through a link, and two servers on one folder.
- **Accounts and mail:** repeated invitations, links that were used or whose account was disabled, and ADMIN_EMAIL after a restart. The mail relay refused, hung, and was down across a restart.
- **Privacy:** leaving the team with a house on the screen, Back after signing out, and what the browser stores.
- **The page:** leaving or losing the session during a save, a change while a question is open, double taps, and presses before the script has come. Also dragging reserves and choosing a team on a slow network, Progress's sorting and search, and downloading twice.
- **Size:** 1,800 houses with 50 adults and 12 long notes each, where each list and the spreadsheet took the server under 0.1 seconds. Moving one of 1,999 reserves took about 2 seconds.

I found no new bug. I couldn't try out/backup, since this toolchain lacks the tool that makes it, and I didn't try a browser that's set to another language.

### For the owner to decide
I saw each of these. None breaks a rule in NOTES.md, but each could hurt a user.
1. **Should an interview that's waiting for a signal be lost to a later visit?** Ann completes S1 at 10:00 AM, and can't send it. Bo still sees it as not visited, and records Refused at 11:02 AM, as he might on hearing "we've already done this". R1 opens and Ann's form goes. Her interview can never be recorded, so the response rate counts it as a refusal.
2. **Should a visit that couldn't be sent be remembered once she leaves its screen?** With no signal, Record visit fails and the form asks for the visit's time. She then presses "Where to next", as she would to find the next house. Nothing asks first, and an error takes the list's place. When she opens the house again, the form is blank and "I made this visit earlier" isn't ticked. Recording the knock again saves it as made now, and uses that time of day's attempt. If she had typed nothing, no notice reminds her of the visit.
3. **Should a pasted cell lose the quotes that a spreadsheet's file puts around it?** They stay in the address, which is fixed once fieldwork starts.
   - I pasted `"Rose Cottage, Ferry Road"`, a tab and `blue door` into the sample, and `Rose Cottage, Ferry Road` into the reserves. Both were accepted, and when that house refused, it opened as its own reserve.
   - `"Mill; upper floor";red gate` became the address `"Mill`, with the directions `upper floor";red gate`.
4. **Should straight and curly apostrophes count as the same?** `1 O'Neil Road` and `1 O’Neil Road` were accepted as a sampled house and a reserve. Which of them gets typed depends on the device.
5. **Should the team's list tell apart two people with the same name?** With two interviewers called Maria, it offers "Maria" twice and nothing else. Choosing the wrong one lets her read that poll's residents. Nobody's name can be corrected once they've accepted their invitation.
6. **Should a coordinator be told when an invitation can't be delivered?** When the relay refused the address for good, Invite still succeeded, and only the server's log said that the mail had been given up.
