# Reviews

## 2027-01-09, at 0434faa
Three bugs, all on the page. I found no way to approve two clashing holes, lose one, or see or change what isn't one's own. B1 to B4 and #1 to #3 are those of the cases in TICKET.md.

### What I tried
I ran the built server, by its calls and in Chromium.
- **Calls:** a visitor, a stranger and an installer sending Approve all, a repeated call, a request or a beam listed twice, end, edge and spacing limits to the half millimeter, odd beam names, and the store in test/old_data. Three overlapping Approve alls raced over 300 random requests, and then the server was killed and restarted.
- **Forms:** "1.000", "60,5" and "1e3" as measures, 120 ticked beams, old drafts, and changes from elsewhere to an open form. Nothing wrong was saved.
- **The board and the cutting list:** searches, double clicks, changes before and behind the question, a server that's down, and widths from 390 to 1920. Lists of 200 and 3000 holes print in full. With 500 beams and 600 requests, Approve all and each screen that I timed took under 2 s.

### Bugs
1. **On screen, the cutting list cuts the number off a beam's name, so different beams read alike.**
   - Input: add a row of 12 beams from "Deckenbalken EG Nord 1", which is 22 of the 40 characters allowed. Approve a Ø 20 in each, at 1000, 1100 and so on, and open the cutting list.
   - Right: each row says which beam to drill. The workshop finds a beam by its name, and a row's beams differ only in their last digits.
   - Seen: all 12 rows read "Deckenbalken EG No…", in a window 1280 or 1920 wide. Hovering shows nothing more. At 820, as on a tablet, even "Deckenbalken 10" to "12" all read "Deckenbalken …". The printed list and a phone have the whole name.
2. **Approve all's question leaves out some requests that were changed while the board was open.**
   - Input: decline #3 with "There's a knot at 1000.", and then open the lead's board, which shows it under Declined. The electrician changes it from Ø 25 at 1000 to Ø 80 at 1010, and sends it again. Press "Approve all (3)".
   - Right: the question says "#3 changed while this board was open." NOTES.md promises that, and it's what tells the lead that one card is no longer the one they read.
   - Seen: only "Approve 3 requests?", and confirming approves the Ø 80. The same happens if the board is opened with `?search=Plumbing`, #3 is moved, and the search is then cleared. If #3 has been in the Waiting lane since the board opened, it's named.
3. **The cutting list's search doesn't find a request or a diameter as the list writes it.** This is minor.
   - Input: approve #1 to #3, and search the cutting list for "#2", or for "Ø 20".
   - Right: the four rows that show that text.
   - Seen: "Only 0 of 10 holes to cut." A bare "2" matches 9 of the 10, so it doesn't pick out the request either.

### For the owner to decide
Each of these is documented or could be meant, and could hurt someone.
- **A search lets a newer request take an older one's place.** Add #4, the electrician's Ø 20 at 2550 in B4, search for "Electrical" and press Approve all. The question says that #4 clashes with "some other request" and that "The oldest are approved first". But #4 is approved, and the older, hidden drain #1 stops passing. The message doesn't mention it. This bears on the open question in NOTES.md.
- **Approve all can undo a decline unnoticed.** The lead declines #3 for a knot, and the electrician sends it again unchanged. Neither its card nor the question says that it was declined, and it's approved with the rest.
- **A drain can be approved with no fall at all.** A row that's added with an across and no step lies all at one across. A Ø 50 at depth 90 with a fall of 20 through three such beams passes, at 90 in each. Its card says "falling 20 mm/m toward higher across (B1)", and names B1 for "lower" too.
- **A run can skip a beam in its way.** One through B1 and B3 is approved with no word about B2, which lies between them.
- **An edit of a beam doesn't put a decision out of date.** With the question open, change B4's start from 1200 to 1000. #1 is approved with its center in B4 at 1500, where it had been 1300. It's checked there, and passes.
- **What really is in the timber can't always be recorded,** and later approvals then ignore it. README.md and NOTES.md give these limits, and the app keeps no mark on such a beam.
  - Beside a cut Ø 60 at 3000, a mortise 60 wide at 3100 is refused. A Ø 20 at 3150 is then approved, 10 mm from the mortise.
  - After a mistaken "Not drilled", once another hole is approved nearby, marking the first as cut is refused. So it is in older data, where Approve all takes a card that warns of such a hole.
  - A beam of 240 with a cut mid-height Ø 60 takes a height of 180. If it was planed on one side, 30 mm is left there, and the checks count 60.
- **Approving 8000 at once fails,** as README.md says, and saves nothing. A save in another project waited 9 s for it.

## 2027-01-09, at fa549bc
A second look at the same code, where the review above didn't go. Three small bugs, all of them text that the page cuts off. I found no wrong check, lost data or leak. The bugs above are still open.

### What I tried
I ran the built server, by its calls and in Chromium, at widths from 390 to 1920.
- **Accounts:** joining with an address that's invited, disabled or taken, inviting a member, two leads demoting each other at once, and double clicks under People. An installer was taken off the crew and disabled with a form open. The next person at that browser wasn't shown the draft.
- **Open questions on the page:** Withdraw, Mark as cut, Not drilled and Decline, each while someone else changed the request, on the board and on its own page. None acted on a request that had changed.
- **Forms and lists:** dragging off a drawing, the mouse wheel over a measure, two people editing one beam's joints, a depth unticked before a reload, refusals of a row of beams, an assembly with commas and quotes as a filter, and printing long names in dark mode.
- **Running it:** plain HTTP under a LAN name with nine tabs, and going offline. It refuses to start on a store that's cut short, damaged or in use. With 100 projects, 15,000 beams and 18,000 requests, each call that I timed and a restart took under 0.2 s.
- **Not tried:** `stet deploy docker` and out/backup, whose tools aren't on this machine.

### Bugs
1. **A request's history cuts off the reason for a decline, and once it's sent again no other screen has that reason.**
   - Input: decline #2 with "There's a knot at 2000. Move it to 2200 or beyond." The electrician moves it, and the lead opens #2 on a phone, 390 wide, to see whether that was done.
   - Right: the whole reason. The checks know nothing of a knot, so it's the only record of what the new hole has to avoid, and the form takes 300 characters.
   - Seen: "There's a knot at 2000. Move it to …". At 1280 and 1920, a reason of 201 characters is cut after about 170, and hovering shows nothing more. At 820, half of it is gone.
2. **On a phone, People cuts off the address, so a stranger's row can look just like a colleague's.**
   - Input: two people join as "Thomas Müller", one from thomas.mueller@haustechnik-mueller.de and one from thomas.mueller@haus.example. The lead opens People, 390 wide.
   - Right: each whole address. Anyone can join under any name, so only the address says who is who. The crew's picker leads with it for that reason.
   - Seen: both rows read "Thomas Müller" and "thomas.mueller@hau…". One press of "Make lead" on the second, with no question, made the stranger a lead. At 820 and wider nothing is cut.
3. **A beam's table of openings cuts off "may have been drilled".** This is minor, and like the first bug of the review above, on another screen.
   - Input: approve #1, have the plumber withdraw it, and open B1 in a window 1280 or 1920 wide.
   - Right: "#1 Plumbing, withdrawn but may have been drilled". NOTES.md has messages say both, since a plain withdrawal frees the place and this one doesn't.
   - Seen: "#1 Plumbing, withdrawn b…". The drawing's color and legend are right. Joints called "Zapfenloch für Wechselbalken Treppe 1" and "… 2" lose their numbers there too.

### For the owner to decide
- **A slip in a beam's start can become permanent with nothing drilled.** Approve a run through B2, withdraw it and say "Not drilled". Correcting B2's start from 0 to 120 is then refused for good, and so is removing B2. Later runs through it are still approved, and their centers are 120 off. NOTES.md has the rule, but the question before "Not drilled" doesn't mention it.
- **A cutting list that's out of date prints as if it were current.** Offline, it kept the two holes of an approval that had been taken back. The screen says that it couldn't be brought up to date, but the print view leaves that out, and the list has no date or time.
- **Renumbering beams changes what a waiting request names.** The plumber asks for B2, and the lead renames B3 to B4 and B2 to B3. The request is then approved in "B3", with no step in its history about that. It's right if the plumber went by the drawing, and wrong if he went by a name on the timber.
- **On a phone, a hole can have another request's number above it.** Crowded tags push each other aside, with no line to their holes. In a beam of 6000, approve #1 to #4 as Ø 20 at 1000, 1150, 1300 and 1450, and #5 as Ø 50 at 2000. At 390 wide, tag 4 stands right over #5's hole, and tag 5 over bare timber at 2520.
- **The list of projects doesn't count a request that may have been drilled.** A project with just one reads "0 waiting, 0 approved, 0 cut", so nothing there tells the lead to stop the drilling or settle it.
- **Two leads can both be "Workshop lead" in every history.** A new ADMIN_EMAIL adds a lead of that name even while the first can sign in, and no screen changes a member's name.
