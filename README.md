# Holes in Timber Beams

Before a timber framer cuts a building's beams, plumbers and electricians need holes in them for their pipes and cables. This web app is the workshop's board for those requests. The workshop's *lead* lists the beams with their limits, and puts the installers on the project's *crew*. An installer places a hole on a scale drawing. The app checks it against the beam's limits, its joints and every trade's approved holes, and offers the nearest position that passes. The lead then approves the requests, one at a time or with **Approve all**, prints a cutting list and marks them as cut.

## The words that it uses
- A request asks for a *run*, which is one straight pipe or cable with a hole in each of its beams. Its *position* is measured from the building's *reference line*, which is any line across the beams that everyone measures from.
- A beam's *start* is how far its *marked end* lies from the reference line, and is 0 by default. The workshop measures from the marked end, so a run at 2500 mm has its *center* at 1300 mm in a beam that starts at 1200 mm. A beam's *joints*, such as mortises and bolt holes, are measured from that end too.
- A beam's *across* is where it lies sideways in its ceiling. Three joists that are 625 mm apart might lie at across 0, 625 and 1250. You can leave it blank unless a run has a fall.
- A hole is at mid-height, unless its request gives a *depth* from the top edge to its center. A beam's *edge distance* is the least timber that has to be left above and below a hole, and can be left blank too.
- A *fall* is a drain's slope, in millimeters per meter, toward the beams with a higher across or a lower one. With a fall of 10 from a depth of 90, the holes in those three joists are 90, 96 and 103 mm deep.
- A request is *unsettled* if it was withdrawn while it was approved. The workshop may have drilled it already, so it keeps its place until the lead marks it as cut or says "Not drilled". The page shows it as "Withdrawn but may have been drilled".

## Starting it
Run this in the project's folder. It saves its data in the folder data/, which starts out empty.

    ADMIN_EMAIL=lead@example.com ADMIN_PASSWORD=a-long-password stet run --watch

Open http://127.0.0.1:8081 and sign in with that address and password. You're now the lead. Installers can join by themselves, or you can invite them under People, and you then add them to a project under Crew. Until the app is put online, its mail is printed in the terminal, and isn't sent.

## An example
This goes from an empty data folder to a cutting list. You play both the lead and a plumber, so you need no second account. Start the app and sign in, as above.

1. **Add a project.** Type `Barn` as the name of a new project, and press "Add project". The page says "No beams yet".
2. **Add three beams.** Press "Add beams", fill in these fields, and leave the others as they are. When you press "Add to project", the page draws B1, B2 and B3.

   | Name | Assembly | Length | Height | How many | Largest diameter | Distance from the ends | Spacing |
   |-|-|-|-|-|-|-|-|
   | `B1` | `Ceiling` | `4000` | `240` | `3` | `80` | `300` | `100` |

3. **Join the crew,** since only its members can ask for holes. Open "Crew", type `lead` under "Person", pick "lead@example.com (Workshop lead)" and press "Add to crew". You're listed as a plumber.
4. **Ask for a first run, and approve it.** Open "Requests" and press "Ask for holes". Type `Cold water` under "What it's for", `50` under "Diameter" and `2000` under "Position", and press "Tick all". The form says "Passes in 3 beams." Press "Send request" and then "Approve". The page says "#1 is approved."
5. **Ask for a run that clashes with it.** Open "Requests" and press "Ask for holes" again. Type `Hot water`, `20` and `2050` in the same fields, and tick B1 and B2. The form says:

   > B1, B2: leaves 15 mm to approved plumbing hole #1, and needs 100 mm.
   >
   > The nearest position that passes is 2135 mm.

6. **Take the offer.** Press "Use 2135 mm", and the form says "Passes in 2 beams." Press "Send request", and the request's page says "Passes in every beam."
7. **Approve it.** Press "Approve". The page says "#2 is approved."
8. **Read the cutting list.** Open "Cutting list", which says "5 holes to cut" and lists them for the workshop:

   | Beam | Assembly | Trade | Request | Center (mm) | Depth (mm) | Diameter (mm) |
   |-|-|-|-|-|-|-|
   | B1 | Ceiling | Plumbing | #1 | 2000 | mid-height | Ø 50 |
   | B1 | Ceiling | Plumbing | #2 | 2135 | mid-height | Ø 20 |
   | B2 | Ceiling | Plumbing | #1 | 2000 | mid-height | Ø 50 |
   | B2 | Ceiling | Plumbing | #2 | 2135 | mid-height | Ø 20 |
   | B3 | Ceiling | Plumbing | #1 | 2000 | mid-height | Ø 50 |

Once a request's holes are drilled, press "Mark as cut" on its card under "Requests", and confirm. They then leave the cutting list, and stay in every later check.

## Limits
The app checks the limits that the lead enters, and makes no structural calculation of its own.

What the checks don't know:
- Nothing that breaks a beam's limits can be recorded. **When a real joint, hole or tighter limit is refused, the checks don't know of it, so the lead takes that beam to an engineer before approving more holes in it.** That includes a hole that was drilled after all, if another has been approved beside it since "Not drilled".
- **Top edges count as level, and beams as parallel, with their marked ends facing the same way.** If a run's beams lie otherwise, as in a sloping roof, its holes won't line up or fall as shown.
- A new height is taken to correct a slip, so a mid-height hole stays at mid-height. **The checks don't know where such a hole lies in a beam that was planed on one side after drilling.**
- **Nothing warns when a run skips a beam.** One through B1 and B3 is approved with no word about B2, though that lies between them.
- Beams that differ at all in across are enough for a fall. If two are so near that the fall between them rounds to nothing, a drain passes at the same depth in both.

When you edit a beam or approve a request:
- **A waiting request follows a beam that's renamed.** If B2 becomes B3, the request now says B3, with no step in its history.
- **"Not drilled" leaves a beam's start fixed,** since the request can still be marked as cut. So check the starts before approving a run.
- An edit of a beam doesn't put an approval out of date. If a start is changed while the lead is deciding, the request is checked and approved by the new start, so its center in that beam isn't the one that they read.
- Approve all takes the older of two rivals only if both are shown. If a search hides the older, the newer can take its place, and the message doesn't say so.

On the page:
- The cutting list's search doesn't find "#2" or "Ø 20", though the list writes them so. A bare "2" finds every row with that digit.
- On a phone, crowded tags in a drawing push each other aside, so a hole can have another request's number above it. A beam's own page lists each approved hole's number beside its center.
- The list of projects doesn't count unsettled requests, so look for them at the top of each project's board.
- A printed cutting list's time comes from the device's clock. The list can change after that time, and nothing recalls a sheet once it's printed.
- Anyone can join under any name, and "Make lead" asks no question, so go by the email address. Any lead can demote or disable another.
- No screen changes a member's name, and every lead who is added by ADMIN_EMAIL is called "Workshop lead", so a history can't tell two of those apart.
- The page is in English only.

Sizes:
- A measure is a whole number from 1 to 30000 mm, though a start, an across and the step in a row of beams may be 0. A beam has to end within 30000 mm of the reference line, and a fall is from 1 to 100 mm per meter.
- You can add up to 50 beams at once, and a request goes through at most 100. There's no limit on how many requests someone sends.
- Approving 2000 requests at once took about a second, and 8000 ran into the server's limit of 10 s, during which other saves wait. That approves nothing and says so, and a search then lets the lead take them in parts.

## What's proved
Stet's prover has shown that these hold for every input, and not just for those that a test tries. The proofs are about what the server saves and answers. They trust Stet's store, and its word for who is calling. They say nothing of a call that panics or runs out of time, which saves nothing. What the page sends and shows, including the drawings and the cutting list, is only tested.

**Saved data.** No call to the server, including one that's added later, can break these. They're also checked as each change is saved. Data that another release saved is checked for the first four as the server starts.
- Any two approved, unsettled or cut holes in a beam have at least its spacing between them, whichever trades they're from.
- An approved, unsettled or cut request keeps to the size limit, the end distance and the spacing from joints, in every one of its beams. Editing or removing a beam can't undo that.
- No approved, unsettled or cut hole leaves less than its beam's edge distance above or below it, at mid-height or at a depth. One that has a depth is in a beam with an edge distance.
- Every beam that a request names is in its project.
- While a request is approved, cut or can still be marked as cut, no edit of a beam changes any of its holes' centers or depths, or takes away an edge distance or an across that they need. A hole at mid-height stays at mid-height, even if its beam's height is changed.
- A hole that's been cut stays where it is, and in those checks, even if it's withdrawn.
- Once a request is approved, nothing that an installer does frees its place. Only a lead frees it, by taking the approval back or by "Not drilled", and never after it's cut.
- "Not drilled" is said only by a lead, only once, and only of a request that was withdrawn while approved and isn't cut.
- A beam keeps its name while an approved, unsettled or cut hole is in it. Which spellings count as the same name is only tested.
- No request with a fall is approved through two beams that have the same across. That's about the moment of approval, so older data can hold such a drain.
- Only what was approved gets marked as cut, and it can't be changed while it's approved.
- A withdrawal is final, and no request is deleted. One that's withdrawn while it's approved stays on record as having been approved.
- Only a lead changes projects, crews and beams, or decides on a request. Neither an installer nor someone who has just joined counts as a lead.
- Only someone on the crew sends a request. Only its author changes it, sends it again or withdraws it, and only while they're on the crew.
- Each change to a request adds one step to its history, in the caller's name, and leaves the earlier steps alone.
- A request's count of changes rises just when its plan changes. Approve all's question goes by that count, which is only tested.

**Offers and decisions.** These are about today's routes. A call is *up to date* if the request has taken no step since the version that the page sent. An edit of a beam isn't a step, so an approval goes by the beams as they are at that moment.
- The server's list of beams has all of the project's beams, with just their approved, unsettled and cut holes, and says which each is. A hole's center there is its position less its beam's start, and its depth is the one that was checked.
- A fall is measured from the run's most upstream beam, whatever order the beams are in, and is rounded to the nearest millimeter with halves going deeper. A drain never runs uphill, and one that passes has no two beams at the same across.
- A waiting request's card says that it passes exactly when an approval's check would pass it.
- Otherwise the card offers the nearest position that passes, and the nearest depth if the request has one. An offer keeps the diameter and the fall, and a mid-height request stays at mid-height. There's no offer only if no such hole passes.
- The author can move the request to that offer, and a lead can then approve it there, as long as the author is on the crew and nothing else is saved in between.
- A request that passes is accepted from anyone on the crew, with the plan that they asked for, and one that doesn't is refused.
- Moving, approving and marking as cut are accepted exactly when it's the right person, the call is up to date, the request is ready for that step, and the hole passes. For marking as cut, it doesn't matter whether two beams have the same across.
- Any lead can use Approve all, and nobody else can. It changes only requests that the page sent, and that are waiting and up to date. Each of those is approved, with one step in the lead's name, or else doesn't pass once the others are approved and is left as it was. The reply lists exactly which were approved, and which are still waiting.
- A lead whose call is up to date is never refused when they mark an approved or unsettled request as cut, or say "Not drilled" of an unsettled one.
- No request is changed, moved, decided or withdrawn by a call that's out of date. A later route that saves through `State.put_request` has to check a version too, but it isn't proved to be the one that the caller sent.

**Privacy.** These cover the routes that src/privacy.stet lists, which are today's queries about a project and its mutations of requests. They say nothing of how long a reply takes, or of when an open page refreshes.
- Someone who is neither a lead nor on a project's crew gets one fixed refusal from each, whether or not the project exists. Their list of projects leaves it out.
- What a query says about one project doesn't depend on any other project's name, crew, beams or requests.

**Where they stop.** They take the lead's word that nothing was drilled, when an approval is taken back and at "Not drilled". They don't say that the lead has read what they approve: Approve all sends the requests as they are when it's pressed, including any that have only just arrived or changed. In older data, a request that was already withdrawn after its approval holds no place and doesn't fix a beam's name. Until the lead settles it, there's only a warning.

## What's only tested
None of this is proved.
- Only a lead sets someone else's name. That's also checked as each change is saved.
- Changing, declining, taking back and withdrawing a request are accepted when they should be, and save what was asked for. So are changes to beams, their names and crews, including each across in a row of beams. Random runs of three people in two projects, on unlike beams with joints, starts and falls, are compared with a slow model.
- The board lists every request, with its rivals, warnings, buttons and depth in each beam. A card says which measure has no offer, and a refusal gives the offer in words. The same random runs check those.
- Approve all sends just the cards that are shown and pass, and approves the older of two rivals if both are shown. Its question and its message have the right counts and warnings. The random runs play its call too. Other random runs check that a card gives the latest reason for a decline, and that the question names just the requests that were declined before or changed while the board was open.
- The page names the right beam as the one that a fall ends at, and the right two as having the same across.
- A project's beams have names that differ in more than case, spare spaces or invisible characters. A beam's largest hole is smaller than its height, and the beam ends within 30000 mm of the reference line.
- The rest of privacy covers visitors, the routes that are only for leads, email addresses, and what an installer's own changes might reveal about another project. Tests try every route as an outsider, and compare two servers that differ in every kind of change to a project.
- People can join, sign in and reset a password, and only a lead changes someone's role.
- Older data opens, its withdrawn requests still warn, and its level drains keep their holes. test/old_stores has three stores that earlier releases saved.
- The app copes with races, forms that are out of date, lost replies and crashes. It also handles a project of 500 beams, a board with 8000 waiting requests, and approving 450 runs of 100 beams at once.
- No screen cuts off its text. That's tried in Chromium at ten widths from 390 to 1920, with every text as long as it can be.
- A printed cutting list has the right time and warning through outages, in a hidden tab and after Back.
- Everything else on the page is only tested too, including the drawings, the cutting list, the wording of refusals and the example above. The request form's offer is proved nearest for the beams that it's given, but picking out the ticked beams and the typed depth is only tested.

## Finding your way
NOTES.md has the rules. To check the program, run `stet prove --thorough` and then `stet test --thorough --scripts`. The tests need Node 22.15 or later, Chromium and Python 3.

- share/ is for both the server and the page. It has the geometry, in fit.stet along a beam and depths.stet down it, the offers in suggest.stet, and a request's statuses and steps in lifecycle.stet.
- src/ is the server. Start at state.stet, which has the data. Among its parts, access.stet says who may do what, clearance.stet says whether a request passes and whether it has room, and rules.stet lists what every change has to obey. acceptance.stet, isolation.stet, offers.stet and privacy.stet are only proofs.
- site/src/ is the page, with a file for each screen, and others for the parts that they share.
- The scenes are in src/ too. They share workshop.tests for projects and steps, screens.tests for reading the page, and old_stores.tests for older data.

The page uses Stet's look, data tables, zoomable frame, dialogs, drafts, combobox, toasts, tooltips and icons. It leaves three parts that might have fitted. Beams are ticked in the drawing and not in a MultiSelect, so that people see what's in each one. The board isn't extra/sortable, since its cards have no order to choose, and a slip of the hand mustn't mark one as cut. A project's sections are links and not widgets/tabs, since each has its own address.

## Putting it online
Stet's pages are experimental.

For a hosting service, run `stet release --verify --target x86_64-linux-gnu` and then `stet deploy docker`, which adds a Dockerfile and out/backup. Ship everything in out/, and give it these settings. `stet doc DEPLOY BACKUPS` has the rest.
- HOST=0.0.0.0 serves other machines, and PORT is 8080 by default. HOSTS lists the names that people call it by, separated by commas, such as notes.example.com or a router's nas.lan or nas.fritz.box. The server refuses any other, apart from an address or a local name such as localhost.
- STET_BEHIND_PROXY=https says that a proxy in front of it handles TLS. With no proxy, as on a local network, set it to `none`. Passwords and cookies then travel unencrypted.
- DATA is the folder that it saves in, which has to be on a disk that lasts. After the first start, set DATA_THERE=1, so that it won't start empty if that disk is missing. Back it up with `out/backup --from FOLDER --to NEW_FOLDER`, and never with cp. A release from before starts and depths can't read beams or requests that have been saved since, and one from before requests counted their changes won't start once a request has been changed. Going back to either takes a backup.
- ADMIN_EMAIL and ADMIN_PASSWORD add the first lead. Use an address that's yours, since its mail can reset the password. If no lead can sign in, a new address adds another.
- SMTP is the mail relay's HOST:PORT, and SMTP_LOGIN is user:password@HOST if it needs a login. MAIL_FROM is the sender's address, and SITE_URL is where a mail's links lead.
