# Holes in Timber Beams

A timber workshop's request board. The lead lists each building's beams with their limits, and puts its plumbers and electricians on the crew. They place their holes on a scale drawing, which shows where a hole passes and offers the nearest position that does. A run is measured from the building's reference line, so it lines up wherever each beam starts. It lies at mid-height or at a given depth, and a drain can have a fall. The lead approves requests, one at a time or with **Approve all**, prints a cutting list and marks them as cut. A request that's withdrawn while approved is *unsettled*: it may have been drilled, so it keeps its place until the lead marks it as cut or says "Not drilled".

It checks the limits that the lead enters, and makes no structural calculation of its own. Nothing that breaks a beam's limits can be recorded. **When a real joint, hole or tighter limit is refused, the checks don't know of it, so the lead takes that beam to an engineer before approving more holes in it.**

**Top edges count as level, and beams as parallel, with their marked ends facing the same way.** If a run's beams lie otherwise, as in a sloping roof, its holes won't line up or fall as shown.

A new height is taken to correct a slip, so a mid-height hole stays at mid-height. **The checks don't know where such a hole lies in a beam that was planed on one side after drilling.**

There are three more limits to know of:
- **Nothing warns when a run skips a beam.** One through B1 and B3 is approved with no word about B2, though that lies between them.
- **A waiting request follows a beam that's renamed.** If B2 becomes B3, the request now says B3, with no step in its history.
- **"Not drilled" leaves a beam's start fixed,** since the request can still be marked as cut. So check the starts before approving a run.

NOTES.md has the rules.

## Starting it
    ADMIN_EMAIL=you@example.com ADMIN_PASSWORD=a-long-password stet run --watch

Open http://127.0.0.1:8081 and sign in with those, as the lead. Add a project and its beams. Invite installers under People, or let them join, and add them under Crew. Mail is printed, and not sent. To try it alone, put yourself on the crew. Any lead can demote or disable another.

`stet prove --thorough` and `stet test --thorough --scripts` check it. The tests need Node 22.15 or later, Chromium and Python 3.

## What's proved
The proofs are about what the server saves and answers. They trust Stet's store, and its word for who is calling. They say nothing of a call that panics or runs out of time, which saves nothing. What the page sends and shows, including the drawings and the cutting list, is only tested.

**Saved data.** No call to the server, including one that's added later, can break these. They're also checked as each change is saved. Data that another release saved is checked for the first four as the server starts.
- Any two approved, unsettled or cut holes in a beam have at least its spacing between them, whichever trades they're from.
- An approved, unsettled or cut request keeps to the size limit, the end distance and the spacing from joints, in every one of its beams. Editing or removing a beam can't undo that.
- No approved, unsettled or cut hole leaves less than its beam's edge distance above or below it, at mid-height or at a depth. One that has a depth is in a beam with an edge distance.
- Every beam that a request names is in its project.
- While a request is approved, cut or can still be marked as cut, no edit of a beam changes any of its holes' centers or depths, or takes away an edge distance or an across that they need. A hole at mid-height stays at mid-height, even if its beam's height is changed.
- A hole that's been cut stays where it is, and in those checks, even if it's withdrawn.
- Once a request is approved, nothing that an installer does frees its place. Only a lead frees it, by taking the approval back or by "Not drilled", and never after it's cut.
- "Not drilled" is said only by a lead, only once, and only of a request that was withdrawn while approved and isn't cut.
- A beam keeps its name while an approved, unsettled or cut hole is in it. Which spellings count as the same name is only tested.
- No request with a fall is approved through two beams that have the same across. That's about the moment of approval, so older data can hold such a drain.
- Only what was approved gets marked as cut, and it can't be changed while it's approved.
- A withdrawal is final, and no request is deleted. One that's withdrawn while it's approved stays on record as having been approved.
- Only a lead changes projects, crews and beams, or decides on a request. Neither an installer nor someone who has just joined counts as a lead.
- Only someone on the crew sends a request. Only its author changes it, sends it again or withdraws it, and only while they're on the crew.
- Each change to a request adds one step to its history, in the caller's name, and leaves the earlier steps alone.
- A request's count of changes rises just when its plan changes. Approve all's question goes by that count, which is only tested.

**Offers and decisions.** These are about today's routes. A call is *up to date* if the request has taken no step since the version that the page sent. An edit of a beam isn't a step, so an approval goes by the beams as they are at that moment.
- The server's list of beams has all of the project's beams, with just their approved, unsettled and cut holes, and says which each is. A hole's center there is its position less its beam's start, and its depth is the one that was checked.
- A fall is measured from the run's most upstream beam, whatever order the beams are in, and is rounded to the nearest millimeter with halves going deeper. A drain never runs uphill, and one that passes has no two beams at the same across. Two of its holes can still be at one depth, if their beams are so near that the fall rounds to nothing.
- A waiting request's card says that it passes exactly when an approval's check would pass it.
- Otherwise the card offers the nearest position that passes, and the nearest depth if the request has one. An offer keeps the diameter and the fall, and a mid-height request stays at mid-height. There's no offer only if no such hole passes.
- The author can move the request to that offer, and a lead can then approve it there, as long as the author is on the crew and nothing else is saved in between.
- A request that passes is accepted from anyone on the crew, with the plan that they asked for, and one that doesn't is refused.
- Moving, approving and marking as cut are accepted exactly when it's the right person, the call is up to date, the request is ready for that step, and the hole passes. For marking as cut, it doesn't matter whether two beams have the same across.
- Any lead can use Approve all, and nobody else can. It changes only requests that the page sent, and that are waiting and up to date. Each of those is approved, with one step in the lead's name, or else doesn't pass once the others are approved and is left as it was. The reply lists exactly which were approved, and which are still waiting.
- A lead whose call is up to date is never refused when they mark an approved or unsettled request as cut, or say "Not drilled" of an unsettled one.
- No request is changed, moved, decided or withdrawn by a call that's out of date. A later route that saves through `State.put_request` has to check a version too, but it isn't proved to be the one that the caller sent.

**Privacy.** These cover the routes that src/privacy.stet lists, which are today's queries about a project and its mutations of requests. They say nothing of how long a reply takes, or of when an open page refreshes.
- Someone who is neither a lead nor on a project's crew gets one fixed refusal from each, whether or not the project exists. Their list of projects leaves it out.
- What a query says about one project doesn't depend on any other project's name, crew, beams or requests.

**Where they stop.** They take the lead's word that nothing was drilled, when an approval is taken back and at "Not drilled". They don't say that the lead has read what they approve: Approve all sends the requests as they are when it's pressed, including any that have only just arrived or changed. In older data, a request that was already withdrawn after its approval holds no place and doesn't fix a beam's name. Until the lead settles it, there's only a warning.

## What's only checked as it's saved
- That only a lead sets someone else's name.

## What's only tested
- That changing, declining, taking back and withdrawing a request, and changes to beams, their names and crews, are accepted when they should be, and save what was asked for. That includes each across in a row of beams. Also that the board lists every request, with its rivals, warnings, buttons and depth in each beam, which measure a card says has no offer, and the offer in a refusal's words. Random runs of three people in two projects, on unlike beams with joints, starts and falls, are compared with a slow model.
- That Approve all sends just the cards that are shown and pass, that the older of two rivals is the one approved if both are shown, and the counts and warnings in its question and its message. The random runs play its call too. Other random runs check that a card gives the latest reason for a decline, and that the question names just the requests that were declined before or changed while the board was open.
- Which beam a fall is said to end at, and which two are named as having the same across.
- That a project's beams have names that differ in more than case, spare spaces or invisible characters, that a beam's largest hole is smaller than its height, and that it ends within 30000 mm of the reference line.
- The rest of privacy: visitors, the routes that are only for leads, email addresses, and what an installer's own changes might reveal about another project. Tests try every route as an outsider, and compare two servers that differ in every kind of change to a project.
- Accounts and roles.
- That older data opens, its withdrawn requests still warn, and its level drains keep their holes. test/old_data, test/data_without_starts and test/data_with_level_drain are such stores.
- Races, forms that are out of date, lost replies, crashes, a project of 500 beams, a board with 8000 waiting requests, and approving 450 runs of 100 beams at once. By hand, approving 2000 at once took about a second, and 8000 ran into the server's limit of 10 s. That saves nothing and says so, and a search then lets the lead take them in parts.
- That no screen cuts off its text, in Chromium at ten widths from 390 to 1920, with every text as long as it can be.
- The time and the warning on a printed cutting list, through outages, in a hidden tab and after Back. They go by the device's clock. A list can change after the time that it gives, and nothing recalls a sheet once it's printed.
- Everything else on the page, including the drawings, the cutting list and the wording of refusals. The request form's offer is proved nearest for the beams that it's given, and picking out the ticked ones, and the depth that's typed, is only tested.

## Finding your way
- share/ has the geometry (fit.stet along a beam, depths.stet down it, and suggest.stet) and a request's steps (lifecycle.stet), for both the server and the page.
- src/ is the server. Start at state.stet and its parts, which have the data and the rules. acceptance.stet and privacy.stet are only proofs.
- site/src/ is the page, with a file for each screen.

The page uses Stet's look, data tables, zoomable frame, dialogs, drafts, combobox, toasts, tooltips and icons. It leaves three parts that might have fitted. Beams are ticked in the drawing and not in a MultiSelect, so that people see what's in each one. The board isn't extra/sortable, since its cards have no order to choose, and a slip of the hand mustn't mark one as cut. A project's sections are links and not widgets/tabs, since each has its own address.

## Putting it online
Stet's pages are experimental.

For a hosting service, run `stet release --verify --target x86_64-linux-gnu` and then `stet deploy docker`, which adds a Dockerfile and out/backup. Ship everything in out/, and give it these settings. `stet doc DEPLOY BACKUPS` has the rest.
- HOST=0.0.0.0 serves other machines, and PORT is 8080 by default. HOSTS lists the names that people call it by, separated by commas, such as notes.example.com or a router's nas.lan or nas.fritz.box. The server refuses any other, apart from an address or a local name such as localhost.
- STET_BEHIND_PROXY=https says that a proxy in front of it handles TLS. With no proxy, as on a local network, set it to `none`. Passwords and cookies then travel unencrypted.
- DATA is the folder that it saves in, which has to be on a disk that lasts. After the first start, set DATA_THERE=1, so that it won't start empty if that disk is missing. Back it up with `out/backup --from FOLDER --to NEW_FOLDER`, and never with cp. A release from before starts and depths can't read beams or requests that have been saved since, and one from before requests counted their changes won't start once a request has been changed. Going back to either takes a backup.
- ADMIN_EMAIL and ADMIN_PASSWORD add the first lead. Use an address that's yours, since its mail can reset the password. If no lead can sign in, a new address adds another.
- SMTP is the mail relay's HOST:PORT, and SMTP_LOGIN is user:password@HOST if it needs a login. MAIL_FROM is the sender's address, and SITE_URL is where a mail's links lead.
