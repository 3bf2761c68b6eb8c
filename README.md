# Holes in Timber Beams

A timber workshop's request board. The lead lists each building's beams with their limits, and puts its plumbers and electricians on the crew. They place their holes on a scale drawing, which shows where a hole passes and offers the nearest position that does. The lead approves requests, prints a cutting list and marks them as cut.

It checks the limits that the lead enters, and makes no structural calculation of its own. NOTES.md has the rules and the open questions.

## Starting it
    ADMIN_EMAIL=you@example.com ADMIN_PASSWORD=a-long-password stet run --watch

Open http://127.0.0.1:8081 and sign in with those, as the lead. Add a project and its beams. Invite installers under People, or let them join, and add them under Crew. Mail is printed, and not sent. To try it alone, put yourself on the crew. Any lead can demote or disable another.

`stet prove --thorough` and `stet test --thorough --scripts` check it. The tests need Node 22.15 or later, Chromium and Python 3.

## What's proved
No call to the server, including one that's added later, can break these. They're also checked as each change is saved. The proofs trust Stet's store.
- Any two approved or cut holes in a beam have at least its spacing between them, whichever trades they're from.
- An approved or cut request keeps to the size limit, the end distance and the spacing from joints, in every one of its beams. Editing or removing a beam can't undo that.
- A hole that's been cut stays where it is, and in those checks, even if it's withdrawn.
- Only what was approved gets marked as cut, and it can't be changed while it's approved.
- Only a lead changes projects, crews and beams, or decides on a request. Only someone on the crew sends one, and only its author changes or withdraws it.

Given a list of beams and their holes, the position that's offered passes in all of them, no nearer one does, and there's an offer whenever any position passes. Gathering those beams and holes from the saved requests is only tested.

## What's only tested
- That the server accepts a request that passes, and saves what was asked for. Random runs are compared with a slow model.
- That nobody outside a project sees it. Its tables can only be read through src/access.stet, and tests try every route as an outsider.
- Races, screens that are out of date, lost replies, crashes, and a project of 500 beams.
- Everything on the page, including the drawings, the cutting list and the wording of refusals.

## Finding your way
- share/ has the geometry (fit.stet, suggest.stet) and a request's steps (lifecycle.stet), for both the server and the page.
- src/ is the server. Start at state.stet and its parts, which have the data and the rules.
- site/src/ is the page, with a file for each screen.

The page uses Stet's look, data tables, zoomable frame, dialogs, combobox, toasts, tooltips and icons. It leaves three parts that might have fitted. Beams are ticked in the drawing and not in a MultiSelect, so that people see what's in each one. The board isn't extra/sortable, since its cards have no order to choose, and a slip of the hand mustn't mark one as cut. A project's sections are links and not widgets/tabs, since each has its own address.

## Putting it online
Stet's pages are experimental.

For a hosting service, run `stet release --verify --target x86_64-linux-gnu` and then `stet deploy docker`, which adds a Dockerfile and out/backup. Ship everything in out/, and give it these settings. `stet doc DEPLOY BACKUPS` has the rest.
- HOST=0.0.0.0 serves other machines, and PORT is 8080 by default. HOSTS lists the names that people call it by, separated by commas, such as notes.example.com or a router's nas.lan or nas.fritz.box. The server refuses any other, apart from an address or a local name such as localhost.
- STET_BEHIND_PROXY=https says that a proxy in front of it handles TLS. With no proxy, as on a local network, set it to `none`. Passwords and cookies then travel unencrypted.
- DATA is the folder that it saves in, which has to be on a disk that lasts. After the first start, set DATA_THERE=1, so that it won't start empty if that disk is missing. Back it up with `out/backup --from FOLDER --to NEW_FOLDER`, and never with cp.
- ADMIN_EMAIL and ADMIN_PASSWORD add the first lead. Use an address that's yours, since its mail can reset the password. If no lead can sign in, a new address adds another.
- SMTP is the mail relay's HOST:PORT, and SMTP_LOGIN is user:password@HOST if it needs a login. MAIL_FROM is the sender's address, and SITE_URL is where a mail's links lead.
