# Notes

## Open questions
The brief is silent on these. Each says what the app does until the owner decides.

**Decide these three before a release.** With each, the checks can miss something that's really in the timber.
- **Should an approved request keep its place until the lead says that it wasn't drilled?** Today its place is free as soon as it's withdrawn, or its approval is taken back, though it may be on a printed cutting list. After a withdrawal, a card in its way warns the lead, who can still mark it as cut if its place is clear. After an approval is taken back, nothing warns. Holding the place would be safer, and would cost the lead a step.
- **May the lead record something that breaks the limits?** Not today. If two clashing holes were both drilled, only one can be marked as cut, and a later hole can be approved right on top of the other. A tighter limit, a shorter length or a joint that a cut hole would break is refused too, so later holes are checked without it. (An approval that's in the way can be taken back first.) The alternative is to record it, flag the beam for an engineer, and check new holes against all of it.
- **May a beam with approved or cut holes be renamed?** Yes, and its holes go with it. The workshop finds a beam by its name, so if B1 is renamed and another is given that name, "B1" is checked without the holes that were cut in it. The alternative is to fix the name at the first approval, which would fix its typos too.

The rest:
- **Should there be a limit on how many requests one person sends?** There's none, and none is ever deleted, so someone on a crew can make its board long and slow until they're taken off. With 1600 requests through 100 beams each, the board's reply is 7.5 MB, and an approval takes 0.2 s.
- **Is spacing measured between edges or between centers?** Between edges: it's the timber that's left standing. So is the distance from an end.
- **Can one request have a different position in each beam?** No. It's a straight run, with one position, measured from each beam's marked end to the hole's center. Holes sit at mid-height.
- **What is "every other opening"?** Every trade's approved and cut holes, and also the joints that the lead lists on a beam, such as mortises and bolt holes.
- **May a lead who has left a crew still change or withdraw their own requests there?** No, just as an installer can't. They can rejoin the crew first.
- **If an installer's trade is changed, what becomes of their requests?** Each keeps the trade that it was sent for, and they can still change it.
- **Can a mistaken "cut" be undone?** No, so the page asks first.
- **Should the page be in German?** It's in English, like the brief.

## Rules that always hold
Who may see and do what:
- A lead sees every project. Only a lead changes projects, crews and beams.
- An installer sees only the projects whose crew they're on. There they see every beam and every trade's requests.
- A visitor, or someone who has only just joined, sees no project.
- Only someone on a project's crew asks for holes in it, in their own name and for their own trade.
- Only a lead approves a request, declines it, takes an approval back, marks it as cut or says "Not drilled".
- Only its author changes a request, sends it again or withdraws it, and only while they're on the crew.

Requests:
- A withdrawal is final, and no request is ever deleted.
- A request that's withdrawn while it's approved is *unsettled*, since it may have been drilled. It keeps its place in all of its beams, and counts in every check, offer, drawing and beam edit, as an approved one does. Marking it as cut can't fail for lack of room.
- A lead settles it by marking it as cut, or by "Not drilled", which is a step in its history and frees its place. It stays withdrawn either way.
- "Not drilled" is said only once, and only of a request that was withdrawn while approved and isn't cut. No card warns of it afterward. If that was a mistake, the lead can still mark it as cut while its place is clear.
- Each change to a request adds one step to its history, which is never rewritten.
- A decision or a change is refused if the request has taken a step since the person saw it.
- Every beam that a request names is in its project, so such a beam can be edited but not removed, even after a withdrawal.

Holes:
- Two clashing requests are never both approved, whichever trades they're from.
- Once a request is approved, nothing that an installer does frees its place. Only a lead frees it, and never after it's cut.
- No approved, unsettled or cut hole is too large for its beam, too near an end, or too near a joint.
- A request is approved in all of its beams or in none.
- What was approved is what gets cut: an approved request's size, position and beams don't change.
- A hole that's been cut stays in every later check, even if its request is withdrawn.
- A beam keeps its name, case and spaces aside, while a hole holds a place in it: approved, unsettled or cut.
- The position that's offered passes in all of the request's beams, and no nearer one does. It's accepted, unless something has changed since.

## Other rules
- Every measure is a whole number of millimeters, from 1 to 30000. Exactly the limit passes, and half a millimeter less, which an odd diameter can leave, doesn't. Gaps are shown rounded down.
- Measures have no thousands separator, since "1,250" is a fraction in Germany.
- Of two positions that are equally near, the one nearer the marked end is offered.
- A request that doesn't pass can't be sent. One that's waiting holds no place, so it can stop passing when another is approved.
- A card names at most ten of the waiting requests that it can't be approved together with, and says if there are others.
- An unsettled request isn't among the holes to cut. Messages say that it's withdrawn and may have been drilled, and the board shows it first, apart from other withdrawn ones. The question before such a withdrawal says that the place stays held until the lead has checked.
- Taking an approval back frees its place at once. Before that, and before "Not drilled", the page asks the lead to confirm that none of the holes has been drilled, and that they're struck off any printed list.
- In older data, a request that was already withdrawn after its approval holds no place. Until the lead settles it, it's shown with the unsettled ones, and a card in its way warns of it but can still be approved. It can be marked as cut while its place is clear.
- A project's beams have different names, whatever their case. A beam's name and assembly are saved without spare spaces or invisible characters. Up to 50 identical ones are added at once, all or none. A beam's largest hole has to be smaller than its height.
- When a beam's name is fixed, its form says so, and a refusal says why. A change of only case, spare spaces or invisible characters is still allowed, and so is a new assembly. A request that holds no place doesn't fix it, even one that warns.
- A request goes through at most 100 beams. Clicking in the drawing places it to the nearest 10 mm, and typing to the millimeter.
- A beam or a request that's been typed in stays on that device, for that account, until it's sent, canceled or discarded. Signing out doesn't erase it.
- Declining takes a reason. The author can then change the request and send it again.
- Someone who is taken off a crew leaves their requests and holes behind. The lead can still decide on them.
- A lead who puts themselves on a crew can ask for holes, and approve their own.
