# Notes

## Open questions
None.

## Rules that always hold
Who may see and do what:
- A lead sees every project. Only a lead changes projects, crews and beams.
- An installer sees only the projects whose crew they're on. There they see every beam and every trade's requests.
- A visitor, or someone who has only just joined, sees no project.
- Only someone on a project's crew asks for holes in it, in their own name and for their own trade.
- Only a lead approves a request, declines it, takes an approval back, marks it as cut or says "Not drilled".
- Only its author changes a request, sends it again or withdraws it, and only while they're on the crew. That goes for a lead too, who can rejoin the crew first.

Requests:
- A withdrawal is final, and no request is ever deleted.
- A request that's withdrawn while it's approved is *unsettled*, since it may have been drilled. It keeps its place in all of its beams, and counts in every check, offer, drawing and beam edit, as an approved one does. Marking it as cut can't fail for lack of room.
- A lead settles such a request by marking it as cut, or by "Not drilled", which is a step in its history and frees its place. It stays withdrawn either way.
- "Not drilled" is said only once, and only of a request that was withdrawn while approved and isn't cut. No card warns of it afterward. If that was a mistake, the lead can still mark it as cut while its place is clear.
- Each change to a request adds one step to its history, which is never rewritten.
- A decision or a change is refused if the request has taken a step since the person saw it.
- Every beam that a request names is in its project, so such a beam can be edited but not removed, even after a withdrawal.

Holes:
- Two clashing requests are never both approved, whichever trades they're from.
- Once a request is approved, nothing that an installer does frees its place. Only a lead frees it, and never after it's cut.
- No approved, unsettled or cut hole is too large for its beam, too near an end, or too near a joint.
- A request is approved in all of its beams or in none.
- What was approved is what gets cut: an approved request's size, position and beams don't change.
- A hole that's been cut stays in every later check, even if its request is withdrawn. Marking it as cut can't be undone, so the page asks first.
- Nothing that breaks a beam's limits can be recorded: neither a hole, nor a joint, length or limit that one of its holes would then break.
- A beam keeps its name, case and spaces aside, while a hole holds a place in it: approved, unsettled or cut.
- The position that's offered passes in all of the request's beams, and no nearer one does. It's accepted, unless something has changed since.

## Other rules
- Spacing is measured between edges, since it's the timber that's left standing. So is the distance from an end.
- A request is a straight run, with one position, measured from each beam's marked end to the hole's center. Holes sit at mid-height.
- The openings that a hole is checked against are every trade's approved, unsettled and cut holes, and the joints that the lead lists on a beam, such as mortises and bolt holes.
- Every measure is a whole number of millimeters, from 1 to 30000. Exactly the limit passes, and half a millimeter less, which an odd diameter can leave, doesn't. Gaps are shown rounded down.
- Measures have no thousands separator, since "1,250" is a fraction in Germany.
- Of two positions that are equally near, the one nearer the marked end is offered.
- A request that doesn't pass can't be sent. One that's waiting holds no place, so it can stop passing when another is approved.
- A card names at most ten of the waiting requests that it can't be approved together with, and says if there are others.
- An unsettled request isn't among the holes to cut. Messages say that it's withdrawn and may have been drilled, and the board shows it first, apart from other withdrawn ones. The question before such a withdrawal says that the place stays held until the lead has checked.
- Taking an approval back frees its place at once. Before that, and before "Not drilled", the page asks the lead to confirm that none of the holes has been drilled, and that they're struck off any printed list.
- In older data, a request that was already withdrawn after its approval holds no place. Until the lead settles it, it's shown with the unsettled ones, and a card in its way warns of it but can still be approved. It can be marked as cut while its place is clear.
- A project's beams have different names, whatever their case. A beam's name and assembly are saved without spare spaces or invisible characters. Up to 50 identical ones are added at once, all or none. A beam's largest hole has to be smaller than its height.
- When a beam's name is fixed, its form says so, and a refusal says why. A change of only case, spare spaces or invisible characters is still allowed, and so is a new assembly. A request that holds no place doesn't fix it, even one that warns.
- There's no limit on how many requests someone sends.
- A request goes through at most 100 beams. Clicking in the drawing places it to the nearest 10 mm, and typing to the millimeter.
- A beam or a request that's been typed in stays on that device, for that account, until it's sent, canceled or discarded. Signing out doesn't erase it.
- Declining takes a reason. The author can then change the request and send it again.
- Someone who is taken off a crew leaves their requests and holes behind. The lead can still decide on them.
- If an installer's trade is changed, each of their requests keeps the trade that it was sent for, and they can still change it.
- A lead who puts themselves on a crew can ask for holes, and approve their own.
- The page is in English.
