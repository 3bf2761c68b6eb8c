# Notes

## Open questions
None.

## Rules that always hold
Who may see and do what:
- A lead sees every project. Only a lead changes projects, crews and beams.
- An installer sees only the projects whose crew they're on. There they see every beam and every trade's requests.
- A visitor, or someone who has only just joined, sees no project.
- Only someone on a project's crew asks for holes in it, in their own name and for their own trade.
- Only a lead approves a request, declines it, takes an approval back, marks it as cut or says "Not drilled".
- Only its author changes a request, sends it again or withdraws it, and only while they're on the crew. That goes for a lead too, who can rejoin the crew first.

Requests:
- A withdrawal is final, and no request is ever deleted.
- A request that's withdrawn while it's approved is *unsettled*, since it may have been drilled. It keeps its place in all of its beams, and counts in every check, offer, drawing and beam edit, as an approved one does. Marking it as cut can't fail for lack of room.
- A lead settles such a request by marking it as cut, or by "Not drilled", which is a step in its history and frees its place. It stays withdrawn either way.
- "Not drilled" is said only once, and only of a request that was withdrawn while approved and isn't cut. No card warns of it afterward. If that was a mistake, the lead can still mark it as cut while its place is clear.
- Each change to a request adds one step to its history, which is never rewritten.
- A decision or a change is refused if the request has taken a step since the person saw it.
- A request that Approve all approves is like any other approved one. It gets one step in its history, in the lead's name, it's on the cutting list, and its approval can be taken back by itself.
- Approve all changes no request that the board wasn't showing as waiting, and it moves and declines nothing.
- Approve all's question names each counted request that was declined before or changed while the board was open, up to ten of each.
- Every beam that a request names is in its project, so such a beam can be edited but not removed, even after a withdrawal.

Holes:
- Two clashing requests are never both approved, whichever trades they're from.
- Once a request is approved, nothing that an installer does frees its place. Only a lead frees it, and never after it's cut.
- No approved, unsettled or cut hole is too large for its beam, too near an end, or too near a joint.
- A request is approved in all of its beams or in none.
- No request with a fall is approved through two beams that have the same across. Such a drain that's approved already keeps its holes, and can be withdrawn and marked as cut like any other. If its approval is taken back, it doesn't pass.
- What was approved is what gets cut: an approved request's size, position, depth, fall and beams don't change.
- Once approved, a hole never moves in its beam: the checks, drawings and cutting list all have it where it was approved, unless that approval is taken back. So a beam's start or across can't change if that would move a hole that's approved, cut or can still be marked as cut, in any beam of its run. Nor can such a hole be left without an edge distance or an across that it needs. The refusal names the request.
- No approved, unsettled or cut hole leaves less than its beam's edge distance above or below it.
- A hole that's been cut stays in every later check, even if its request is withdrawn. Marking it as cut can't be undone, so the page asks first.
- Nothing that breaks a beam's limits can be recorded: neither a hole, nor a joint, length, height or limit that one of its holes would then break.
- A beam keeps its name, case and spaces aside, while a hole holds a place in it: approved, unsettled or cut.
- An offer keeps the diameter and the fall. Its position, and its depth if the request has one, pass in all of the request's beams, and no nearer one does. If either has none, there's no offer, and the message says which. An offer is accepted, unless something has changed since.

## Other rules
- Spacing is measured between edges, since it's the timber that's left standing. So are the distance from an end and the edge distance. Spacing is measured along the beam alone, whatever the depths.
- A beam's start is how far its marked end lies from the building's reference line, and is 0 by default. A beam has to end within 30000 of that line. Its across, and its edge distance, may be blank. An edge distance binds mid-height holes too.
- A request is a straight run, with one position, measured from the reference line. In each beam, the hole's center is the position less that beam's start. A run that misses one of its beams is refused, in words that name it. Joints are measured from the marked end.
- Holes are at mid-height unless the request has a depth, from the top edge to the center. That needs an edge distance on every beam of the run.
- A request with a depth may have a fall of 1 to 100 mm per meter, toward higher or lower across. That needs an across on every beam of the run. The depth is then that in the most upstream beam, and each other hole is deeper by the fall over its distance across from that beam, to the nearest millimeter, with halves going deeper. The order of ticking doesn't matter.
- A request with a fall doesn't pass if two of its beams have the same across. The message names the first two, and there's no offer. Beams that differ at all are enough, even if the fall between them rounds to nothing.
- A new across that leaves each of those depths as it was, once rounded, moves no hole, and is accepted, even if another beam of an approved drain has that across.
- A new height corrects a slip, so a mid-height hole stays at mid-height. It's accepted if the edge distance still holds.
- A request that was marked as not drilled can still be marked as cut, so it goes on fixing its beams' starts, and the measures that it needs. Their heights and limits only have to suit the holes that hold a place.
- When a beam is edited, a waiting request keeps its position, depth and fall, and its card is checked again.
- The openings that a hole is checked against are every trade's approved, unsettled and cut holes, and the joints that the lead lists on a beam, such as mortises and bolt holes.
- Every measure is a whole number of millimeters, from 1 to 30000, though a start, an across and a step may be 0. Exactly the limit passes, and half a millimeter less, which an odd diameter can leave, doesn't. Gaps are shown rounded down.
- Measures have no thousands separator, since "1,250" is a fraction in Germany.
- Of two positions that are equally near, the one nearer the reference line is offered. One press takes up both the position and the depth, in the form or on a card.
- A mid-height request that breaks an edge distance has no offer, since no position passes, and an offer doesn't give it a depth.
- A request that doesn't pass can't be sent. One that's waiting holds no place, so it can stop passing when another is approved.
- A card names at most ten of the waiting requests that it can't be approved together with, and says if there are others.
- A lead has Approve all at the top of the Waiting lane, unless its count is 0. It counts the waiting requests that are shown, after any search or "Only mine", and whose cards say that they pass.
- Approve all asks once, giving the count, and takes those requests as they were when it was pressed, oldest first. One that has taken a step since, or doesn't pass when its turn comes, is left as it is and doesn't hold up the others. A message then says how many were approved, and how many of those shown are still waiting, and names any that were counted and left.
- Of two rivals that are shown, Approve all takes the older. One that a search hides holds no place, so a newer one that's shown can take it.
- A card's warning doesn't keep it out of Approve all. The question also names the requests that have a rival, or that are near a hole which may have been drilled, up to ten of each.
- A request has changed if its purpose, measures or beams have, even if they were then changed back. Its lane, a search and a hidden tab make no difference. Sending it again as it was isn't a change, and nor is an edit of a beam.
- An unsettled request isn't among the holes to cut. Messages say that it's withdrawn and may have been drilled, and the board shows it first, apart from other withdrawn ones. The question before such a withdrawal says that the place stays held until the lead has checked.
- Taking an approval back frees its place at once. Before that, and before "Not drilled", the page asks the lead to confirm that none of the holes has been drilled, and that they're struck off any printed list.
- In older data, a request that was already withdrawn after its approval holds no place. Until the lead settles it, it's shown with the unsettled ones, and a card in its way warns of it but can still be approved. It can be marked as cut while its place is clear.
- A project's beams have different names, whatever their case. A beam's name and assembly are saved without spare spaces or invisible characters. Up to 50 are added at once, all or none. They're alike, except that with a step each lies that much further across. A step needs an across, and the last beam's can't be over 30000. A beam's largest hole has to be smaller than its height.
- When a beam's name is fixed, its form says so, and a refusal says why. A change of only case, spare spaces or invisible characters is still allowed, and so is a new assembly. A request that holds no place doesn't fix it, even one that warns.
- There's no limit on how many requests someone sends.
- A request goes through at most 100 beams. Clicking in the drawing places it to the nearest 10 mm, and typing to the millimeter.
- A beam or a request that's been typed in stays on that device, for that account, until it's sent, canceled or discarded. Signing out doesn't erase it.
- Declining takes a reason. The author can then change the request and send it again. Whenever it's waiting after that, even after an approval is taken back, its card and its page say that it was declined before, with the latest reason.
- Someone who is taken off a crew leaves their requests and holes behind. The lead can still decide on them.
- If an installer's trade is changed, each of their requests keeps the trade that it was sent for, and they can still change it.
- A lead who puts themselves on a crew can ask for holes, and approve their own.
- Drawings shift each beam by its start, over one ruler that's measured from the reference line and begins at the lowest start. They show each hole at its depth.
- Cards give the depth and fall. Wherever a fall is given, it names the run's last beam in that direction, as in "toward higher across (B4)", unless one of its beams has no across. The form and a request's page list each beam's center and depth. The cutting list gives each hole's center from its own beam's marked end, and its depth or "mid-height".
- A printed cutting list gives the date and time at which it was last known to be current, by the device's clock. If that's over two minutes ago, it also says that it may be out of date. An open list asks the server twice a minute, unless its tab is hidden. Until the first answer, the time is that at which the page was loaded.
- Names, addresses, reasons and states are shown whole at any width from 390 to 1920, on more lines if need be, and no table scrolls sideways. Only a field that's typed in keeps to one line.
- The page is in English.
