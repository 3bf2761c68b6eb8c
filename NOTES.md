# Notes

## Open questions
None.

## Rules that always hold
Approved, unsettled and cut holes *hold a place*. README.md explains the other words.

Who may see and do what:
- A lead sees every project. An installer sees only those whose crew they're on, with every beam and every trade's requests. A visitor, or someone who has only just joined, sees none.
- Only a lead changes projects, crews and beams, approves or declines a request, takes an approval back, marks a request as cut or says "Not drilled".
- Only someone on a project's crew asks for holes in it, in their own name and for their own trade. Only its author changes a request, sends it again or withdraws it, and only while they're on the crew, even if they're a lead.

Requests:
- Each change to a request adds one step to its history, which is never rewritten. A decision or a change is refused if the request has taken a step since the person saw it.
- A withdrawal is final, and no request is ever deleted. Every beam that a request names stays in its project, so it can be edited but not removed.
- An unsettled request counts in every check, offer, drawing and beam edit as an approved one does, so marking it as cut can't fail for lack of room. A lead settles it by that, or by "Not drilled", which is said only once and of no other kind of request, and frees its place. After "Not drilled" no card warns of it, and it can still be marked as cut while its place is clear.
- Approve all changes only requests that the board was showing as waiting, and moves and declines nothing. Each one that it approves is like any other approved request, with one step in the lead's name. Its question names each counted request that was declined before or changed while the board was open, up to ten of each.
- An offer keeps the diameter and the fall. Its position, and its depth if the request has one, pass in all of the request's beams, and no nearer one does. If either has none, there's no offer, and the message says which. An offer is accepted, unless something has changed since.

Holes:
- Two clashing requests are never both approved, whichever trades they're from. A request is approved in all of its beams or in none.
- No hole that holds a place is too large for its beam, or too near an end, a joint, or the top or bottom edge. A joint, length, height or limit that would make it so is refused.
- Once a request is approved, nothing that an installer does frees its place. Only a lead frees it, and never after it's cut, so a cut hole stays in every later check even if its request is withdrawn.
- What was approved is what gets cut. While a request is cut or can still be marked as cut, its size, position, depth, fall and beams don't change. Nor can an edit of a beam move one of its holes, in any beam of its run, or take away an edge distance or an across that it needs. The refusal names the request.
- No request with a fall is approved through two beams that have the same across. Such a drain that's approved already keeps its holes, and can be withdrawn and marked as cut like any other. If its approval is taken back, it doesn't pass.
- A beam keeps its name, case and spaces aside, while a hole holds a place in it.

## Other rules
Measures:
- Spacing, the end distance and the edge distance are the timber that's left beside a hole's edge. Spacing is measured along the beam alone, whatever the depths. Exactly the limit passes, and half a millimeter less, which an odd diameter can leave, doesn't.
- Gaps are shown rounded down, and measures have no thousands separator, since "1,250" is a fraction in Germany.
- A depth needs an edge distance on every beam of the run, and a fall needs an across on each too. An edge distance also binds mid-height holes. One of those that breaks it gets no offer, since an offer never adds a depth.
- A run that misses one of its beams is refused, in words that name that beam. The refusal of a fall through beams with the same across names the first two, and has no offer.
- Of two positions that are equally near, the one nearer the reference line is offered. One press takes up both the position and the depth.

Beams:
- A row of beams is added whole or not at all. Its beams are alike, except that with a step each lies that much further across, so a step needs an across. Names and assemblies are saved without spare spaces or invisible characters.
- A new across that leaves every depth as it was, once rounded, moves no hole. It's accepted even if another beam of an approved drain has that across.
- A request that holds no place doesn't bind its beams' names, heights or limits. If it's waiting, it keeps its position, depth and fall when a beam is edited, and its card is checked again.
- While a beam's name is fixed, its form says so, and a refusal says why. Its assembly can still change.

Requests:
- A waiting request holds no place, so it can stop passing when another is approved. Its card names up to ten waiting rivals, and says if there are others.
- Declining takes a reason, and the author can then send the request again. Whenever it's waiting after that, its card and its page say that it was declined before, with the latest reason.
- Approve all counts the waiting requests that are shown, after any search or "Only mine", and whose cards say that they pass, with or without a warning. It's hidden if there are none. It asks once, and also names up to ten that have a rival, and ten that are near a hole which may have been drilled. It takes them oldest first, as they were when it was pressed, and leaves any that has taken a step since or no longer passes. A message then says how many were approved and how many of those shown are still waiting, and names those that it left.
- A request has changed if its purpose, measures or beams have, even if they were changed back, and whether or not the board was showing it. Sending it again as it was isn't a change, and nor is an edit of a beam.
- An unsettled request isn't on the cutting list. The board shows it first, in a lane of its own, and messages say that it may have been drilled. In older data, one that was already withdrawn after its approval is shown and settled in the same way, but holds no place. So a card in its way only warns of it, and it can only be marked as cut while its place is clear.
- The page asks before marking a request as cut, which can't be undone, and before a withdrawal, saying whether the place stays held. Before taking an approval back, which frees the place at once, and before "Not drilled", it asks the lead to confirm that nothing was drilled and that the holes are struck off any printed list.
- Someone who is taken off a crew leaves their requests and holes behind, for the lead to decide on. If their trade is changed, each request keeps the one that it was sent for. A lead who is on the crew can approve their own.

The page:
- Clicking in a drawing places a hole to the nearest 10 mm. Drawings shift each beam by its start, over one ruler that begins at the lowest start, and show each hole at its depth.
- Wherever a fall is given, it names the run's last beam in that direction, as in "toward higher across (B4)", unless one of its beams has no across. The form and a request's page list the center and the depth in each beam.
- A printed cutting list gives the time at which it was last known to be current, and warns if that's over two minutes ago. An open list asks the server twice a minute, unless its tab is hidden. Until the first answer, the time is that at which the page was loaded.
- A beam or a request that's been typed in stays on that device, for that account, until it's sent, canceled or discarded. Signing out doesn't erase it.
- Names, addresses, reasons and states are shown whole at any width from 390 to 1920, and no table scrolls sideways. Only a field that's typed in keeps to one line.
