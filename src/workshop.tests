// The people and the projects that most scenes start from, and the calls that they make.
import calls { Edit, ExportCall, Seen }
import server/scenarios { TestClient }
import ../share/depths { Depth, falling }
import ../share/fit { joist, opening }
import ../share/lifecycle { Plan, Status, Step }
import ../share/series
import ../share/timber { Beam, BeamSpec, Millimeters, Opening }
import ./account { signed_in }
import ./beams
import ./board { Card }
import ./crew
import ./people { invited }
import ./projects
import ./requests { Reason, Version }

// Paul is a plumber and Elke is an electrician. `id` is their project's.
pub data Workshop { id: Text, lead: TestClient, paul: TestClient, elke: TestClient, paul_id: Text }

// ## Beams and requests

pub fn beam_named(shop: Workshop, name: Str) -> Beam {
  shop.lead.send(Server.beams.list(shop.id)).first_where(beam => beam.spec.name == name)
    else panic("no such beam")
}

// The call that saves this edit of the beam as it is now, for a test that races it or reads its
// reply.
pub fn beam_edit(shop: Workshop, name: Str, make_edit: fn(edit BeamSpec)) -> ExportCall<BeamSpec> {
  beam = beam_named(shop, name)
  var edited = copy beam.spec
  make_edit(edit edited)
  Server.beams.update(shop.id, beam.id, Edit.of(beam.spec, edited))
}

pub fn change_beam(shop: Workshop, name: Str, make_edit: fn(edit BeamSpec)) {
  _ = shop.lead.send(beam_edit(shop, name, make_edit))
}

pub fn plan(shop: Workshop, run: Opening, beam_names: [Str], depth: Depth? = none) -> Plan {
  Plan {
    purpose: "Kitchen",
    hole: run,
    beam_ids: beam_names.map(name => beam_named(shop, name).id),
    depth,
  }
}

// Sends a request, and returns its number.
pub fn ask(
  shop: Workshop,
  installer: TestClient,
  run: Opening,
  beam_names: [Str],
  depth: Depth? = none,
) -> Int {
  installer.send(Server.requests.send(shop.id, plan(shop, run, beam_names, depth: depth)))
}

// A request as the lead sees it now.
pub fn card(shop: Workshop, number: Int) -> Card {
  shop.lead.send(Server.board.card(shop.id, number))
}

pub fn seen(shop: Workshop, number: Int) -> Seen<Version> { Seen.of(card(shop, number).version) }

pub fn statuses(shop: Workshop) -> List<Status> {
  shop.lead.send(Server.board.cards(shop.id)).map(shown => shown.status)
}

// Each step of a request, and who took it.
pub fn steps_of(shop: Workshop, number: Int) -> List<(Step, Text)> {
  shop.lead.send(Server.board.history(shop.id, number)).map(line => (line.step, line.name))
}

// ## Steps, each taken on a request as it is now

pub fn approve(shop: Workshop, number: Int) {
  shop.lead.send(Server.requests.approve(seen(shop, number)))
}

pub fn decline(shop: Workshop, number: Int, reason: Reason) {
  shop.lead.send(Server.requests.decline(seen(shop, number), reason))
}

pub fn take_back(shop: Workshop, number: Int) {
  shop.lead.send(Server.requests.take_back(seen(shop, number)))
}

pub fn mark_cut(shop: Workshop, number: Int) {
  shop.lead.send(Server.requests.mark_cut(seen(shop, number)))
}

pub fn mark_not_drilled(shop: Workshop, number: Int) {
  shop.lead.send(Server.requests.mark_not_drilled(seen(shop, number)))
}

pub fn move(shop: Workshop, author: TestClient, number: Int, position: Millimeters) {
  author.send(Server.requests.move(seen(shop, number), position))
}

pub fn withdraw(shop: Workshop, author: TestClient, number: Int) {
  author.send(Server.requests.withdraw(seen(shop, number)))
}

// ## Projects to start from

// The project has the joists B1, B2 and B3.
pub fn open_workshop() -> Workshop { workshop_with(joist("B1"), 3) }

fn workshop_with(
  first_beam: BeamSpec,
  count: series.Count,
  step: timber.Offset? = none,
) -> Workshop {
  (lead, (paul, paul_id), (elke, elke_id)) = (signed_in("lead"), invited("paul"), invited("elke"))
  id = lead.send(Server.projects.add("Barn"))
  lead.send(Server.crew.add(id, paul_id, :plumbing))
  lead.send(Server.crew.add(id, elke_id, :electrical))
  lead.send(Server.beams.add(id, first_beam, count, step: step))
  Workshop { id, lead, paul, elke, paul_id }
}

// #1 and #7 are approved, #2 waits but clashes with #1, #3 was cut and then withdrawn, #4 waits and
// passes, #5 is withdrawn, and #6 is declined.
pub fn busy_workshop() -> Workshop {
  shop = open_workshop()
  _ = ask(shop, shop.paul, opening(1000, 60), ["B1", "B2"])
  _ = ask(shop, shop.elke, opening(1100, 25), ["B3", "B2"])
  _ = ask(shop, shop.paul, opening(3000, 80), ["B1", "B2"])
  _ = ask(shop, shop.paul, opening(2000, 20), ["B3"])
  _ = ask(shop, shop.elke, opening(2500, 20), ["B2"])
  _ = ask(shop, shop.elke, opening(3500, 20), ["B2"])
  _ = ask(shop, shop.elke, opening(500, 30), ["B2"])
  for number in [1, 3, 7] { approve(shop, number) }
  mark_cut(shop, 3)
  withdraw(shop, shop.paul, 3)
  withdraw(shop, shop.elke, 5)
  decline(shop, 6, "There's a knot.")
  shop
}

// B1 and B2 have a spacing of 100. Paul's #1 is waiting, and is Ø 60 at 1000 through both, at
// mid-height.
pub fn waiting_pipe() -> Workshop {
  var beam = joist("B1")
  beam.limits.spacing = 100
  shop = workshop_with(beam, 2)
  _ = ask(shop, shop.paul, opening(1000, 60), ["B1", "B2"])
  shop
}

// The same, once #1 is approved.
pub fn approved_pipe() -> Workshop {
  shop = waiting_pipe()
  approve(shop, 1)
  shop
}

pub const all_four: [Str] = ["B1", "B2", "B3", "B4"]

// B1 to B3 are 4000 long, and B4 is 2800 long and starts at 1200. They lie 625 apart from across 0,
// and have a spacing of 100 and an edge distance of 60.
pub fn stair_opening() -> Workshop {
  var beam = BeamSpec { ..joist("B1"), across: 0 }
  beam.limits.spacing = 100
  beam.limits.edge_distance = 60
  shop = workshop_with(beam, 3, step: 625)
  short = BeamSpec { ..beam, name: "B4", length: 2800, start: 1200, across: 1875 }
  shop.lead.send(Server.beams.add(shop.id, short, 1))
  shop
}

// The same, once Paul's #1 is approved. It's Ø 50 at 2500 through all four, at a depth of 90, with
// a fall of 10 toward B4.
pub fn stair_with_drain() -> Workshop {
  shop = stair_opening()
  _ = ask(shop, shop.paul, opening(2500, 50), all_four, depth: falling(90, 10))
  approve(shop, 1)
  shop
}

// The same beams, with three requests waiting: that drain, and Elke's two at mid-height. #2 is Ø 20
// at 2000 through all four, and #3 is Ø 25 at 1000 through B1 and B2.
pub fn mornings_requests() -> Workshop {
  shop = stair_opening()
  _ = ask(shop, shop.paul, opening(2500, 50), all_four, depth: falling(90, 10))
  _ = ask(shop, shop.elke, opening(2000, 20), all_four)
  _ = ask(shop, shop.elke, opening(1000, 25), ["B1", "B2"])
  shop
}

// A second project with Paul on its crew, and `count` beams like the first one's B1.
pub fn another_project(shop: Workshop, count: series.Count) -> Workshop {
  id = shop.lead.send(Server.projects.add("School"))
  shop.lead.send(Server.crew.add(id, shop.paul_id, :plumbing))
  shop.lead.send(Server.beams.add(id, beam_named(shop, "B1").spec, count))
  Workshop { ..copy shop, id }
}
