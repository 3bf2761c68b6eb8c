import calls { Edit, Seen }
import server/access_test { Customer }
import server/scenarios { TestClient, anonymous }
import server/two_worlds
import ../share/fit { joist, opening }
import ../share/timber { BeamSpec, Joint }
import ./account { joined, signed_in }
import ./beams
import ./board
import ./main { play }
import ./people { invited }
import ./projects
import ./requests
import ./workshop { open_workshop, plan }
import ./crew

// This finds each export by itself, and fails if one lets an installer see or change what isn't
// theirs, or use what's only for a lead.
test "each route keeps users apart" with scenarios {
  set_time_limit(5m)
  access_test.run(play, set_up_users, [:shared("/_calls/account/join"), :shared("/_calls/reset/*")])
}

// This plays a scene twice, changing only a secret, and fails if any route then sends an outsider
// something different.
test "only a lead can tell what someone's email address is" with scenarios {
  set_time_limit(5m)
  two_worlds.run(play, worlds => {
    (lead, (bo, _)) = (signed_in("lead"), invited("bo"))
    _ = worlds.secretly_either(
      owner: lead,
      outsiders: [bo, anonymous()],
      () => lead.post_call(Server.people.invite("Ann", "ann@example.com", :installer)),
      () => lead.post_call(Server.people.invite("Ann", "amy@example.com", :installer)),
    )
  })
}

test "nobody outside a project can tell what's been asked for in it" with scenarios {
  set_time_limit(5m)
  two_worlds.run(play, worlds => {
    (shop, (nora, nora_id)) = (open_workshop(), invited("nora"))
    shop.lead.send(
      Server.crew.add(shop.lead.send(Server.projects.add("School")), nora_id, :plumbing)
    )
    asking = Server.requests.send(shop.id, plan(shop, opening(1000, 60), ["B1"]))
    _ = worlds.secretly(
      owner: shop.paul,
      outsiders: [nora, anonymous()],
      () => shop.paul.post_call(asking),
    )
  })
}

const only_for_leads: List<Text> = [
  "/_calls/people/*", "/_calls/projects/add", "/_calls/projects/rename", "/_calls/crew/add",
  "/_calls/crew/remove", "/_calls/beams/add", "/_calls/beams/update", "/_calls/beams/remove",
  "/_calls/requests/approve", "/_calls/requests/decline", "/_calls/requests/take_back",
  "/_calls/requests/mark_cut",
]

// This is called for each of two users, on one server.
fn set_up_users(name: Str) -> Customer {
  ((user, user_id), signed_out, lead) = (invited(name), joined("old-{name}"), signed_in("lead"))
  expect signed_out.post("/_calls/sign_out", "").status() == 204
  (leaver, leaver_id) = invited("left-{name}", :lead)
  project_id = lead.send(Server.projects.add("{name}'s barn"))
  lead.send(Server.crew.add(project_id, user_id, :plumbing))
  lead.send(Server.crew.add(project_id, leaver_id, :electrical))
  joints = List.filled_by(2, id => Joint { id, name: "{name}'s bolt", opening: opening(100, 18) })
  lead.send(Server.beams.add(project_id, BeamSpec { ..joist("{name} 1"), joints }, 2))
  add_requests(lead, user, project_id, name)
  Customer {
    people: [user],
    staff: [copy lead],
    staff_only: only_for_leads,
    refused: [(signed_out, "/_calls/account/me")],
    leavers: [(leaver, lead.new_call(Server.people.set_disabled(leaver_id, true)))],
  }
}

// Leaves some requests waiting and some approved, so that each step has one to work on.
fn add_requests(lead: TestClient, installer: TestClient, project_id: Str, name: Str) {
  beam_id = copy lead.send(Server.beams.list(project_id))[0].id
  for number in 1..=6 {
    drain = Plan { purpose: "{name}'s drain", hole: opening(500 * number, 40), beam_ids: [beam_id] }
    _ = installer.send(Server.requests.send(project_id, drain))
    version = lead.send(Server.board.card(project_id, number)).version
    if number <= 2 { lead.send(Server.requests.approve(Seen.of(version))) }
    if number == 4 {
      lead.send(Server.requests.decline(Seen.of(version), "Not there, {name}."))
    }

    if number == 5 {
      _ = installer.send(Server.requests.revise(project_id, number, Edit.of(drain, drain)))
    }

    if number == 6 { installer.send(Server.requests.move(Seen.of(version), 1600)) }
  }
}
