import calls { Edit, Seen }
import server/access_test { Customer }
import server/scenarios { Reply, TestClient, anonymous }
import server/two_worlds
import ../share/depths { falling, joist_across }
import ../share/fit { joist, opening }
import ../share/timber { BeamSpec, Joint }
import ./account { joined, signed_in }
import ./beams
import ./board
import ./main { play }
import ./people { id_of, invited }
import ./projects
import ./requests { Version }
import ./crew
import ./workshop {
  Workshop, another_project, approve, ask, beam_named, card, change_beam, decline, mark_cut,
  mark_not_drilled, move, open_workshop, plan, seen, take_back, withdraw,
}

// This finds each export by itself, and fails if one lets an installer see or change what isn't
// theirs, or use what's only for a lead.
test "each route keeps users apart" with scenarios {
  set_time_limit(5m)
  access_test.run(play, set_up_users, [:shared("/_calls/account/join"), :shared("/_calls/reset/*")])
}

// This plays a scene twice, changing only a secret, and fails if any route then sends an outsider
// something different.
test "only a lead can tell what someone's email address is" with scenarios {
  set_time_limit(5m)
  two_worlds.run(play, worlds => {
    (lead, (bo, _)) = (signed_in("lead"), invited("bo"))
    _ = worlds.secretly_either(
      owner: lead,
      outsiders: [bo, anonymous()],
      () => lead.post_call(Server.people.invite("Ann", "ann@example.com", :installer)),
      () => lead.post_call(Server.people.invite("Ann", "amy@example.com", :installer)),
    )
  })
}

test "nobody outside a project can tell what's been asked for in it" with scenarios {
  set_time_limit(5m)
  two_worlds.run(play, worlds => {
    (shop, (nora, nora_id)) = (open_workshop(), invited("nora"))
    shop.lead.send(
      Server.crew.add(shop.lead.send(Server.projects.add("School")), nora_id, :plumbing)
    )
    asking = Server.requests.send(shop.id, plan(shop, opening(1000, 60), ["B1"]))
    _ = worlds.secretly(
      owner: shop.paul,
      outsiders: [nora, anonymous()],
      () => shop.paul.post_call(asking),
    )
  })
}

// The steps of `use_every_route` happen in one world only, in a project that both worlds have.
test "nobody outside a project can tell what's been done in it" with scenarios {
  set_time_limit(5m)
  two_worlds.run(play, worlds => {
    shop = open_workshop()
    (school, (nora, nora_id)) = (another_project(shop, 3), invited("nora"))
    shop.lead.send(Server.crew.add(school.id, nora_id, :plumbing))

    // Elke has asked for a hole in the barn, and has since left it for the school.
    _ = ask(shop, shop.elke, opening(3500, 20), ["B1"])
    elke_id = id_of(shop.lead, "elke")
    shop.lead.send(Server.crew.remove(shop.id, elke_id))
    shop.lead.send(Server.crew.add(school.id, elke_id, :electrical))
    (version, beam_ids) = (seen(shop, 1), ["B2", "B3"].map(name => beam_named(shop, name).id))

    _ = worlds.secretly(
      owner: shop.lead,
      outsiders: [copy nora, copy shop.elke],
      () => use_every_route(shop),
    )

    for id in beam_ids {
      _ = shop.elke.post_call(Server.beams.one(shop.id, id))
      _ = shop.elke.post_call(Server.beams.one(school.id, id))
    }

    // Only one world has this version of the request, and only the other has a hole at 1000 mm.
    _ = shop.elke.post_call(Server.requests.withdraw(version))
    _ = nora.post_call(Server.requests.approve(version))
    _ = nora.post_call(Server.requests.approve_all(shop.id, [version.value]))
    _ = nora.post_call(Server.requests.approve_all(school.id, [version.value]))
    _ = nora.post_call(Server.requests.send(school.id, plan(school, opening(1000, 60), ["B1"])))
    _ = nora.post_call(Server.requests.send(school.id, plan(school, opening(100, 60), ["B1"])))
  })
}

test "nobody outside a project can tell that it exists" with scenarios {
  set_time_limit(5m)
  two_worlds.run(play, worlds => {
    shop = open_workshop()
    _ = worlds.secretly(
      owner: shop.lead,
      outsiders: [copy shop.elke, joined("newcomer"), anonymous()],
      () => shop.lead.post_call(Server.projects.add("School")),
    )

    // Ids that are made afterward mustn't count it either.
    shop.lead.send(Server.beams.add(shop.id, joist("C1"), 1))
  })
}

// Makes each kind of change that there is to a project, and returns the last one's reply.
fn use_every_route(shop: Workshop) -> Reply {
  (lead, paul) = (shop.lead, shop.paul)
  _ = lead.send(Server.projects.rename(shop.id, Edit.of("Barn", "Stable")))
  lead.send(Server.crew.add(shop.id, id_of(lead, "lead"), :electrical))
  lead.send(Server.beams.add(shop.id, joist("C1"), 2))
  lead.send(Server.beams.remove(shop.id, Seen.of(beam_named(shop, "B3"))))
  change_beam(shop, "B2", beam => { beam.length = 5000 })
  decline(shop, 1, "There's a knot.")

  for position in [1000, 1500, 2000, 2500] { _ = ask(shop, paul, opening(position, 60), ["B1"]) }
  for number in 2..=4 { approve(shop, number) }
  mark_cut(shop, 2)
  take_back(shop, 4)
  move(shop, paul, 4, 2100)
  change = Edit.of(card(shop, 4).plan, plan(shop, opening(900, 40), ["B2"]))
  _ = paul.send(Server.requests.revise(seen(shop, 4), change))
  withdraw(shop, paul, 5)
  withdraw(shop, paul, 3)
  mark_not_drilled(shop, 3)
  _ = lead.send(Server.requests.approve_all(shop.id, [card(shop, 4).version]))
  lead.post_call(Server.crew.remove(shop.id, shop.paul_id))
}

const only_for_leads: List<Text> = [
  "/_calls/people/*", "/_calls/projects/add", "/_calls/projects/rename", "/_calls/crew/add",
  "/_calls/crew/remove", "/_calls/beams/add", "/_calls/beams/update", "/_calls/beams/remove",
  "/_calls/requests/approve", "/_calls/requests/decline", "/_calls/requests/take_back",
  "/_calls/requests/mark_cut", "/_calls/requests/mark_not_drilled", "/_calls/requests/approve_all",
]

// This is called for each of two users, on one server.
fn set_up_users(name: Str) -> Customer {
  ((user, user_id), signed_out, lead) = (invited(name), joined("old-{name}"), signed_in("lead"))
  expect signed_out.post("/_calls/sign_out", "").status() == 204
  (leaver, leaver_id) = invited("left-{name}", :lead)
  project_id = lead.send(Server.projects.add("{name}'s barn"))
  lead.send(Server.crew.add(project_id, user_id, :plumbing))
  lead.send(Server.crew.add(project_id, leaver_id, :electrical))
  joints = List.filled_by(2, id => Joint { id, name: "{name}'s bolt", opening: opening(100, 18) })
  lead.send(
    Server.beams.add(
      project_id,
      BeamSpec { ..joist_across("{name} 1", 0).spec, joints },
      2,
      step: 625,
    )
  )
  add_requests(lead, user, project_id, name)
  Customer {
    people: [user],
    staff: [copy lead],
    staff_only: only_for_leads,
    refused: [(signed_out, "/_calls/account/me")],
    leavers: [(leaver, lead.new_call(Server.people.set_disabled(leaver_id, true)))],
  }
}

// Leaves some requests waiting, some approved and one unsettled, so that each step has one to work
// on.
fn add_requests(lead: TestClient, installer: TestClient, project_id: Str, name: Str) {
  beam_ids = lead.send(Server.beams.list(project_id)).map(beam => beam.id)
  for number in 1..=8 {
    drain = Plan {
      purpose: "{name}'s drain",
      hole: opening(450 * number, 40),
      beam_ids: copy beam_ids,
      depth: falling(100, 10),
    }

    _ = installer.send(Server.requests.send(project_id, drain))
    version = lead.send(Server.board.card(project_id, number)).version
    if number is 1 | 2 | 7 | 8 { lead.send(Server.requests.approve(Seen.of(version))) }
    if number == 4 {
      lead.send(Server.requests.decline(Seen.of(version), "Not there, {name}."))
    }

    if number == 5 {
      _ = installer.send(Server.requests.revise(Seen.of(version), Edit.of(drain, drain)))
    }

    if number == 6 {
      installer.send(Server.requests.move(Seen.of(version), 1500, depth: 110))
    }

    if number >= 7 {
      installer.send(Server.requests.withdraw(Seen.of(Version { ..version, revision: 2 })))
    }

    if number == 8 {
      lead.send(Server.requests.mark_not_drilled(Seen.of(Version { ..version, revision: 3 })))
    }
  }
}
