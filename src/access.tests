import server/access_test { Customer }
import server/scenarios { anonymous }
import server/two_worlds
import ../share/fit { joist, opening }
import ../share/timber { BeamSpec, Joint }
import ./account { joined, signed_in }
import ./beams
import ./main { play }
import ./people { invited }
import ./projects
import ./crew

// This finds each export by itself, and fails if one lets an installer see or change what isn't
// theirs, or use what's only for a lead.
test "each route keeps users apart" with scenarios {
  set_time_limit(5m)
  access_test.run(play, set_up_users, [:shared("/_calls/account/join"), :shared("/_calls/reset/*")])
}

// This plays a scene twice, changing only a secret, and fails if any route then sends an outsider
// something different.
test "only a lead can tell what someone's email address is" with scenarios {
  set_time_limit(5m)
  two_worlds.run(play, worlds => {
    (lead, (bo, _)) = (signed_in("lead"), invited("bo"))
    _ = worlds.secretly_either(
      owner: lead,
      outsiders: [bo, anonymous()],
      () => lead.post_call(Server.people.invite("Ann", "ann@example.com", :installer)),
      () => lead.post_call(Server.people.invite("Ann", "amy@example.com", :installer)),
    )
  })
}

const only_for_leads: List<Text> = [
  "/_calls/people/*", "/_calls/projects/add", "/_calls/projects/rename", "/_calls/crew/add",
  "/_calls/crew/remove", "/_calls/beams/add", "/_calls/beams/update", "/_calls/beams/remove",
]

// This is called for each of two users, on one server.
fn set_up_users(name: Str) -> Customer {
  ((user, user_id), signed_out, lead) = (invited(name), joined("old-{name}"), signed_in("lead"))
  expect signed_out.post("/_calls/sign_out", "").status() == 204
  (leaver, leaver_id) = invited("left-{name}", :lead)
  project_id = lead.send(Server.projects.add("{name}'s barn"))
  lead.send(Server.crew.add(project_id, user_id, :plumbing))
  lead.send(Server.crew.add(project_id, leaver_id, :electrical))
  joints = List.filled_by(2, id => Joint { id, name: "{name}'s bolt", opening: opening(100, 18) })
  lead.send(Server.beams.add(project_id, BeamSpec { ..joist("{name} 1"), joints }, 2))
  Customer {
    people: [user],
    staff: [copy lead],
    staff_only: only_for_leads,
    refused: [(signed_out, "/_calls/account/me")],
    leavers: [(leaver, lead.new_call(Server.people.set_disabled(leaver_id, true)))],
  }
}
