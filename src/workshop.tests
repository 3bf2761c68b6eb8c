// The people and the project that most scenes start from.
import server/scenarios { TestClient }
import ../share/fit { joist }
import ../share/timber { Beam }
import ./account { signed_in }
import ./beams
import ./crew
import ./people { invited }
import ./projects

// Paul is a plumber and Elke is an electrician. `id` is their project's.
pub data Workshop { id: Text, lead: TestClient, paul: TestClient, elke: TestClient, paul_id: Text }

// The project has the joists B1, B2 and B3.
pub fn open_workshop() -> Workshop {
  (lead, (paul, paul_id), (elke, elke_id)) = (signed_in("lead"), invited("paul"), invited("elke"))
  id = lead.send(Server.projects.add("Barn"))
  lead.send(Server.crew.add(id, paul_id, :plumbing))
  lead.send(Server.crew.add(id, elke_id, :electrical))
  lead.send(Server.beams.add(id, joist("B1"), 3))
  Workshop { id, lead, paul, elke, paul_id }
}

pub fn beam_named(shop: Workshop, name: Str) -> Beam {
  shop.lead.send(Server.beams.list(shop.id)).first_where(beam => beam.spec.name == name)
    else panic("no such beam")
}
