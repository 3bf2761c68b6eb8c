// The people and the project that most scenes start from.
import server/scenarios { TestClient }
import ./account { signed_in }
import ./crew
import ./people { invited }
import ./projects

// Paul is a plumber and Elke is an electrician. `id` is their project's.
pub data Workshop { id: Text, lead: TestClient, paul: TestClient, elke: TestClient, paul_id: Text }

pub fn open_workshop() -> Workshop {
  (lead, (paul, paul_id), (elke, elke_id)) = (signed_in("lead"), invited("paul"), invited("elke"))
  id = lead.send(Server.projects.add("Barn"))
  lead.send(Server.crew.add(id, paul_id, :plumbing))
  lead.send(Server.crew.add(id, elke_id, :electrical))
  Workshop { id, lead, paul, elke, paul_id }
}
