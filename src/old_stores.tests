// Starts a scene on one of the stores in test/old_stores, each of which an earlier release saved.
import server/scenarios { TestClient, anonymous, checkpoint }
import ./account { mailed_code, signed_in }
import ./main { play_with_files }
import ./people { id_of }
import ./projects
import ./reset
import ./workshop { Workshop }

// The tests that begin from each store say what's in it.
pub type OldStore =
  | lost_places     // lost_places.tests
  | without_starts  // older_beams.tests
  | level_drain     // level_drains.tests

const saved_files: [(Str, [u8])] = embed "../test/old_stores/"

pub fn play_on(store: OldStore, scene: fn()) {
  own = saved_files.filter(((path, _)) => path.starts_with("{store.name}/"))
  paths = own.map(((path, _)) => path.replace(store.name, "data"))
  play_with_files(List.filled_by(own.size, index => (paths[index][..], own[index].1)), scene)
}

// Scenes use fast password hashes, so no password matches one that the built server saved.
pub fn with_new_password(name: Str) -> TestClient {
  since = checkpoint()
  anonymous().send(Server.reset.send_link("{name}@example.com"))
  anonymous().send(Server.reset.set_password(mailed_code(name, since), "a-password"))
  signed_in(name)
}

// The project with this name, in a store where Paul and Elke have accounts.
pub fn old_workshop(name: Str) -> Workshop {
  (lead, paul, elke) =
    (with_new_password("lead"), with_new_password("paul"), with_new_password("elke"))
  listed = lead.send(Server.projects.list())
  id = listed.first_where(project => project.name == name)?.id else panic("no such project")
  Workshop { id, paul_id: id_of(lead, "paul"), lead, paul, elke }
}
