// Which installers work on a project, and in which trade.
import calls
import server/backend { Staff, Tx, User }
import ../share/trades { Trade }
import ./account
import ./state { State }

pub data Installer { key id: Text, name: Text, trade: Trade }

export query list(user: User, db: State, project_id: Text) -> List<Installer> {
  db.crew_of(db.viewer(user, project_id))
    .map(((id, trade)) => Installer { id, name: account.name_of(db, id), trade })
    .sorted_by(installer => installer.name[..])
}

// Someone who is already on the crew gets the new trade.
export mutation add(
  _: Staff,
  edit db: State,
  edit tx: Tx,
  project_id: Text,
  person_id: Text,
  trade: Trade,
) {
  lead = db.actor(tx, project_id)
  if not db.names.has(person_id) {
    fail calls.not_found("That person no longer has an account.")
  }

  db.put_on_crew(lead, person_id, trade)
}

export mutation remove(_: Staff, edit db: State, edit tx: Tx, project_id: Text, person_id: Text) {
  db.take_off_crew(db.actor(tx, project_id), person_id)
}
