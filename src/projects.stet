// The workshop's projects.
import server/backend { Staff, Tx, User }
import ./state { Name, State }

pub data Project { key id: Text, name: Name }

export query list(user: User, db: State) -> List<Project> {
  db.projects_for(user).map(((id, project)) => Project { id, name: project.name })
}

export mutation add(_: Staff, edit db: State, edit tx: Tx, name: Name) -> Text {
  id = tx.new_id()
  db.put_project(id, state.Project { name })
  id
}
