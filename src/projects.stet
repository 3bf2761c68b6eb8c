// The workshop's projects.
import calls { Edit }
import server/backend { Staff, Tx, User }
import ../share/trades { Trade }
import ./state { Name, State, Viewer }

// A project, and the part that the caller has in it.
pub data Project { key id: Text, name: Name, is_lead: Bool, trade: Trade? }

fn shown(db: State, viewer: Viewer) -> Project {
  Project {
    id: viewer.project_id,
    name: db.project(viewer).name,
    is_lead: viewer.is_lead,
    trade: viewer.trade,
  }
}

// A project, and how many of its requests are at each stage.
pub data Summary { key id: Text, name: Name, waiting: Int, approved: Int, cut: Int }

export query list(user: User, db: State) -> List<Summary> {
  claim if succeeds {
    every listed in result { db.may_see(listed.id, user.id, user.role) }
  }

  db.viewers(user).map(viewer => summary(db, viewer))
}

pub fn summary(db: State, viewer: Viewer) -> Summary {
  statuses = db.requests_of(viewer).map(((_, request)) => request.status)
  Summary {
    id: viewer.project_id,
    name: db.project(viewer).name,
    waiting: statuses.count(status => status is :waiting),
    approved: statuses.count(status => status is :approved),
    cut: statuses.count(status => status.is_cut()),
  }
}

export query one(user: User, db: State, id: Text) -> Project { shown(db, db.viewer(user, id)) }

export mutation add(_: Staff, edit db: State, edit tx: Tx, name: Name) -> Text {
  id = tx.new_id()
  db.put_project(id, state.Project { name })
  id
}

export mutation rename(
  _: Staff,
  edit db: State,
  edit tx: Tx,
  id: Text,
  change: Edit<Name>,
) -> Name {
  name = change.over(db.project(db.actor(tx, id)).name)
  db.put_project(id, state.Project { name })
  name
}
