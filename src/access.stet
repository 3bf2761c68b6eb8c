// Who may see and do what. State's tables are private, so queries and mutations get their rows from
// these functions.
part of state

// Someone who may see one project. Only this module can make one, and a project's rows can't be
// read without it. `trade` is none for a lead who isn't on the crew.
pub check Viewer {
  pub readonly project_id: Text,
  pub readonly user_id: Text,
  pub readonly is_lead: Bool,
  pub readonly trade: Trade?,
}

pub fn State.viewer(self, user: User, project_id: Str) -> Viewer {
  @admit(user.id, user.role, project_id) else fail calls.not_found(no_such_project)
}

// The same for a mutation. The rules go by its Tx, so this does too.
pub fn State.actor(self, tx: saved_state.Tx, project_id: Str) -> Viewer {
  @admit(tx.user_id, tx.role, project_id) else fail calls.not_found(no_such_project)
}

// A Viewer for each project that this user may see, newest first.
pub fn State.viewers(self, user: User) -> List<Viewer> {
  @projects.all().reversed().keys().filter_map(id => @admit(user.id, user.role, id))
}

// A stranger can't tell from this whether the project exists.
const no_such_project = "There's no such project, or you aren't on its crew."

fn State.admit(self, user_id: Str, rank: Int, project_id: Str) -> Viewer? {
  claim (result is not none)
    == (@projects.has(project_id)
      and (rank >= Role.lead.rank() or @crew.has((project_id, user_id))))

  (is_lead, trade) = (roles.is_lead(rank), @crew.get((project_id, user_id)))
  if not @projects.has(project_id) or (trade is none and not is_lead) { return none }
  Viewer { project_id, user_id, is_lead, trade }
}

// ## A project's rows

pub fn State.project(self, viewer: Viewer) -> Project {
  @projects.get(viewer.project_id) else fail calls.not_found(no_such_project)
}

// Each installer's id and trade.
pub fn State.crew_of(self, viewer: Viewer) -> List<(Text, Trade)> {
  @crew.all().under(viewer.project_id).map(row => (row.key().1, row.value()))
}

// Each beam's id, and what the lead has said about it.
pub fn State.beam_specs(self, viewer: Viewer) -> List<(Text, BeamSpec)> {
  @beams.all().under(viewer.project_id).map(row => (row.key().1, row.value().spec))
}

// The beams, by assembly and then by name.
pub fn State.beams_of(self, viewer: Viewer) -> List<Beam> {
  var beams = @beam_specs(viewer).map(((id, spec)) => Beam { id, spec })
  text_order.sort_by(edit beams, beam => beam.spec.name)
  text_order.sort_by(edit beams, beam => beam.spec.assembly)
  beams
}

pub fn State.beam(self, viewer: Viewer, id: Str) -> Beam {
  @beams_of(viewer).first_where(beam => beam.id == id)
    else fail calls.not_found("That beam has been removed.")
}
