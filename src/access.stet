// Who may see a project, and who may take each step in it. State's tables are private, and every
// function that reads a project's rows for a route takes the Viewer that's made here.
part of state

// Someone who may see one project. Only this module can make one, and a project's rows can't be
// read without it. `trade` is none for a lead who isn't on the crew.
pub check Viewer {
  pub readonly project_id: Text,
  pub readonly user_id: Text,
  pub readonly is_lead: Bool,
  pub readonly trade: Trade?,
}

pub fn State.viewer(self, user: User, project_id: Str) -> Viewer {
  @admit(user.id, user.role, project_id) else fail calls.not_found(no_such_project)
}

// The same for a mutation. The rules go by its Tx, so this does too.
pub fn State.actor(self, tx: Tx, project_id: Str) -> Viewer {
  @admit(tx.user_id, tx.role, project_id) else fail calls.not_found(no_such_project)
}

// A Viewer for each project that this user may see, newest first.
pub fn State.viewers(self, user: User) -> List<Viewer> {
  claim every viewer in result { @may_see(viewer.project_id, user.id, user.role) }

  @projects.all().reversed().keys().filter_map(id => @admit(user.id, user.role, id))
}

// A stranger can't tell from this whether the project exists.
pub const no_such_project = "There's no such project, or you aren't on its crew."

fn State.admit(self, user_id: Str, rank: Int, project_id: Str) -> Viewer? {
  claim if result is some(viewer) {
    viewer.project_id == project_id and viewer.user_id == user_id
  }

  claim (result is not none)
    == (@projects.has(project_id)
      and (rank >= Role.lead.rank() or @crew.has((project_id, user_id))))

  (is_lead, trade) = (roles.is_lead(rank), @crew.get((project_id, user_id)))
  if not @projects.has(project_id) or (trade is none and not is_lead) { return none }
  Viewer { project_id, user_id, is_lead, trade }
}

pub spec fn State.has_project(self, project_id: Str) -> Bool { @projects.has(project_id) }

pub spec fn State.is_on_crew(self, project_id: Str, user_id: Str) -> Bool {
  @projects.has(project_id) and @crew.has((project_id, user_id))
}

// A lead sees every project, and anyone else sees those whose crew they're on.
pub spec fn State.may_see(self, project_id: Str, user_id: Str, rank: Int) -> Bool {
  @has_project(project_id) and (rank >= Role.lead.rank() or @is_on_crew(project_id, user_id))
}

// ## Who may take each step

pub fn Viewer.own_trade(self) -> Trade {
  @trade else fail calls.forbidden("Only the project's crew can ask for holes.")
}

const not_a_lead = "Only the workshop lead can do that."

pub fn Viewer.check_is_lead(self) {
  if not @is_lead { fail calls.forbidden(not_a_lead) }
}

fn Viewer.refusal(self, request: Request, step: Step) -> Text? {
  if step is :approve | :decline | :take_back | :mark_cut | :mark_not_drilled {
    return if @is_lead { none } else { not_a_lead }
  }

  if request.author_id != @user_id { return "Only whoever sent a request can do that." }

  // A lead still sees a project after leaving its crew.
  if @trade is none { "Only the project's crew can do that." } else { none }
}

pub fn Viewer.may_take(self, request: Request, step: Step) -> Bool {
  @refusal(request, step) is none and request.status.after(step) is not none
}

// Returns the request as it is after this step, or fails with the reason that it can't be taken.
pub fn Viewer.take_step(
  self,
  take request: Request,
  step: Step,
  now: Moment,
  note: Str = "",
) -> Request {
  claim succeeds == @may_take(old request, step)

  if @refusal(request, step) is some(reason) { fail calls.forbidden(reason) }

  request.status = request.status.after(step) else fail calls.invalid(
    "That can't be done to a request that's {request.status.label.lower_ascii()}."
  )
  request.history.push(Event { step, user_id: @user_id, at: now, note })
  request
}
