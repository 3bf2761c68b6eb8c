// Who may see and do what. State's tables are private, so queries and mutations get their rows from
// these functions.
part of state

// Someone who may see one project. Only this module can make one, and a project's rows can't be
// read without it. `trade` is none for a lead who isn't on the crew.
pub check Viewer {
  pub readonly project_id: Text,
  pub readonly user_id: Text,
  pub readonly is_lead: Bool,
  pub readonly trade: Trade?,
}

pub fn State.viewer(self, user: User, project_id: Str) -> Viewer {
  @admit(user.id, user.role, project_id) else fail calls.not_found(no_such_project)
}

// The same for a mutation. The rules go by its Tx, so this does too.
pub fn State.actor(self, tx: saved_state.Tx, project_id: Str) -> Viewer {
  @admit(tx.user_id, tx.role, project_id) else fail calls.not_found(no_such_project)
}

// A Viewer for each project that this user may see, newest first.
pub fn State.viewers(self, user: User) -> List<Viewer> {
  claim every viewer in result { @may_see(viewer.project_id, user.id, user.role) }

  @projects.all().reversed().keys().filter_map(id => @admit(user.id, user.role, id))
}

// A stranger can't tell from this whether the project exists.
pub const no_such_project = "There's no such project, or you aren't on its crew."

fn State.admit(self, user_id: Str, rank: Int, project_id: Str) -> Viewer? {
  claim if result is some(viewer) {
    viewer.project_id == project_id and viewer.user_id == user_id
  }

  claim (result is not none)
    == (@projects.has(project_id)
      and (rank >= Role.lead.rank() or @crew.has((project_id, user_id))))

  (is_lead, trade) = (roles.is_lead(rank), @crew.get((project_id, user_id)))
  if not @projects.has(project_id) or (trade is none and not is_lead) { return none }
  Viewer { project_id, user_id, is_lead, trade }
}

pub spec fn State.has_project(self, project_id: Str) -> Bool { @projects.has(project_id) }

pub spec fn State.is_on_crew(self, project_id: Str, user_id: Str) -> Bool {
  @projects.has(project_id) and @crew.has((project_id, user_id))
}

// A lead sees every project, and anyone else sees those whose crew they're on.
pub spec fn State.may_see(self, project_id: Str, user_id: Str, rank: Int) -> Bool {
  @has_project(project_id) and (rank >= Role.lead.rank() or @is_on_crew(project_id, user_id))
}

// ## A project's rows

pub fn State.project(self, viewer: Viewer) -> Project {
  @projects.get(viewer.project_id) else fail calls.not_found(no_such_project)
}

// One project's rows of a table, in order. Read lists through this, since isolation.stet proves
// that it doesn't depend on the other rows.
fn rows_in<K: store.SavedKey + Ordered, V: Copy + Owned>(
  table: store.Table<(Text, K), V>,
  project_id: Str,
) -> List<((Text, K), V)> {
  claim every (key, row) in result { key.0 == project_id and identical(table.row(key), some(row)) }
  claim every id: K {
    if table.row((project_id, id)) is some(row) {
      any listed in result { identical(listed, ((Text(project_id), id), row)) }
    }
  }

  claim every i in 1..result.size { result[i - 1].0.1 < result[i].0.1 }

  table.all().under(project_id).to_list()
}

// Each installer's id and trade.
pub fn State.crew_of(self, viewer: Viewer) -> List<(Text, Trade)> {
  claim every (id, trade) in result { @crew.row((viewer.project_id, id)) == trade }

  rows_in(@crew, viewer.project_id).map(((key, trade)) => (key.1, trade))
}

// Each beam's id, and what the lead has said about it.
pub fn State.beam_specs(self, viewer: Viewer) -> List<(Text, BeamSpec)> {
  claim every (id, spec) in result { @beams.row((viewer.project_id, id))?.spec == spec }
  claim every id: Text {
    if @beams.row((viewer.project_id, id)) is not none {
      any listed in result { listed.0 == id }
    }
  }

  rows_in(@beams, viewer.project_id).map(((key, beam)) => (key.1, beam.spec))
}

// The beams with their holes, by assembly and then by name.
pub fn State.beams_of(self, viewer: Viewer) -> List<Beam> {
  claim @are_its_beams(viewer.project_id, result)

  var beams = @unsorted_beams(viewer)
  spec unsorted = beams
  beams.sort_by(
    beam => (text_order.sort_key(beam.spec.assembly), text_order.sort_key(beam.spec.name))
  )
  proof order_is_immaterial(self, viewer.project_id, unsorted, beams)
  beams
}

fn State.unsorted_beams(self, viewer: Viewer) -> List<Beam> {
  claim @are_its_beams(viewer.project_id, result)

  requests = @placed_requests(viewer)
  @beam_specs(viewer).map(((id, spec)) => Beam { id, spec, holes: holes_in(id, spec, requests) })
}

// The requests that hold a place, each with its number and its course.
fn State.placed_requests(self, viewer: Viewer) -> List<(Int, Request, Course)> {
  claim every (number, request, course) in result {
    @saved_request(viewer.project_id, number) is some(saved)
      and identical(saved, request)
      and identical(course, course_of(@beams, viewer.project_id, saved.plan))
  }

  claim every number: Int {
    if @saved_request(viewer.project_id, number) is some(saved) and saved.status.holds_place() {
      any placed in result { placed.0 == number }
    }
  }

  rows_in(@requests, viewer.project_id)
    .filter(((_, request)) => request.status.holds_place())
    .map(((key, request)) => (key.1, request, course_of(@beams, viewer.project_id, request.plan)))
}

fn holes_in(beam_id: Str, beam: BeamSpec, requests: [(Int, Request, Course)]) -> List<Hole> {
  claim every hole in result {
    any (number, request, course) in requests {
      request.has_hole_in(beam_id) and shows(hole, number, request, beam, course)
    }
  }

  claim every (number, request, course) in requests {
    if request.has_hole_in(beam_id) {
      any hole in result { shows(hole, number, request, beam, course) }
    }
  }

  var holes = List<Hole>()
  for (number, request, course) in requests {
    if not request.has_hole_in(beam_id) { continue }
    holes.push(Hole {
      number,
      trade: request.trade,
      bore: beam.hole_for(request.plan.hole) else panic("a hole that holds a place is in its beam"),
      depth: course.depth_in(beam),
      stage: match request.status {
        :approved => :approved
        :unsettled => :unsettled
        else => :cut
      },
    })
  }

  holes
}

pub fn State.beam(self, viewer: Viewer, id: Str) -> Beam {
  @beams_of(viewer).first_where(beam => beam.id == id)
    else fail calls.not_found("That beam has been removed.")
}

// Each request and its number, oldest first.
pub fn State.requests_of(self, viewer: Viewer) -> List<(Int, Request)> {
  claim @are_its_requests(viewer.project_id, result)

  rows_in(@requests, viewer.project_id).map(((key, request)) => (key.1, request))
}

pub fn State.request(self, viewer: Viewer, number: Int) -> Request {
  @requests.get((viewer.project_id, number)) else fail calls.not_found("There's no such request.")
}

// No request is ever removed, so a number isn't used twice.
pub fn State.next_number(self, viewer: Viewer) -> Int {
  @requests.count_under(viewer.project_id) + 1
}

pub spec fn State.unused_number(self, project_id: Str) -> Int {
  @requests.count_in(:under(project_id)) + 1
}

pub fn State.would_pass(self, viewer: Viewer, number: Int, plan: Plan) -> Bool {
  claim result == @would_pass_as(viewer.project_id, number, plan)

  can_fall(@beams, viewer.project_id, plan) and @has_room(viewer.project_id, number, plan)
}

pub fn State.would_have_room(self, viewer: Viewer, number: Int, plan: Plan) -> Bool {
  claim result == @has_room_as(viewer.project_id, number, plan)

  @has_room(viewer.project_id, number, plan)
}

// Whether the beam, which has just been saved, suits the holes that hold a place in it.
pub fn State.suits(self, viewer: Viewer, beam_id: Str, beam: BeamSpec) -> Bool {
  @suits_its_holes(viewer.project_id, beam_id, beam)
}

// The first request whose holes have to stay where they are, and that an edit of this beam has
// moved.
pub fn State.moved_since(self, before: State, viewer: Viewer, beam_id: Str) -> Int? {
  before.first_moved(@beams, viewer.project_id, beam_id)
}

// A beam's name is fixed while a hole holds a place in it, apart from how it's typed.
pub fn State.may_be_named(self, viewer: Viewer, beam_id: Str, name: Str) -> Bool {
  saved = @beams.get((viewer.project_id, beam_id)) else return true
  beam_names.key(name) == beam_names.key(saved.spec.name)
    or not @has_holes_in(viewer.project_id, beam_id)
}

pub fn State.is_requested(self, viewer: Viewer, beam_id: Str) -> Bool {
  @is_named(viewer.project_id, beam_id)
}

// ## Who may take each step

pub fn Viewer.own_trade(self) -> Trade {
  @trade else fail calls.forbidden("Only the project's crew can ask for holes.")
}

const not_a_lead = "Only the workshop lead can do that."

pub fn Viewer.check_is_lead(self) {
  if not @is_lead { fail calls.forbidden(not_a_lead) }
}

fn Viewer.refusal(self, request: Request, step: Step) -> Text? {
  if step is :approve | :decline | :take_back | :mark_cut | :mark_not_drilled {
    return if @is_lead { none } else { not_a_lead }
  }

  if request.author_id != @user_id { return "Only whoever sent a request can do that." }

  // A lead still sees a project after leaving its crew.
  if @trade is none { "Only the project's crew can do that." } else { none }
}

pub fn Viewer.may_take(self, request: Request, step: Step) -> Bool {
  @refusal(request, step) is none and request.status.after(step) is not none
}

// Returns the request as it is after this step, or fails with the reason that it can't be taken.
pub fn Viewer.take_step(
  self,
  take request: Request,
  step: Step,
  now: Moment,
  note: Str = "",
) -> Request {
  claim succeeds == @may_take(old request, step)

  if @refusal(request, step) is some(reason) { fail calls.forbidden(reason) }

  request.status = request.status.after(step) else fail calls.invalid(
    "That can't be done to a request that's {request.status.label.lower_ascii()}."
  )
  request.history.push(Event { step, user_id: @user_id, at: now, note })
  request
}
