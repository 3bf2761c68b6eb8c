// What the server saves. The tables are private to this module, whose other parts say who may read
// them and what every change has to obey.
//
// Where the rules and the routes ask the same question, it has one name. The rules call a private
// function with a project's id, and the routes call a method with a Viewer.
part access
part beam_edits
part beam_rules
part clearance
part holes
part isolation
part offers
part people_rules
part placement
part rows
part rules
part soundness
part step_rules

import calls
import extra/text_order
import server/backend { User }
import server/members
import server/saved_state { Tx }
import server/store
import ../share/depths { Course }
import ../share/fit
import ../share/lifecycle { Plan, Status, Step }
import ../share/suggest { Offer }
import ../share/timber { Beam, BeamSpec, Hole, Millimeters, Opening }
import ../share/trades { Trade }
import ./beam_names
import ./roles
import ./roles { Role }

// A form shows the message that follows each `where`.
pub type Name = Text
  where not it.is_blank() and it.char_count() <= 100, "Enter a name of up to 100 characters."

// One building's timber frame.
pub data Project { name: Name }

// A beam's holes aren't saved with it. They're found from the requests, so the two can't disagree.
pub data SavedBeam { spec: BeamSpec }

// One status covers all of a request's beams, so it can't be approved or cut in only some of them.
pub data Request {
  author_id: Text,
  trade: Trade,
  plan: Plan,
  status: Status,
  history: List<Event>,
  // How often its plan has changed. The history can't tell that from being sent again as it was.
  changes: Int = 0,
}

pub data Event { step: Step, user_id: Text, at: Moment, note: Text = "" }

pub fn Request.set_plan(edit self, take plan: Plan) {
  if plan != @plan { @changes += 1 }
  @plan = plan
}

fn Request.has_hole_in(self, beam_id: Str) -> Bool {
  @status.holds_place() and @plan.beam_ids.has(beam_id)
}

pub type Names = store.Table<Text, Name>
type Beams = store.Table<(Text, Text), SavedBeam>
type Requests = store.Table<(Text, Int), Request>

pub type State {
  // By user id. These are shown to others, in place of email addresses.
  pub names: store.Table<Text, Name> = store.Table(),
  projects: store.Table<Text, Project> = store.Table(),
  crew: store.Table<(Text, Text), Trade> = store.Table(),  // by project and user
  beams: Beams = store.Table(),                            // by project and id
  requests: Requests = store.Table(),                      // by project and number
}

pub State is store.Tables

pub const database = saved_state.Database<State>.new()

// Users sign in with an email address that they've shown is theirs. Their session is in a cookie.
pub const store_options: saved_state.Options = saved_state.Options {
  members: members.Options {
    token_transport: :cookie,
    names: :confirmed_emails,
    top_role: Role.lead.rank(),  // This lets a lead who leaves be removed by another.
  },
}

// ## Changing rows

pub fn State.put_project(edit self, id: Str, take project: Project) { @projects.put(id, project) }

pub fn State.put_on_crew(edit self, viewer: Viewer, person_id: Str, trade: Trade) {
  @crew.put((viewer.project_id, person_id), trade)
}

pub fn State.take_off_crew(edit self, viewer: Viewer, person_id: Str) {
  @crew.remove((viewer.project_id, person_id))
}

pub fn State.take_off_every_crew(edit self, person_id: Str) {
  for project_id in @projects.all().keys() { @crew.remove((project_id, person_id)) }
}

pub fn State.add_beam(edit self, viewer: Viewer, id: Str, take beam: BeamSpec) {
  if @is_requested(viewer, id) { panic("no request can name a new beam") }
  @beams.insert((viewer.project_id, id), SavedBeam { spec: beam })
}

pub fn State.put_beam(edit self, viewer: Viewer, id: Str, take beam: BeamSpec) {
  @beams.put((viewer.project_id, id), SavedBeam { spec: beam })
}

pub fn State.remove_beam(edit self, viewer: Viewer, id: Str) {
  @beams.remove((viewer.project_id, id))
}

pub fn State.add_request(edit self, viewer: Viewer, number: Int, take request: Request) {
  @requests.insert((viewer.project_id, number), request)
}

pub fn State.put_request(edit self, viewer: Viewer, number: Int, take request: Request) {
  @requests.put((viewer.project_id, number), request)
}
