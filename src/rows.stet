// Reads a project's rows as they're saved, for someone who may see it.
part of state

pub fn State.project(self, viewer: Viewer) -> Project {
  @projects.get(viewer.project_id) else fail calls.not_found(no_such_project)
}

// One project's rows of a table, in order. Read lists through this, since isolation.stet proves
// that it doesn't depend on the other rows.
fn rows_in<K: store.SavedKey + Ordered, V: Copy + Owned>(
  table: store.Table<(Text, K), V>,
  project_id: Str,
) -> List<((Text, K), V)> {
  claim every (key, row) in result { key.0 == project_id and identical(table.row(key), some(row)) }
  claim every id: K {
    if table.row((project_id, id)) is some(row) {
      any listed in result { identical(listed, ((Text(project_id), id), row)) }
    }
  }

  claim every i in 1..result.size { result[i - 1].0.1 < result[i].0.1 }

  table.all().under(project_id).to_list()
}

// Each installer's id and trade.
pub fn State.crew_of(self, viewer: Viewer) -> List<(Text, Trade)> {
  claim every (id, trade) in result { @crew.row((viewer.project_id, id)) == trade }

  rows_in(@crew, viewer.project_id).map(((key, trade)) => (key.1, trade))
}

// Each beam's id, and what the lead has said about it.
pub fn State.beam_specs(self, viewer: Viewer) -> List<(Text, BeamSpec)> {
  claim every (id, spec) in result { @beams.row((viewer.project_id, id))?.spec == spec }
  claim every id: Text {
    if @beams.row((viewer.project_id, id)) is not none {
      any listed in result { listed.0 == id }
    }
  }

  rows_in(@beams, viewer.project_id).map(((key, beam)) => (key.1, beam.spec))
}

// Each request and its number, oldest first.
pub fn State.requests_of(self, viewer: Viewer) -> List<(Int, Request)> {
  claim @are_its_requests(viewer.project_id, result)

  rows_in(@requests, viewer.project_id).map(((key, request)) => (key.1, request))
}

pub fn State.request(self, viewer: Viewer, number: Int) -> Request {
  @requests.get((viewer.project_id, number)) else fail calls.not_found("There's no such request.")
}

// No request is ever removed, so a number isn't used twice.
pub fn State.next_number(self, viewer: Viewer) -> Int {
  @requests.count_under(viewer.project_id) + 1
}

pub spec fn State.unused_number(self, project_id: Str) -> Int {
  @requests.count_in(:under(project_id)) + 1
}

// ## What claims say of the rows

// These are all of a project's requests, each with its number.
pub spec fn State.are_its_requests(self, project_id: Str, requests: [(Int, Request)]) -> Bool {
  (every (number, request) in requests { @saved_request(project_id, number) == request })
    and every number: Int {
      if @saved_request(project_id, number) is some(request) {
        any listed in requests { listed.0 == number and listed.1 == request }
      }
    }
}

pub spec fn State.saved_request(self, project_id: Str, number: Int) -> Request? {
  @requests.row((project_id, number))
}

// No project, crew or beam has changed.
pub spec fn State.has_same_setup(self, before: State) -> Bool {
  identical(@projects, before.projects)
    and identical(@crew, before.crew)
    and identical(@beams, before.beams)
}

// Nor has any other request.
pub spec fn State.differs_only_at(self, before: State, project_id: Str, number: Int) -> Bool {
  @has_same_setup(before) and @requests.differs_only_at(before.requests, (project_id, number))
}
