// What a beam's requests and holes allow the lead to do to it. placement.stet has the other half,
// which is that no edit moves a hole.
part of state

// ## Removing it

// Whether any request names this beam, whatever has become of the request.
fn is_requested(db: State, project_id: Str, beam_id: Str) -> Bool {
  claim result == any number: Int {
    db.requests.row((project_id, number)) is some(request) and request.plan.beam_ids.has(beam_id)
  }

  for row in db.requests.all().under(project_id) {
    if row.value().plan.beam_ids.has(beam_id) { return true }
  }

  false
}

pub fn State.is_requested(self, viewer: Viewer, beam_id: Str) -> Bool {
  is_requested(self, viewer.project_id, beam_id)
}

// ## Renaming it

// Whether any hole holds a place in this beam.
fn State.has_holes_in(self, project_id: Str, beam_id: Str) -> Bool {
  claim result == any number: Int {
    @requests.row((project_id, number)) is some(request) and request.has_hole_in(beam_id)
  }

  for row in @requests.all().under(project_id) {
    request = row.value()
    prove @requests.row((project_id, row.key().1)) is some(saved) and identical(saved, request)
    if request.has_hole_in(beam_id) { return true }
  }

  false
}

// A beam's name is fixed while a hole holds a place in it, apart from how it's typed.
pub fn State.may_be_named(self, viewer: Viewer, beam_id: Str, name: Str) -> Bool {
  saved = @beams.get((viewer.project_id, beam_id)) else return true
  beam_names.key(name) == beam_names.key(saved.spec.name)
    or not @has_holes_in(viewer.project_id, beam_id)
}

// ## Changing its measures

// Whether all of a beam's holes have room, once it's been saved with these measures. Its across
// bears on the depths in the rest of each run, so those are checked too.
fn suits_its_holes(db: State, project_id: Str, beam_id: Str, beam: BeamSpec) -> Bool {
  claim result == every number: Int {
    if db.requests.row((project_id, number)) is some(request) and request.has_hole_in(beam_id) {
      fits(db.requests, project_id, number, request.plan.hole, beam_id, beam)
        and keeps_all_edges(db.beams, project_id, request.plan)
    }
  }

  only_it = [(Text(beam_id), copy beam)]
  for row in db.requests.all().under(project_id) {
    request = row.value()
    prove db.requests.row((project_id, row.key().1)) is some(saved) and identical(saved, request)
    if not request.has_hole_in(beam_id) { continue }
    if not fits_all(db.requests, project_id, row.key().1, request.plan.hole, only_it) {
      return false
    }

    if not keeps_all_edges(db.beams, project_id, request.plan) { return false }
  }

  true
}

pub fn State.suits_its_holes(self, viewer: Viewer, beam_id: Str, beam: BeamSpec) -> Bool {
  suits_its_holes(self, viewer.project_id, beam_id, beam)
}
