// The test that every hole that holds a place has to pass, against the saved rows. Each `hole` here
// is a plan's, so its position is from the reference line.
part of state

pub fn State.would_pass(self, viewer: Viewer, number: Int, plan: Plan) -> Bool {
  claim result == @would_pass_as(viewer.project_id, number, plan)

  can_fall(@beams, viewer.project_id, plan) and @has_room(viewer.project_id, number, plan)
}

pub fn State.would_have_room(self, viewer: Viewer, number: Int, plan: Plan) -> Bool {
  claim result == @has_room_as(viewer.project_id, number, plan)

  @has_room(viewer.project_id, number, plan)
}

// Whether a request's hole passes in all of its beams, beside every other request's.
fn State.has_room(self, project_id: Str, number: Int, plan: Plan) -> Bool {
  claim result
    == (keeps_edges(@beams, project_id, plan) and every beam_id in plan.beam_ids {
      @beams.row((project_id, beam_id)) is some(beam)
        and fits(@requests, project_id, number, plan.hole, beam_id, beam.spec)
    })

  var run = List<(Text, BeamSpec)>()
  for beam_id in plan.beam_ids {
    beam = @beams.get((project_id, beam_id)) else return false
    run.push((beam_id, beam.spec))
  }

  @has_room_in(project_id, number, plan.hole, run) and keeps_edges(@beams, project_id, plan)
}

// Whether each of a plan's holes leaves its beam's edge distance above and below it.
fn keeps_edges(beams: Beams, project_id: Str, plan: Plan) -> Bool {
  course = course_of(beams, project_id, plan)
  plan.beam_ids.all(id => {
    beams.get((project_id, id)) is some(beam) and course.passes_in(beam.spec, plan.hole.width)
  })
}

fn State.has_beams(self, project_id: Str, plan: Plan) -> Bool {
  claim result == every beam_id in plan.beam_ids { @beams.row((project_id, beam_id)) is not none }

  for beam_id in plan.beam_ids {
    if not @beams.has((project_id, beam_id)) { return false }
  }

  true
}

// `run` has each beam's id and measures. Approve all asks this for hundreds of requests in one
// change, so it walks the rows just once for the whole run.
fn State.has_room_in(
  self,
  project_id: Str,
  number: Int,
  hole: Opening,
  run: [(Text, BeamSpec)],
) -> Bool {
  claim result == every (id, beam) in run { fits(@requests, project_id, number, hole, id, beam) }

  for row in @requests.all().under(project_id) {
    other = row.value()
    prove @requests.row((project_id, row.key().1)) is some(saved) and identical(saved, other)
    if row.key().1 != number and other.is_in_the_way(hole, run) { return false }
  }

  run.all(((_, beam)) => beam.hole_for(hole) is some(in_beam) and fit.keeps_limits(beam, in_beam))
}

// Ids are slow to compare, so that's only done for a hole that's near.
fn Request.is_in_the_way(self, hole: Opening, run: [(Text, BeamSpec)]) -> Bool {
  claim result == any (id, beam) in run {
    @has_hole_in(id) and not fit.are_apart(hole, @plan.hole, beam.limits.spacing)
  }

  @status.holds_place() and run.any(((id, beam)) => {
    not fit.are_apart(hole, @plan.hole, beam.limits.spacing) and @plan.beam_ids.has(id)
  })
}

spec fn fits(
  requests: Requests,
  project_id: Str,
  number: Int,
  hole: Opening,
  beam_id: Str,
  beam: BeamSpec,
) -> Bool {
  beam.hole_for(hole) is some(in_beam)
    and fit.keeps_limits(beam, in_beam)
    and every other_number: Int {
      if other_number != number
          and requests.row((project_id, other_number)) is some(other)
          and other.has_hole_in(beam_id) {
        fit.are_apart(hole, other.plan.hole, beam.limits.spacing)
      }
    }
}
