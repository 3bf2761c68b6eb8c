// The two questions that are asked of a request's plan, against the saved rows.
//
// - `has_room`: does each of its holes keep its beam's limits, beside every other request's that
//   holds a place? That has to be so for as long as it holds a place, and to mark it as cut.
// - `passes`: may it be sent or approved? That takes room, and a drain also has to be able to fall.
//
// They differ only for a level drain. One that's approved already may have been drilled, so from
// then on only room is asked of it.
part of state

pub fn State.passes(self, viewer: Viewer, number: Int, plan: Plan) -> Bool {
  claim result == @passes_spec(viewer.project_id, number, plan)

  can_fall(@beams, viewer.project_id, plan) and @has_room(viewer, number, plan)
}

pub fn State.has_room(self, viewer: Viewer, number: Int, plan: Plan) -> Bool {
  claim result == @has_room_spec(viewer.project_id, number, plan)

  has_room(self, viewer.project_id, number, plan)
}

fn has_room(db: State, project_id: Str, number: Int, plan: Plan) -> Bool {
  claim result == db.has_room_spec(project_id, number, plan)

  var beams = List<(Text, BeamSpec)>()
  for beam_id in plan.beam_ids {
    beam = db.beams.get((project_id, beam_id)) else return false
    beams.push((beam_id, beam.spec))
  }

  fits_all(db.requests, project_id, number, plan.hole, beams)
    and keeps_all_edges(db.beams, project_id, plan)
}

// ## What the two questions mean, for the claims

pub spec fn State.passes_spec(self, project_id: Str, number: Int, plan: Plan) -> Bool {
  can_fall(@beams, project_id, plan) and @has_room_spec(project_id, number, plan)
}

pub spec fn State.has_room_spec(self, project_id: Str, number: Int, plan: Plan) -> Bool {
  keeps_all_edges(@beams, project_id, plan) and every beam_id in plan.beam_ids {
    @beams.row((project_id, beam_id)) is some(beam)
      and fits(@requests, project_id, number, plan.hole, beam_id, beam.spec)
  }
}

// Along one beam, a run keeps the limits, and its spacing from every other request's hole.
spec fn fits(
  requests: Requests,
  project_id: Str,
  number: Int,
  run: Opening,
  beam_id: Str,
  beam: BeamSpec,
) -> Bool {
  beam.hole_for(run) is some(hole) and fit.keeps_limits(beam, hole) and every other_number: Int {
    if other_number != number
        and requests.row((project_id, other_number)) is some(other)
        and other.has_hole_in(beam_id) {
      fit.are_apart(run, other.plan.hole, beam.limits.spacing)
    }
  }
}

// ## Along the beams

// `beams` has each one's id and measures. Approve all asks this for hundreds of requests in one
// change, so it walks the rows just once for all of the beams.
fn fits_all(
  requests: Requests,
  project_id: Str,
  number: Int,
  run: Opening,
  beams: [(Text, BeamSpec)],
) -> Bool {
  claim result == every (id, beam) in beams { fits(requests, project_id, number, run, id, beam) }

  for row in requests.all().under(project_id) {
    other = row.value()
    prove requests.row((project_id, row.key().1)) is some(saved) and identical(saved, other)
    if row.key().1 != number and other.is_in_the_way(run, beams) { return false }
  }

  beams.all(((_, beam)) => beam.hole_for(run) is some(hole) and fit.keeps_limits(beam, hole))
}

// Ids are slow to compare, so that's only done for a run that's near.
fn Request.is_in_the_way(self, run: Opening, beams: [(Text, BeamSpec)]) -> Bool {
  claim result == any (id, beam) in beams {
    @has_hole_in(id) and not fit.are_apart(run, @plan.hole, beam.limits.spacing)
  }

  @status.holds_place() and beams.any(((id, beam)) => {
    not fit.are_apart(run, @plan.hole, beam.limits.spacing) and @plan.beam_ids.has(id)
  })
}

// ## Down the beams

// Whether each of a plan's holes leaves its beam's edge distance above and below it.
fn keeps_all_edges(beams: Beams, project_id: Str, plan: Plan) -> Bool {
  course = course_of(beams, project_id, plan)
  plan.beam_ids.all(id => {
    beams.get((project_id, id)) is some(beam) and course.passes_in(beam.spec, plan.hole.width)
  })
}

// A plan with a fall would lie level between two beams that have the same across.
fn can_fall(beams: Beams, project_id: Str, plan: Plan) -> Bool {
  claim result
    == (plan.depth?.fall is none or every a in plan.beam_ids {
      every b in plan.beam_ids {
        beams.row((project_id, a))?.spec.across is none
          or beams.row((project_id, a))?.spec.across != beams.row((project_id, b))?.spec.across
          or a == b
      }
    })

  if plan.depth?.fall is none { return true }
  acrosses = plan.beam_ids.map(id => (Text(id), beams.get((project_id, id))?.spec.across))
  acrosses.all(
    ((id, across)) => across is none or acrosses.all(other => other.1 != across or other.0 == id)
  )
}
