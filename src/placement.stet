// Where a request's holes lie in the saved beams, and whether an edit of a beam moves them.
part of state

fn course_of(beams: Beams, project_id: Str, plan: Plan) -> Course {
  fall = plan.depth?.fall else return Course { depth: plan.depth, head: none }
  acrosses = plan.beam_ids.map(id => beams.get((project_id, id))?.spec.across)
  Course { depth: plan.depth, head: depths.head_of(acrosses, fall.toward) }
}

// Whether this request goes through the beam, and is cut or can still be marked as cut.
fn Request.is_fixed_in(self, beam_id: Str) -> Bool {
  @status.is_cut_or_can_be() and @plan.beam_ids.has(beam_id)
}

// The first request that's fixed in this beam, and whose holes don't stay in the `edited` beams.
fn first_moved(before: State, edited: Beams, project_id: Str, beam_id: Str) -> Int? {
  claim (result is none) == every number: Int {
    if before.requests.row((project_id, number)) is some(request) and request.is_fixed_in(beam_id) {
      stays(before.beams, edited, project_id, request.plan)
    }
  }

  for row in before.requests.all().under(project_id) {
    request = row.value()
    prove before.requests.row((project_id, row.key().1)) is some(saved)
      and identical(saved, request)
    if not request.is_fixed_in(beam_id) { continue }
    if not stays(before.beams, edited, project_id, request.plan) { return row.key().1 }
  }

  none
}

pub fn State.first_moved(self, before: State, viewer: Viewer, beam_id: Str) -> Int? {
  first_moved(before, @beams, viewer.project_id, beam_id)
}

// Whether each of a plan's holes has the same center and depth in its beam, before and after, and
// keeps the edge distance that a depth needs. A fall that loses an across leaves its depths
// unknown.
fn stays(before: Beams, after: Beams, project_id: Str, plan: Plan) -> Bool {
  (earlier, later) = (course_of(before, project_id, plan), course_of(after, project_id, plan))
  plan.beam_ids.all(id => {
    was = before.get((project_id, id)) else return true
    now = after.get((project_id, id)) else return false
    now.spec.center_of(plan.hole) == was.spec.center_of(plan.hole)
      and later.depth_in(now.spec) == earlier.depth_in(was.spec)
      and (plan.depth is none
        or was.spec.limits.edge_distance is none
        or now.spec.limits.edge_distance is not none)
  })
}

// ## Proofs

spec fn are_alike_for(a: Beams, b: Beams, project_id: Str, plan: Plan) -> Bool {
  every id in plan.beam_ids { a.row((project_id, id)) == b.row((project_id, id)) }
}

// A run's depths depend on its own beams, and on no others.
proof fn only_own_beams_count(a: Beams, b: Beams) {
  claim every project_id: Text {
    every plan: Plan {
      if are_alike_for(a, b, project_id, plan) {
        identical(course_of(a, project_id, plan), course_of(b, project_id, plan))
          and keeps_all_edges(a, project_id, plan) == keeps_all_edges(b, project_id, plan)
          and stays(a, b, project_id, plan)
      }
    }
  }
}

// Each request that was cut, or could be marked as cut, has its holes where they were.
pub spec fn State.keeps_holes_of(self, before: State) -> Bool {
  every project_id: Text {
    every number: Int {
      if before.requests.row((project_id, number)) is some(request)
          and request.status.is_cut_or_can_be() {
        stays(before.beams, @beams, project_id, request.plan)
      }
    }
  }
}

// The harm that this prevents, in terms of the list that the drawings and the cutting list show.
pub proof fn a_listed_hole_never_moves(
  before: State,
  after: State,
  project_id: Text,
  was: Beam,
  now: Beam,
  earlier: Hole,
  later: Hole,
) {
  require after.keeps_holes_of(before)
  require before.is_as_saved(project_id, was) and after.is_as_saved(project_id, now)
  require was.id == now.id and was.holes.has(earlier) and now.holes.has(later)
  require earlier.number == later.number

  // This is the rule that what was approved is what gets cut.
  require after.saved_request(project_id, later.number)?.plan
    == before.saved_request(project_id, earlier.number)?.plan
  claim later.bore == earlier.bore and later.depth == earlier.depth
}
