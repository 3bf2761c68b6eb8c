// The proof that the beams and holes which are shown, and which offers are made from, are the ones
// that an approval is checked against.
part of state

// These are all of a project's beams, each with its saved measures and all of its holes.
pub spec fn State.are_its_beams(self, project_id: Str, beams: [Beam]) -> Bool {
  (every beam in beams { @is_as_saved(project_id, beam) }) and every id: Text {
    if @beams.row((project_id, id)) is not none {
      any beam in beams { beam.id == id }
    }
  }
}

proof fn order_is_immaterial(db: State, project_id: Str, unsorted: [Beam], sorted: [Beam]) {
  require db.are_its_beams(project_id, unsorted) and is_permutation(sorted, unsorted)
  claim db.are_its_beams(project_id, sorted)

  prove every beam in sorted { unsorted.has(beam) }
  prove every beam in unsorted { sorted.has(beam) }
}

spec fn State.is_as_saved(self, project_id: Str, beam: Beam) -> Bool {
  opaque
  @beams.row((project_id, beam.id)) is some(saved)
    and saved.spec == beam.spec
    and (every hole in beam.holes {
      @requests.row((project_id, hole.number)) is some(request)
        and request.has_hole_in(beam.id)
        and shows(
          hole,
          hole.number,
          request,
          beam.spec,
          course_of(@beams, project_id, request.plan),
        )
    })
    and every number: Int {
      if @requests.row((project_id, number)) is some(request) and request.has_hole_in(beam.id) {
        any hole in beam.holes {
          shows(hole, number, request, beam.spec, course_of(@beams, project_id, request.plan))
        }
      }
    }
}

spec fn shows(hole: Hole, number: Int, request: Request, beam: BeamSpec, course: Course) -> Bool {
  hole.number == number
    and hole.trade == request.trade
    and hole.bore.position == request.plan.hole.position - beam.start
    and hole.bore.width == request.plan.hole.width
    and hole.depth == course.depth_in(beam)
    and (hole.stage is :approved) == (request.status is :approved)
    and (hole.stage is :cut) == request.status.is_cut()
}

// These are all of a project's requests, each with its number.
pub spec fn State.are_its_requests(self, project_id: Str, requests: [(Int, Request)]) -> Bool {
  (every (number, request) in requests { @saved_request(project_id, number) == request })
    and every number: Int {
      if @saved_request(project_id, number) is some(request) {
        any listed in requests { listed.0 == number and listed.1 == request }
      }
    }
}

pub spec fn State.saved_request(self, project_id: Str, number: Int) -> Request? {
  @requests.row((project_id, number))
}

// No project, crew or beam has changed.
pub spec fn State.has_same_setup(self, before: State) -> Bool {
  identical(@projects, before.projects)
    and identical(@crew, before.crew)
    and identical(@beams, before.beams)
}

// Nor has any other request.
pub spec fn State.differs_only_at(self, before: State, project_id: Str, number: Int) -> Bool {
  @has_same_setup(before) and @requests.differs_only_at(before.requests, (project_id, number))
}

// Whether the check that an approval makes would pass this plan.
pub spec fn State.would_pass_as(self, project_id: Str, number: Int, plan: Plan) -> Bool {
  can_fall(@beams, project_id, plan) and @has_room_as(project_id, number, plan)
}

// Whether each of its holes would pass. That's all that's asked once a request has been approved.
pub spec fn State.has_room_as(self, project_id: Str, number: Int, plan: Plan) -> Bool {
  keeps_edges(@beams, project_id, plan) and every beam_id in plan.beam_ids {
    @beams.row((project_id, beam_id)) is some(beam)
      and fits(@requests, project_id, number, plan.hole, beam_id, beam.spec)
  }
}

// The offer would pass that check, and no nearer position or depth would. There's none only if none
// would. It has a depth just if the plan does.
pub spec fn State.is_best_offer(
  self,
  project_id: Str,
  number: Int,
  plan: Plan,
  offer: Offer,
) -> Bool {
  (if offer is :at(position, depth) {
    (depth is none) == (plan.depth is none)
      and @would_pass_as(project_id, number, plan.moved_to(position, depth))
  })
    and every position: Millimeters {
      every depth: Millimeters? {
        if (depth is none) == (plan.depth is none)
            and @would_pass_as(project_id, number, plan.moved_to(position, depth)) {
          offer is :at(offered, offered_depth)
            and is_as_near(offered, position, plan.hole.position)
            and is_as_near(offered_depth, depth, plan.depth?.upstream)
        }
      }
    }
}

spec fn is_as_near(offered: Int?, other: Int?, wanted: Int?) -> Bool {
  if (offered, other, wanted) is (some(a), some(b), some(from)) {
    (a - from).abs() <= (b - from).abs()
  }
}

// A plan passes in the beams that are shown just where it passes against the saved rows. That isn't
// so of a request that holds its place already, since its own hole is among those shown.
pub proof fn both_checks_agree(
  db: State,
  project_id: Str,
  number: Int,
  plan: Plan,
  all_beams: [Beam],
) {
  require db.are_its_beams(project_id, all_beams)
  claim if db.has_beams(project_id, plan)
      and db.saved_request(project_id, number)?.status.holds_place() != true {
    fit.passes(plan.beams_among(all_beams), plan.hole, plan.depth)
      == db.would_pass_as(project_id, number, plan)
  }

  both_find_room(db, project_id, number, plan, all_beams)
  both_find_a_fall(db, project_id, plan, all_beams)
}

proof fn both_find_room(db: State, project_id: Str, number: Int, plan: Plan, all_beams: [Beam]) {
  require db.are_its_beams(project_id, all_beams)

  spec beams = plan.beams_among(all_beams)
  claim if db.has_beams(project_id, plan)
      and db.saved_request(project_id, number)?.status.holds_place() != true {
    (fit.passes_along(beams, plan.hole)
        and depths.keeps_all_edges(beams, plan.hole.width, plan.depth))
      == db.has_room_as(project_id, number, plan)
  }

  prove if db.has_beams(project_id, plan) {
    depths.course_through(beams, plan.depth) == course_of(db.beams, project_id, plan)
  }

  prove if db.has_beams(project_id, plan) {
    depths.keeps_all_edges(beams, plan.hole.width, plan.depth)
      == keeps_edges(db.beams, project_id, plan)
  }
}

proof fn both_find_a_fall(db: State, project_id: Str, plan: Plan, all_beams: [Beam]) {
  require db.are_its_beams(project_id, all_beams)
  claim depths.can_fall(plan.beams_among(all_beams), plan.depth)
    == can_fall(db.beams, project_id, plan)
}

// So what's offered from those beams is the best offer there is.
pub proof fn offer_is_best(db: State, project_id: Str, number: Int, plan: Plan, all_beams: [Beam]) {
  require db.are_its_beams(project_id, all_beams)

  spec is_checked = db.has_beams(project_id, plan)
    and db.saved_request(project_id, number)?.status.holds_place() != true
  spec beams = plan.beams_among(all_beams)
  claim if is_checked {
    db.is_best_offer(project_id, number, plan, suggest.offer(beams, plan.hole, plan.depth))
  }

  prove every position: Millimeters {
    every depth: Millimeters? {
      if is_checked {
        fit.passes(
          beams,
          Opening { position, width: plan.hole.width },
          depths.begun_at(plan.depth, depth),
        ) == db.would_pass_as(project_id, number, plan.moved_to(position, depth))
      }
    }
  } by {
    both_checks_agree(db, project_id, number, plan.moved_to(position, depth), all_beams)
  }
}

// A request is only checked against the others, so saving it doesn't change where it would pass.
pub proof fn own_row_is_immaterial(
  before: State,
  after: State,
  project_id: Str,
  number: Int,
  plan: Plan,
) {
  require after.differs_only_at(before, project_id, number)
  require before.would_pass_as(project_id, number, plan)
  claim after.would_pass_as(project_id, number, plan)
}
