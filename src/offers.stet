// The proof that the beams and holes which are shown, and which offers are made from, are the ones
// that an approval is checked against.
part of state

// The offer would pass an approval's check, and no nearer position or depth would. There's none
// only if none would. It has a depth just if the plan does.
pub spec fn State.is_best_offer(
  self,
  project_id: Str,
  number: Int,
  plan: Plan,
  offer: Offer,
) -> Bool {
  (if offer is :at(position, depth) {
    (depth is none) == (plan.depth is none)
      and @passes_spec(project_id, number, plan.moved_to(position, depth))
  })
    and every position: Millimeters {
      every depth: Millimeters? {
        if (depth is none) == (plan.depth is none)
            and @passes_spec(project_id, number, plan.moved_to(position, depth)) {
          offer is :at(offered, offered_depth)
            and is_as_near(offered, position, plan.hole.position)
            and is_as_near(offered_depth, depth, plan.depth?.upstream)
        }
      }
    }
}

spec fn is_as_near(offered: Int?, other: Int?, wanted: Int?) -> Bool {
  if (offered, other, wanted) is (some(a), some(b), some(from)) {
    (a - from).abs() <= (b - from).abs()
  }
}

// A plan passes in the beams that are shown just where it passes against the saved rows. That isn't
// so of a request that holds its place already, since its own hole is among those shown.
pub proof fn both_checks_agree(
  db: State,
  project_id: Str,
  number: Int,
  plan: Plan,
  all_beams: [Beam],
) {
  require db.are_its_beams(project_id, all_beams)
  claim if db.has_beams(project_id, plan)
      and db.saved_request(project_id, number)?.status.holds_place() != true {
    fit.passes(plan.beams_among(all_beams), plan.hole, plan.depth)
      == db.passes_spec(project_id, number, plan)
  }

  both_find_room(db, project_id, number, plan, all_beams)
  both_find_a_fall(db, project_id, plan, all_beams)
}

proof fn both_find_room(db: State, project_id: Str, number: Int, plan: Plan, all_beams: [Beam]) {
  require db.are_its_beams(project_id, all_beams)

  spec beams = plan.beams_among(all_beams)
  claim if db.has_beams(project_id, plan)
      and db.saved_request(project_id, number)?.status.holds_place() != true {
    (fit.passes_along(beams, plan.hole)
        and depths.keeps_all_edges(beams, plan.hole.width, plan.depth))
      == db.has_room_spec(project_id, number, plan)
  }

  prove if db.has_beams(project_id, plan) {
    depths.course_through(beams, plan.depth) == course_of(db.beams, project_id, plan)
  }

  prove if db.has_beams(project_id, plan) {
    depths.keeps_all_edges(beams, plan.hole.width, plan.depth)
      == keeps_all_edges(db.beams, project_id, plan)
  }
}

proof fn both_find_a_fall(db: State, project_id: Str, plan: Plan, all_beams: [Beam]) {
  require db.are_its_beams(project_id, all_beams)
  claim depths.can_fall(plan.beams_among(all_beams), plan.depth)
    == can_fall(db.beams, project_id, plan)
}

// So what's offered from those beams is the best offer there is.
pub proof fn offer_is_best(db: State, project_id: Str, number: Int, plan: Plan, all_beams: [Beam]) {
  require db.are_its_beams(project_id, all_beams)

  spec is_checked = db.has_beams(project_id, plan)
    and db.saved_request(project_id, number)?.status.holds_place() != true
  spec beams = plan.beams_among(all_beams)
  claim if is_checked {
    db.is_best_offer(project_id, number, plan, suggest.offer(beams, plan.hole, plan.depth))
  }

  prove every position: Millimeters {
    every depth: Millimeters? {
      if is_checked {
        fit.passes(
          beams,
          Opening { position, width: plan.hole.width },
          depths.begun_at(plan.depth, depth),
        ) == db.passes_spec(project_id, number, plan.moved_to(position, depth))
      }
    }
  } by {
    both_checks_agree(db, project_id, number, plan.moved_to(position, depth), all_beams)
  }
}

// A request is only checked against the others, so saving it doesn't change where it would pass.
pub proof fn own_row_is_immaterial(
  before: State,
  after: State,
  project_id: Str,
  number: Int,
  plan: Plan,
) {
  require after.differs_only_at(before, project_id, number)
  require before.passes_spec(project_id, number, plan)
  claim after.passes_spec(project_id, number, plan)
}
