// The proof that testing the rows which changed keeps all of the rows free of clashes.
part of state

// Every request's beams exist, and every hole that holds a place passes in each of its beams,
// beside every other such hole.
pub spec fn State.is_sound(self) -> Bool {
  every project_id: Text {
    every number: Int {
      every beam_id: Text { @is_sound_at(project_id, number, beam_id) }
    }
  }
}

spec fn State.is_sound_at(self, project_id: Str, number: Int, beam_id: Str) -> Bool {
  if @requests.row((project_id, number)) is some(request) and request.plan.beam_ids.has(beam_id) {
    @beams.row((project_id, beam_id)) is some(beam)
      and (not request.status.holds_place()
        or (fits(@requests, project_id, number, request.plan.hole, beam_id, beam.spec)
          and keeps_all_edges(@beams, project_id, request.plan)))
  }
}

// Whether all of a plan's beams are in the project.
fn State.has_beams(self, project_id: Str, plan: Plan) -> Bool {
  claim result == every beam_id in plan.beam_ids { @beams.row((project_id, beam_id)) is not none }

  for beam_id in plan.beam_ids {
    if not @beams.has((project_id, beam_id)) { return false }
  }

  true
}

fn State.do_all_holes_have_room(self) -> Bool {
  claim if result { @is_sound() }

  for row in @requests.all() {
    ((project_id, number), request) = (row.key(), row.value())
    if not @has_beams(project_id, request.plan) { return false }
    if request.status.holds_place() and not has_room(self, project_id, number, request.plan) {
      return false
    }
  }

  true
}

// The beams that differ are new, and no request names them.
pub spec fn State.has_only_gained_beams(self, before: State) -> Bool {
  identical(self, State { ..before, beams: @beams }) and every project_id: Text {
    every id: Text {
      identical(@beams.row((project_id, id)), before.beams.row((project_id, id)))
        or (before.beams.row((project_id, id)) is none and every number: Int {
          if @requests.row((project_id, number)) is some(request) {
            not request.plan.beam_ids.has(id)
          }
        })
    }
  }
}

pub proof fn a_new_server_is_sound() { claim State {}.is_sound() }

// The harm that all this prevents, in words that share no function with the checks.
pub proof fn no_two_holes_clash(db: State, project_id: Text, beam_id: Text, left: Int, right: Int) {
  require db.is_sound() and left != right
  claim if db.requests.row((project_id, left)) is some(a)
      and db.requests.row((project_id, right)) is some(b)
      and a.status is :approved | :unsettled | :cut | :withdrawn_after_cut
      and b.status is :approved | :unsettled | :cut | :withdrawn_after_cut
      and a.plan.beam_ids.has(beam_id)
      and b.plan.beam_ids.has(beam_id)
      and a.plan.hole.position <= b.plan.hole.position {
    db.beams.row((project_id, beam_id)) is some(beam)
      and (2 * b.plan.hole.position - b.plan.hole.width)
          - (2 * a.plan.hole.position + a.plan.hole.width)
        >= 2 * beam.spec.limits.spacing
  }
}

// Nor does a hole come too near the top or the bottom, at the depth that's listed for it.
pub proof fn no_hole_is_too_near_an_edge(db: State, project_id: Text, beam: Beam, hole: Hole) {
  require db.is_sound() and db.is_as_saved(project_id, beam) and beam.holes.has(hole)

  spec (height, width) = (beam.spec.height, hole.bore.width)
  claim match (hole.depth, beam.spec.limits.edge_distance) {
    (:at(depth), some(edge)) => 2 * edge + width <= 2 * depth <= 2 * (height - edge) - width
    (:mid_height, some(edge)) => edge + width + edge <= height
    (:mid_height, none) => true
    else => false
  }
}
