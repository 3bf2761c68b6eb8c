// Builds a project's beams with their holes, which are found from the requests that hold a place.
part of state

// The beams with their holes, by assembly and then by name.
pub fn State.beams_of(self, viewer: Viewer) -> List<Beam> {
  claim @are_its_beams(viewer.project_id, result)

  var beams = @unsorted_beams(viewer)
  spec unsorted = beams
  beams.sort_by(
    beam => (text_order.sort_key(beam.spec.assembly), text_order.sort_key(beam.spec.name))
  )
  proof order_is_immaterial(self, viewer.project_id, unsorted, beams)
  beams
}

fn State.unsorted_beams(self, viewer: Viewer) -> List<Beam> {
  claim @are_its_beams(viewer.project_id, result)

  requests = @placed_requests(viewer)
  @beam_specs(viewer).map(((id, spec)) => Beam { id, spec, holes: holes_in(id, spec, requests) })
}

// The requests that hold a place, each with its number and its course.
fn State.placed_requests(self, viewer: Viewer) -> List<(Int, Request, Course)> {
  claim every (number, request, course) in result {
    @saved_request(viewer.project_id, number) is some(saved)
      and identical(saved, request)
      and identical(course, course_of(@beams, viewer.project_id, saved.plan))
  }

  claim every number: Int {
    if @saved_request(viewer.project_id, number) is some(saved) and saved.status.holds_place() {
      any placed in result { placed.0 == number }
    }
  }

  rows_in(@requests, viewer.project_id)
    .filter(((_, request)) => request.status.holds_place())
    .map(((key, request)) => (key.1, request, course_of(@beams, viewer.project_id, request.plan)))
}

fn holes_in(beam_id: Str, beam: BeamSpec, requests: [(Int, Request, Course)]) -> List<Hole> {
  claim every hole in result {
    any (number, request, course) in requests {
      request.has_hole_in(beam_id) and shows(hole, number, request, beam, course)
    }
  }

  claim every (number, request, course) in requests {
    if request.has_hole_in(beam_id) {
      any hole in result { shows(hole, number, request, beam, course) }
    }
  }

  var holes = List<Hole>()
  for (number, request, course) in requests {
    if not request.has_hole_in(beam_id) { continue }
    holes.push(Hole {
      number,
      trade: request.trade,
      bore: beam.hole_for(request.plan.hole) else panic("a hole that holds a place is in its beam"),
      depth: course.depth_in(beam),
      stage: request.status.stage() else panic("a hole that holds a place has a stage"),
    })
  }

  holes
}

pub fn State.beam(self, viewer: Viewer, id: Str) -> Beam {
  @beams_of(viewer).first_where(beam => beam.id == id)
    else fail calls.not_found("That beam has been removed.")
}

// ## The proof that they're as saved

// These are all of a project's beams, each with its saved measures and all of its holes.
pub spec fn State.are_its_beams(self, project_id: Str, beams: [Beam]) -> Bool {
  (every beam in beams { @is_as_saved(project_id, beam) }) and every id: Text {
    if @beams.row((project_id, id)) is not none {
      any beam in beams { beam.id == id }
    }
  }
}

proof fn order_is_immaterial(db: State, project_id: Str, unsorted: [Beam], sorted: [Beam]) {
  require db.are_its_beams(project_id, unsorted) and is_permutation(sorted, unsorted)
  claim db.are_its_beams(project_id, sorted)

  prove every beam in sorted { unsorted.has(beam) }
  prove every beam in unsorted { sorted.has(beam) }
}

spec fn State.is_as_saved(self, project_id: Str, beam: Beam) -> Bool {
  opaque
  @beams.row((project_id, beam.id)) is some(saved)
    and saved.spec == beam.spec
    and (every hole in beam.holes {
      @requests.row((project_id, hole.number)) is some(request)
        and request.has_hole_in(beam.id)
        and shows(
          hole,
          hole.number,
          request,
          beam.spec,
          course_of(@beams, project_id, request.plan),
        )
    })
    and every number: Int {
      if @requests.row((project_id, number)) is some(request) and request.has_hole_in(beam.id) {
        any hole in beam.holes {
          shows(hole, number, request, beam.spec, course_of(@beams, project_id, request.plan))
        }
      }
    }
}

spec fn shows(hole: Hole, number: Int, request: Request, beam: BeamSpec, course: Course) -> Bool {
  hole.number == number
    and hole.trade == request.trade
    and hole.bore.position == request.plan.hole.position - beam.start
    and hole.bore.width == request.plan.hole.width
    and hole.depth == course.depth_in(beam)
    and (hole.stage is :approved) == (request.status is :approved)
    and (hole.stage is :cut) == request.status.is_cut()
}
