// Says in words why a hole doesn't pass, and where it would.
import ./depths { Course, Depth }
import ./fit
import ./suggest { Offer }
import ./timber { Beam, BeamSpec, Hole, HoleDepth, Millimeters, Opening }

// The timber between two openings, rounded down. It's negative if they overlap.
pub fn gap(a: Opening, b: Opening) -> Int {
  (2 * (a.position - b.position).abs() - a.width - b.width).floor_div(2)
}

// The timber between an opening and the marked end, rounded down.
pub fn gap_to_start(opening: Opening) -> Int { (2 * opening.position - opening.width).floor_div(2) }

pub fn gap_to_end(beam: Beam, opening: Opening) -> Int {
  (2 * (beam.spec.length - opening.position) - opening.width).floor_div(2)
}

// Why a run doesn't pass, with a sentence for each problem.
pub fn explain(beams: [Beam], run: Opening, depth: Depth?) -> List<Text> {
  var sentences = explain_room(beams, run, depth)
  if fall_problem(beams, depth) is some(problem) { sentences.push(problem) }
  sentences
}

// Names the first two beams that a drain would lie level between.
fn fall_problem(beams: [Beam], depth: Depth?) -> Text? {
  claim (result is none) == depths.can_fall(beams, depth)

  if depth?.fall is none { return none }
  for beam in beams {
    other = beams.first_where(it => depths.are_level(beam, it, depth)) else continue
    return "{beam.spec.name} and {other.spec.name} have the same across, so the run can't fall between them."
  }

  none
}

// Why its holes have no room, which leaves out whether it can fall. Each problem follows the names
// of the beams that have it.
pub fn explain_room(beams: [Beam], run: Opening, depth: Depth?) -> List<Text> {
  course = depths.course_through(beams, depth)
  var beam_names = Map<Text, List<Text>>()
  for beam in beams {
    if problem_through(beam, run) is some(problem) {
      beam_names.get_or_insert(problem, []).push(beam.spec.name)
    }

    if depth_problem(beam.spec, run.width, course) is some(problem) {
      beam_names.get_or_insert(problem, []).push(beam.spec.name)
    }
  }

  beam_names.map((problem, names) => "{names.join(", ")}: {problem}")
}

fn problem_through(beam: Beam, run: Opening) -> Text? {
  claim (result is none) == fit.passes_through(beam, run)

  (start, end) = (beam.spec.start, beam.spec.start + beam.spec.length)
  hole = beam.spec.hole_for(run)
    else return "is missed by the run, since it lies from {start} to {end} mm."
  problem_in(beam, hole)
}

pub fn problem_in(beam: Beam, hole: Opening) -> Text? {
  claim (result is none) == fit.passes_in(beam, hole)

  limits = beam.spec.limits
  if hole.width > limits.max_diameter {
    return "Ø {hole.width} mm is over the limit of {limits.max_diameter} mm."
  }

  if gap_to_start(hole) < limits.end_distance {
    return too_near("the marked end", gap_to_start(hole), limits.end_distance)
  }

  if gap_to_end(beam, hole) < limits.end_distance {
    return too_near("the far end", gap_to_end(beam, hole), limits.end_distance)
  }

  if beam.holes.first_where(it => gap(hole, it.bore) < limits.spacing) is some(other) {
    return too_near(name_of(other), gap(hole, other.bore), limits.spacing)
  }

  joint = try beam.spec.joints.first_where(it => gap(hole, it.opening) < limits.spacing)
  too_near("the joint “{joint.name}”", gap(hole, joint.opening), limits.spacing)
}

fn depth_problem(beam: BeamSpec, width: Millimeters, course: Course) -> Text? {
  lacks_edge = course.depth is not none and beam.limits.edge_distance is none
  lacks_across = course.depth?.fall is not none and beam.across is none
  match (lacks_edge, lacks_across) {
    (true, true) => "an edge distance and an across are missing, and a fall needs both."
    (true, false) => "an edge distance is missing, and a depth needs one."
    (false, true) => "an across is missing, and a fall needs one."
    (false, false) => edge_problem(beam, width, course.depth_in(beam))
  }
}

pub fn edge_problem(beam: BeamSpec, width: Millimeters, depth: HoleDepth) -> Text? {
  claim if beam.limits.edge_distance is not none and depth is not :unknown {
    (result is none) == depths.keeps_edges(beam, width, depth)
  }

  edge = try beam.limits.edge_distance
  doubled_depth: Int = match depth {
    :mid_height => beam.height
    :at(down) => 2 * down
    :unknown => return none
  }

  above = (doubled_depth - width).floor_div(2)
  below = (2 * beam.height - doubled_depth - width).floor_div(2)
  if above < edge { return too_near("the top edge", above, edge) }
  if below < edge { too_near("the bottom edge", below, edge) } else { none }
}

pub fn describe(offer: Offer) -> Text {
  match offer {
    :at(position, none) => "The nearest position that passes is {position} mm."
    :at(position, some(depth)) =>
      "The nearest position that passes is {position} mm, and the nearest depth is {depth} mm."
    :no_position => "No position passes at this diameter."
    :no_depth => "No depth passes in all of these beams."
    :neither => "No position passes at this diameter, and no depth passes in all of these beams."
  }
}

pub fn name_of(hole: Hole) -> Text {
  name = "{hole.trade.name} hole #{hole.number}"
  match hole.stage {
    :approved | :cut => "{hole.stage.name} {name}"
    :unsettled => "withdrawn {name} (may have been drilled)"
  }
}

fn too_near(what: Str, left: Int, needed: Int) -> Text {
  if left < 0 {
    "runs into {what}, and has to stay {needed} mm from it."
  } else {
    "leaves {left} mm to {what}, and needs {needed} mm."
  }
}
