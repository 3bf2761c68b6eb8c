// Whether a hole passes. An odd diameter puts a hole's edges on half millimeters, so every
// comparison is doubled, and nothing is rounded.
import ./depths { Depth }
import ./timber { Beam, BeamSpec, Millimeters, Opening }

// Whether there's at least `spacing` of timber between two openings.
pub fn are_apart(a: Opening, b: Opening, spacing: Millimeters) -> Bool {
  2 * (a.position - b.position).abs() >= a.width + b.width + 2 * spacing
}

// Whether a hole would pass if the beam had no other holes.
pub fn keeps_limits(beam: BeamSpec, hole: Opening) -> Bool {
  limits = beam.limits
  hole.width <= limits.max_diameter
    and 2 * hole.position - hole.width >= 2 * limits.end_distance
    and 2 * (beam.length - hole.position) - hole.width >= 2 * limits.end_distance
    and beam.joints.all(joint => are_apart(hole, joint.opening, limits.spacing))
}

pub fn passes_in(beam: Beam, hole: Opening) -> Bool {
  keeps_limits(beam.spec, hole)
    and beam.holes.all(other => are_apart(hole, other.bore, beam.spec.limits.spacing))
}

pub fn passes_through(beam: Beam, run: Opening) -> Bool {
  beam.spec.hole_for(run) is some(hole) and passes_in(beam, hole)
}

// Spacing is measured along the beams alone, so a run's position and its depth are checked apart.
pub fn passes_along(beams: [Beam], run: Opening) -> Bool {
  beams.all(beam => passes_through(beam, run))
}

pub fn passes(beams: [Beam], run: Opening, depth: Depth?) -> Bool {
  passes_along(beams, run) and depths.passes(beams, run.width, depth)
}

// ## The harm that these checks prevent

// Whether an opening takes the timber at a point, which is given in half millimeters.
spec fn removes(opening: Opening, point: Int) -> Bool {
  2 * opening.position - opening.width <= point <= 2 * opening.position + opening.width
}

// No point of one opening is nearer than the spacing to any point of the other.
pub proof fn timber_is_left_between(
  a: Opening,
  b: Opening,
  spacing: Millimeters,
  in_a: Int,
  in_b: Int,
) {
  claim if are_apart(a, b, spacing) and removes(a, in_a) and removes(b, in_b) {
    in_a - in_b >= 2 * spacing or in_b - in_a >= 2 * spacing
  }
}

// No point of a hole is within the end distance of either end.
pub proof fn ends_stay_whole(beam: BeamSpec, hole: Opening, point: Int) {
  claim if keeps_limits(beam, hole) and removes(hole, point) {
    2 * beam.limits.end_distance <= point <= 2 * (beam.length - beam.limits.end_distance)
  }
}

// No hole is over the size limit, or has less than the spacing between it and a joint.
pub proof fn size_and_joints_count(beam: BeamSpec, hole: Opening) {
  require keeps_limits(beam, hole)
  claim hole.width <= beam.limits.max_diameter
  claim every joint in beam.joints { are_apart(joint.opening, hole, beam.limits.spacing) }
}
