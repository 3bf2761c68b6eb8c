// How deep a run's holes lie, and whether they leave enough timber above and below. Nothing here
// depends on a position along the beams. As in fit.stet, every comparison is doubled.
import ./timber { Beam, BeamSpec, HoleDepth, Millimeters, Offset }

pub type Slope = Int where 1 <= it <= 100, "Enter whole millimeters per meter, from 1 to 100."

pub type Direction = higher | lower

// A run falls toward the beams with a higher across, or those with a lower one.
pub data Fall { per_meter: Slope, toward: Direction }

// `upstream` is from the top edge to the center, in the run's most upstream beam. Without a fall
// it's the same in all of them.
pub data Depth { upstream: Millimeters, fall: Fall? = none }

// The same fall, from another depth. With no `upstream`, it's left as it was.
pub fn begun_at(depth: Depth?, upstream: Millimeters?) -> Depth? {
  Depth { upstream: upstream else return depth, fall: depth?.fall }
}

// ## Where the holes lie

// A depth, as it's laid through one run's beams. With no depth, the holes are at mid-height. `head`
// is the across of the most upstream beam, if there's a fall and each of the beams has an across.
pub data Course { depth: Depth?, head: Offset? }

pub fn course_through(beams: [Beam], depth: Depth?) -> Course {
  fall = depth?.fall else return Course { depth, head: none }
  Course { depth, head: head_of(beams.map(beam => beam.spec.across), fall.toward) }
}

pub fn head_of(acrosses: [Offset?], toward: Direction) -> Offset? {
  claim (result is none) == (acrosses.is_empty() or acrosses.has(none))
  claim if result is some(head) {
    acrosses.has(head) and every across in acrosses {
      across is some(other) and if toward is :higher { head <= other } else { head >= other }
    }
  }

  var head = try try acrosses.first()
  for across in acrosses {
    head = if toward is :higher { min(head, try across) } else { max(head, try across) }
  }

  head
}

// Names the beam that a fall ends at, since people know beams by their names. That's unknown if one
// of them has no across.
pub fn downstream(beams: [Beam], toward: Direction) -> Text? {
  if beams.any(beam => beam.spec.across is none) { return none }
  sign = if toward is :higher { 1 } else { -1 }
  beams.max_by(beam => sign * (beam.spec.across else 0))?.spec.name
}

pub fn Course.depth_in(self, beam: BeamSpec) -> HoleDepth {
  depth = @depth else return :mid_height
  fall = depth.fall else return :at(depth.upstream)
  (some(head), some(across)) = (@head, beam.across) else return :unknown
  :at(depth.upstream + drop(fall.per_meter, head, across))
}

// How far a run falls between two beams, to the nearest millimeter, with halves going deeper.
fn drop(per_meter: Slope, head: Offset, across: Offset) -> Int {
  claim -500 < 1000 * result - per_meter * (across - head).abs() <= 500

  (per_meter * (across - head).abs() + 500) / 1000
}

// If every beam has an across, each hole is deeper by the fall from the most upstream one, `first`.
pub proof fn depths_follow_the_fall(
  beams: [Beam],
  upstream: Millimeters,
  fall: Fall,
  first: Beam,
  beam: Beam,
) {
  require beams.has(first) and beams.has(beam)
  require every other in beams {
    (first.spec.across, other.spec.across) is (some(from), some(to))
      and if fall.toward is :higher { from <= to } else { from >= to }
  }

  spec distance = ((beam.spec.across else 0) - (first.spec.across else 0)).abs()
  claim course_through(beams, Depth { upstream, fall }).depth_in(beam.spec) is :at(depth)
    and -500 < 1000 * (depth - upstream) - fall.per_meter * distance <= 500
}

// ## Whether they pass

// A beam with no edge distance takes holes at mid-height, and no others.
pub fn keeps_edges(beam: BeamSpec, width: Millimeters, depth: HoleDepth) -> Bool {
  edge = beam.limits.edge_distance else return depth is :mid_height
  match depth {
    :mid_height => beam.height - width >= 2 * edge
    :at(down) => 2 * down - width >= 2 * edge and 2 * (beam.height - down) - width >= 2 * edge
    :unknown => false
  }
}

pub fn Course.passes_in(self, beam: BeamSpec, width: Millimeters) -> Bool {
  keeps_edges(beam, width, @depth_in(beam))
}

pub fn keeps_all_edges(beams: [Beam], width: Millimeters, depth: Depth?) -> Bool {
  course = course_through(beams, depth)
  beams.all(beam => course.passes_in(beam.spec, width))
}

// Whether a run that should fall would lie level between these two beams.
pub fn are_level(a: Beam, b: Beam, depth: Depth?) -> Bool {
  depth?.fall is not none
    and a.spec.across is not none
    and a.spec.across == b.spec.across
    and a.id != b.id
}

pub fn can_fall(beams: [Beam], depth: Depth?) -> Bool {
  depth?.fall is none or beams.all(a => beams.all(b => not are_level(a, b, depth)))
}

pub fn passes(beams: [Beam], width: Millimeters, depth: Depth?) -> Bool {
  keeps_all_edges(beams, width, depth) and can_fall(beams, depth)
}

// ## The harm that these checks prevent

// No point of a hole is within the edge distance of the top or the bottom. `center` and `point` are
// in half millimeters from the top.
pub proof fn edges_stay_whole(beam: BeamSpec, width: Millimeters, depth: HoleDepth, point: Int) {
  require keeps_edges(beam, width, depth)

  spec center = if depth is :at(down) { 2 * down } else { beam.height }
  claim if beam.limits.edge_distance is some(edge) and center - width <= point <= center + width {
    2 * edge <= point <= 2 * (beam.height - edge)
  }
}

// Of any two beams that a drain passes through, one lies downstream of the other.
pub proof fn a_drain_has_a_way_down(
  beams: [Beam],
  width: Millimeters,
  depth: Depth,
  a: Beam,
  b: Beam,
) {
  require depth.fall is not none and passes(beams, width, depth)
  require beams.has(a) and beams.has(b) and a.id != b.id
  claim (a.spec.across, b.spec.across) is (some(from), some(to)) and (from < to or to < from)
}

// A drain never runs uphill, and it's at the depth that was asked for where it begins.
pub proof fn water_runs_down(beams: [Beam], depth: Depth, a: Beam, b: Beam) {
  require beams.has(a) and beams.has(b)

  spec course = course_through(beams, depth)
  claim if depth.fall is some(fall)
      and (a.spec.across, b.spec.across) is (some(from), some(to))
      and (if fall.toward is :higher { from <= to } else { from >= to })
      and (course.depth_in(a.spec), course.depth_in(b.spec)) is (:at(before), :at(after)) {
    depth.upstream <= before <= after
  }

  claim course.depth_in(a.spec) is :unknown
    or any first in beams { course.depth_in(first.spec) == :at(depth.upstream) }
}
