// Finds the positions and depths at which a hole would pass.
import ./depths { Course, Depth }
import ./fit
import ./timber { Beam, BeamSpec, Millimeters, Opening, largest_measure }

// Positions from the reference line, including both ends.
pub data Stretch { first: Millimeters, last: Millimeters } where first <= last

spec fn covers(stretches: [Stretch], position: Int) -> Bool {
  any stretch in stretches { stretch.first <= position <= stretch.last }
}

// Where a run would pass, or else which measure has no value that does. A run at mid-height is
// offered no depth.
pub type Offer = at(position: Millimeters, depth: Millimeters?) | no_position | no_depth | neither

pub fn offer(beams: [Beam], run: Opening, depth: Depth?) -> Offer {
  claim if result is :at(position, upstream) {
    (upstream is none) == (depth is none)
      and fit.passes(
        beams,
        Opening { position, width: run.width },
        depths.begun_at(depth, upstream),
      )
  }

  // If any position and depth pass, a pair is offered, and neither of those is nearer.
  claim every position: Millimeters {
    every upstream: Millimeters? {
      if (upstream is none) == (depth is none)
          and fit.passes(
            beams,
            Opening { position, width: run.width },
            depths.begun_at(depth, upstream),
          ) {
        result is :at(offered, offered_depth)
          and not is_nearer(position, offered, run.position)
          and if (upstream, offered_depth, depth) is (some(other), some(found), some(wanted)) {
            not is_nearer(other, found, wanted.upstream)
          }
      }
    }
  }

  // With no offer, it's right about which of them has none.
  claim if depth is not none {
    (result is :no_position | :neither) == every position: Millimeters {
      not fit.passes_along(beams, Opening { position, width: run.width })
    }
  }

  claim (result is :no_depth | :neither)
    == (depth is some(wanted) and every upstream: Millimeters {
      not depths.passes(beams, run.width, Depth { ..wanted, upstream })
    })

  wanted = depth else {
    if not depths.passes(beams, run.width, none) { return :no_position }
    return :at(nearest(beams, run) else return :no_position, none)
  }

  match (nearest(beams, run), nearest_depth(beams, run.width, wanted)) {
    (some(position), some(upstream)) => :at(position, upstream)
    (none, some(_)) => :no_position
    (some(_), none) => :no_depth
    (none, none) => :neither
  }
}

// The depth nearest to the wanted one that passes in all of the beams, with the same fall.
fn nearest_depth(beams: [Beam], width: Millimeters, wanted: Depth) -> Millimeters? {
  claim if result is some(upstream) { depths.passes(beams, width, Depth { ..wanted, upstream }) }
  claim every upstream: Millimeters {
    if depths.passes(beams, width, Depth { ..wanted, upstream }) {
      result is some(offered) and not is_nearer(upstream, offered, wanted.upstream)
    }
  }

  if not depths.can_fall(beams, wanted) { return none }

  course = depths.course_through(beams, wanted)
  var least: Int = 1, most: Int = largest_measure
  for done, beam in beams {
    invariant 1 <= least and most <= largest_measure
    invariant every upstream: Millimeters {
      (least <= upstream <= most) == every earlier in beams[..done] {
        Course { depth: Depth { ..wanted, upstream }, head: course.head }.passes_in(
          earlier.spec, width,
        )
      }
    }

    :at(depth) = course.depth_in(beam.spec) else return none
    margin = (try beam.spec.limits.edge_distance) + width.ceil_div(2)
    drop = depth - wanted.upstream
    least = max(least, margin - drop)
    most = min(most, beam.spec.height - margin - drop)
  }

  if least > most { none } else { wanted.upstream.clamp(least, most) }
}

// The position nearest to the wanted one that passes along all of the beams.
pub fn nearest(beams: [Beam], wanted: Opening) -> Millimeters? {
  claim if result is some(position) {
    fit.passes_along(beams, Opening { position, width: wanted.width })
  }

  // If any position passes, one is offered. None is nearer, and a tie goes to the lower.
  claim every position: Millimeters {
    if fit.passes_along(beams, Opening { position, width: wanted.width }) {
      result is some(offered) and not is_nearer(position, offered, wanted.position)
    }
  }

  nearest_among(free_stretches(beams, wanted.width), wanted.position)
}

fn is_nearer(a: Millimeters, b: Millimeters, wanted: Millimeters) -> Bool {
  (a - wanted).abs() < (b - wanted).abs() or ((a - wanted).abs() == (b - wanted).abs() and a < b)
}

fn nearest_among(stretches: [Stretch], wanted: Millimeters) -> Millimeters? {
  claim if result is some(position) { covers(stretches, position) }
  claim every position: Millimeters {
    if covers(stretches, position) {
      result is some(found) and not is_nearer(position, found, wanted)
    }
  }

  var best: Millimeters? = none
  for stretch in stretches {
    candidate = wanted.clamp(stretch.first, stretch.last)
    if best is some(so_far) and not is_nearer(candidate, so_far, wanted) { continue }
    best = candidate
  }

  best
}

// Everywhere that a hole of this diameter passes along all of the beams.
pub fn free_stretches(beams: [Beam], width: Millimeters) -> List<Stretch> {
  claim every position: Millimeters {
    covers(result, position) == fit.passes_along(beams, Opening { position, width })
  }

  var free: List<Stretch> = [Stretch { first: 1, last: largest_measure }]
  for beam in beams { free = free_in(beam, width, free) }

  free
}

fn free_in(beam: Beam, width: Millimeters, among: [Stretch]) -> List<Stretch> {
  claim every position: Millimeters {
    covers(result, position)
      == (covers(among, position) and fit.passes_through(beam, Opening { position, width }))
  }

  (limits, start) = (beam.spec.limits, beam.spec.start)
  if width > limits.max_diameter { return [] }

  margin = limits.end_distance + width.ceil_div(2)
  var free = without(among, 1, start + margin - 1)
  free = without(free, start + beam.spec.length - margin + 1, largest_measure)
  for joint in beam.spec.joints { free = away_from(joint.opening, beam.spec, width, free) }
  for hole in beam.holes { free = away_from(hole.bore, beam.spec, width, free) }

  free
}

fn away_from(
  other: Opening,
  beam: BeamSpec,
  width: Millimeters,
  among: [Stretch],
) -> List<Stretch> {
  claim every position: Millimeters {
    covers(result, position)
      == (covers(among, position)
        and 2 * (position - beam.start - other.position).abs()
          >= width + other.width + 2 * beam.limits.spacing)
  }

  reach = beam.limits.spacing + (width + other.width).ceil_div(2) - 1
  center = beam.start + other.position
  without(among, center - reach, center + reach)
}

// Takes the positions from `low` to `high` out of the stretches.
fn without(stretches: [Stretch], low: Int, high: Int) -> List<Stretch> {
  claim every position: Millimeters {
    covers(result, position) == (covers(stretches, position) and not low <= position <= high)
  }

  var left = List<Stretch>()
  for stretch in stretches {
    if stretch.first < low {
      left.push(Stretch { first: stretch.first, last: min(stretch.last, low - 1) })
    }

    if stretch.last > high {
      left.push(Stretch { first: max(stretch.first, high + 1), last: stretch.last })
    }
  }

  left
}
