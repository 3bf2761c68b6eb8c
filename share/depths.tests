import ./fit { joist }

// A joist that's 240 high, with an edge distance of 60.
pub fn joist_across(name: timber.Label, across: Offset?) -> Beam {
  var spec = BeamSpec { ..joist(name), across }
  spec.limits.edge_distance = 60
  Beam { id: name, spec }
}

pub fn ceiling() -> List<Beam> {
  List.filled_by(4, index => joist_across("B{index + 1}", Offset.of(625 * index)))
}

pub fn falling(upstream: Millimeters, per_meter: Slope, toward: Direction = :higher) -> Depth {
  Depth { upstream, fall: Fall { per_meter, toward } }
}

fn hole_depths(beams: [Beam], depth: Depth?) -> List<HoleDepth> {
  course = course_through(beams, depth)
  beams.map(beam => course.depth_in(beam.spec))
}

test "each hole is deeper by the fall from the most upstream beam, and halves go deeper" {
  expect hole_depths(ceiling(), falling(90, 10)) == [:at(90), :at(96), :at(103), :at(109)]
  expect hole_depths(ceiling(), falling(90, 10, toward: :lower))
    == [:at(109), :at(103), :at(96), :at(90)]
}

test "only the run's own beams count, in any order" {
  (b2, b4) = (joist_across("B2", 625), joist_across("B4", 1875))
  expect hole_depths([copy b2, copy b4], falling(90, 10)) == [:at(90), :at(103)]
  expect hole_depths([b4, copy b2, b2], falling(90, 10)) == [:at(103), :at(90), :at(90)]
}

test "a fall ends at the beam that lies furthest that way, whatever its name" {
  beams = [joist_across("B1", 625), joist_across("B2", 1250), joist_across("B3", 0)]
  expect downstream(beams, :higher) == "B2" and downstream(beams, :lower) == "B3"
  expect downstream([joist_across("B1", 0), joist_across("B2", none)], :higher) is none
  expect downstream([], :higher) is none
}

test "only a fall needs an across, and it needs one on every beam" {
  beams = [joist_across("B1", 0), joist_across("B2", none)]
  expect hole_depths(beams, none) == [:mid_height, :mid_height]
  expect hole_depths(beams, Depth { upstream: 90 }) == [:at(90), :at(90)]
  expect hole_depths(beams, falling(90, 10)) == [:unknown, :unknown]
  expect passes(beams, 50, Depth { upstream: 90 }) and not passes(beams, 50, falling(90, 10))
}

test "exactly the edge distance passes, above and below, and half a millimeter less doesn't" {
  expect passes(ceiling(), 50, falling(each(85, 117), 20))
  expect not passes(ceiling(), 50, falling(each(84, 118), 20))
  expect not passes(ceiling(), 51, falling(each(85, 117), 20))
}

test "an edge distance binds a hole at mid-height, and a depth needs one" {
  expect passes(ceiling(), 120, none) and not passes(ceiling(), 121, none)
  without_one = [Beam { id: "B1", spec: joist("B1") }]
  expect passes(without_one, 239, none) and not passes(without_one, 20, Depth { upstream: 120 })
}

test "the steepest fall across the widest ceiling is worked out" {
  beams = [joist_across("B1", 0), joist_across("B2", 30_000)]
  expect hole_depths(beams, falling(30_000, 100)) == [:at(30_000), :at(33_000)]
}
