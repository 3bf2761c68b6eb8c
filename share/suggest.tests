import ./depths { ceiling, falling }
import ./fit { joist_with, opening }
import ./timber { Limits }

test "a position that passes is left alone" {
  expect nearest([joist_with("B1", [opening(1000, 60)])], opening(2000, 40)) == 2000
}

test "the nearer side of a hole is offered, and the lower one in a tie" {
  beams = [joist_with("B1", [opening(1000, 60)])]
  expect nearest(beams, opening(1001, 40)) == 1250
  expect nearest(beams, opening(each(999, 1000), 40)) == 750
}

test "a position past an end is brought back" {
  expect nearest([joist_with("B1", [])], opening(1, 41)) == 321
  expect nearest([joist_with("B1", [])], opening(30_000, 41)) == 3679
}

test "the offer has to pass in every beam" {
  beams = [joist_with("B1", [opening(1000, 60)]), joist_with("B2", [opening(1400, 20)])]
  expect nearest(beams, opening(1200, 40)) == 1630
  expect free_stretches(beams, 40)
    == [Stretch { first: 320, last: 750 }, Stretch { first: 1630, last: 3680 }]
}

test "a gap with room for just one position is found, with the holes in any order" {
  expect nearest([joist_with("B1", [opening(1500, 60), opening(1000, 60)])], opening(1100, 40))
    == 1250
}

test "nothing is offered for a hole that's too large, or a beam that's too short" {
  var beam = joist_with("B1", [])
  expect nearest([copy beam], opening(2000, 81)) is none
  beam.spec.length = 639
  expect nearest([beam], opening(320, 40)) is none
}

type Position = Int where 1 <= it <= 120
type Width = Int where 1 <= it <= 12

test "the offer is the one that trying every millimeter finds" (
  first: List<(Position, Width)>,
  second: List<(Position, Width)>,
  wanted: Position,
  width: Width,
  spacing: Width,
  start: Width,
) {
  var beams = [first, second].map(
    holes => joist_with("B", holes[..min(3, holes.size)].map(((at, size)) => opening(at, size)))
  )
  for edit beam in beams {
    beam.spec.length = 110
    beam.spec.limits = Limits { max_diameter: 11, end_distance: 7, spacing }
  }

  beams[1].spec.start = start

  var passing = List<Int>()
  for position in 1..=120 {
    if fit.passes_along(beams, opening(position, width)) { passing.push(position) }
  }

  expect nearest(beams, opening(wanted, width)) == passing.min_by(it => ((it - wanted).abs(), it))
}

test "an offer has the nearest position and depth, or says which measure has none" {
  drain = opening(2500, 50)
  expect offer(ceiling(), opening(100, 50), falling(84, 20)) == :at(325, 85)
  expect offer(ceiling(), drain, falling(90, 38)) is :no_depth
  expect offer(ceiling(), opening(2500, 81), falling(90, 1)) is :no_position
  expect offer(ceiling(), opening(2500, 81), falling(90, 38)) is :neither
  expect offer([joist_with("B1", [])], drain, Depth { upstream: 90 }) is :no_depth
}

test "a run at mid-height is offered no depth, and nothing if it breaks an edge distance" {
  var beams = ceiling()
  expect offer(beams, opening(100, 50), none) == :at(325, none)
  beams[2].spec.height = 169
  expect offer(beams, opening(100, 50), none) is :no_position
}
