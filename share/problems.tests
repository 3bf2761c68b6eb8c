import ./depths { ceiling, falling }
import ./fit { joist_with, opening }
import ./timber { Joint }

test "each problem has its measures, and names the beams that share it" {
  beams = [joist_with("B1", []), joist_with("B2", [opening(1000, 60)])]
  expect explain(beams, opening(2000, 40), none).is_empty()
  expect explain(beams, opening(2000, 90), none) == ["B1, B2: Ø 90 mm is over the limit of 80 mm."]
  expect explain(beams, opening(320, 41), none)
    == ["B1, B2: leaves 299 mm to the marked end, and needs 300 mm."]
  expect explain(beams, opening(3900, 40), none)
    == ["B1, B2: leaves 80 mm to the far end, and needs 300 mm."]
  expect explain(beams, opening(1100, 40), none)
    == ["B2: leaves 50 mm to approved plumbing hole #1, and needs 200 mm."]
}

test "an overlap isn't given as a negative gap" {
  var beam = joist_with("B1", [])
  beam.spec.joints.push(Joint { id: 1, name: "Mortise", opening: opening(2000, 120) })
  expect explain([beam], opening(2050, 40), none)
    == ["B1: runs into the joint “Mortise”, and has to stay 200 mm from it."]
}

test "a depth's problems are given beside a position's, for just the beams that have them" {
  var beams = ceiling()
  expect explain(beams, opening(2500, 50), falling(118, 20))
    == ["B4: leaves 59 mm to the bottom edge, and needs 60 mm."]
  expect explain(beams[..1], opening(300, 50), falling(20, 20)) == [
    "B1: leaves 275 mm to the marked end, and needs 300 mm.",
    "B1: runs into the top edge, and has to stay 60 mm from it.",
  ]

  for edit beam in beams[..2] { beam.spec.limits.edge_distance = none }
  for edit beam in beams[1..3] { beam.spec.across = none }
  expect explain(beams, opening(2500, 50), falling(90, 10)) == [
    "B1: an edge distance is missing, and a depth needs one.",
    "B2: an edge distance and an across are missing, and a fall needs both.",
    "B3: an across is missing, and a fall needs one.",
  ]
}
