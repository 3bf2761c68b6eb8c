import ./fit { joist_with, opening }
import ./timber { Joint }

test "each problem has its measures, and names the beams that share it" {
  beams = [joist_with("B1", []), joist_with("B2", [opening(1000, 60)])]
  expect explain(beams, opening(2000, 40)).is_empty()
  expect explain(beams, opening(2000, 90)) == ["B1, B2: Ø 90 mm is over the limit of 80 mm."]
  expect explain(beams, opening(320, 41))
    == ["B1, B2: leaves 299 mm to the marked end, and needs 300 mm."]
  expect explain(beams, opening(3900, 40))
    == ["B1, B2: leaves 80 mm to the far end, and needs 300 mm."]
  expect explain(beams, opening(1100, 40))
    == ["B2: leaves 50 mm to approved plumbing hole #1, and needs 200 mm."]
}

test "an overlap isn't given as a negative gap" {
  var beam = joist_with("B1", [])
  beam.spec.joints.push(Joint { id: 1, name: "Mortise", opening: opening(2000, 120) })
  expect explain([beam], opening(2050, 40))
    == ["B1: runs into the joint “Mortise”, and has to stay 200 mm from it."]
}
