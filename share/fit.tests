import ./timber { Hole, Joint, Limits }

pub fn opening(position: Millimeters, width: Millimeters) -> Opening { Opening { position, width } }

// It's 4000 long, and takes holes of up to 80 that are 300 from its ends and 200 from each other.
pub fn joist(name: timber.Label) -> BeamSpec {
  limits = Limits { max_diameter: 80, end_distance: 300, spacing: 200 }
  BeamSpec { name, assembly: "Ceiling", length: 4000, height: 240, limits }
}

pub fn joist_with(name: timber.Label, holes: [Opening]) -> Beam {
  var beam = Beam { id: name, spec: joist(name) }
  for index, hole in holes {
    number = index + 1
    beam.holes.push(Hole {
      number,
      trade: :plumbing,
      bore: hole,
      depth: :mid_height,
      stage: :approved,
    })
  }

  beam
}

test "a hole may be exactly as large as the limit" {
  expect keeps_limits(joist("B1"), opening(2000, 80))
  expect not keeps_limits(joist("B1"), opening(2000, 81))
}

test "the distance from each end is measured to the hole's edge" {
  expect keeps_limits(joist("B1"), opening(each(325, 3675), 50))
  expect not keeps_limits(joist("B1"), opening(each(324, 3676, 9000), 50))
}

test "spacing is measured between edges, on both sides" {
  beam = joist_with("B1", [opening(1000, 60)])
  expect passes_in(beam, opening(each(750, 1250), 40))
  expect not passes_in(beam, opening(each(751, 1000, 1249), 40))
}

test "half a millimeter too little doesn't pass" {
  beam = joist_with("B1", [opening(1000, 60)])
  expect not passes_in(beam, opening(each(320, 750, 1250, 3680), 41))
  expect passes_in(beam, opening(each(321, 749, 1251, 3679), 41))
}

test "two odd diameters lose nothing to rounding" {
  expect passes_in(joist_with("B1", [opening(1000, 25)]), opening(1225, 25))
}

test "a hole keeps its distance from a joint" {
  beam = BeamSpec {
    ..joist("B1"),
    joints: [Joint { id: 1, name: "Mortise", opening: opening(2000, 120) }],
  }

  expect keeps_limits(beam, opening(2280, 40)) and not keeps_limits(beam, opening(2279, 40))
}

test "a hole that fails in one beam doesn't pass" {
  (free, taken) = (joist_with("B1", []), joist_with("B2", [opening(1000, 60)]))
  expect passes([copy free], opening(1100, 40), none)
    and not passes([free, taken], opening(1100, 40), none)
}
