// Beams, and the openings in them. A position is measured to the center of an opening. For a `hole`
// or a joint in one beam it's from the marked end, and for a `run` it's from the reference line.
import json { Json }
import ./lifecycle { Stage }
import ./trades { Trade }

// No length, position, across or depth is more than this.
pub const largest_measure = 30_000

pub type Millimeters = Int
  where 1 <= it <= largest_measure, "Enter whole millimeters, from 1 to 30000."

pub type Offset = Int where 0 <= it <= largest_measure, "Enter whole millimeters, from 0 to 30000."

pub type Label = Text
  where not it.is_blank() and it.char_count() <= 40, "Enter a name of up to 40 characters."

// Anything that's cut out of a beam. A round hole's width is its diameter.
pub data Opening { position: Millimeters, width: Millimeters }

// One of the workshop's own openings, such as a mortise. Holes keep their distance from it, but it
// isn't bound by their limits.
pub data Joint { key id: Int, name: Label, opening: Opening }

// `end_distance` and `spacing` are the least timber that has to be left beside a hole's edge, and
// `edge_distance` is the least above and below it.
pub data Limits {
  max_diameter: Millimeters,
  end_distance: Millimeters,
  spacing: Millimeters,
  edge_distance: Millimeters? = none,
}

// What the lead says about a beam. Its `assembly` is the ceiling, wall or roof that it belongs to.
pub data BeamSpec {
  name: Label,
  assembly: Label,
  length: Millimeters,
  height: Millimeters,
  limits: Limits,
  joints: List<Joint> = [],
  start: Offset = 0,       // from the reference line to the marked end
  across: Offset? = none,  // where it lies across its ceiling
}

// How far from the marked end a run passes, which may be outside the beam.
pub fn BeamSpec.center_of(self, run: Opening) -> Int { run.position - @start }

// The hole that a run makes in this beam, or none if it misses.
pub fn BeamSpec.hole_for(self, run: Opening) -> Opening? {
  position = try Millimeters.of(@center_of(run))
  if position > @length { return none }
  Opening { position, width: run.width }
}

// How far below a beam's top edge a hole's center is. That's unknown if its run has a fall, and one
// of the run's beams has no across.
pub type HoleDepth = mid_height | at(Int) | unknown

pub fn HoleDepth.text(self) -> Text {
  match self {
    :mid_height => "mid-height"
    :at(depth) => "{depth}"
    :unknown => "unknown"
  }
}

// A hole that holds a place. `number` is its request's, and `bore` is from the marked end.
pub data Hole { key number: Int, trade: Trade, bore: Opening, depth: HoleDepth, stage: Stage }

// Open pages and other callers know the depth by its older name.
pub Hole is Json { depth as "level" }

// A beam with all that a new hole has to be checked against.
pub data Beam { key id: Text, spec: BeamSpec, holes: List<Hole> = [] }

// The beam as one request's own hole has to be checked against it.
pub fn Beam.without_hole(self, number: Int) -> Beam {
  Beam { ..self, holes: @holes.filter(hole => hole.number != number) }
}
