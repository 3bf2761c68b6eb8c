// The holes that are drawn in a beam: those that hold a place, and those that are asked for.
import ../../share/lifecycle { Stage }
import ../../share/timber { Beam, HoleDepth }
import ../../share/trades { Trade }
import ../../src/board { Card }

// How a hole is drawn. One that holds no place is a waiting request's, which passes or is blocked.
pub type Look = placed(Stage) | waiting | blocked

pub table Look.css_class(self) -> Literal {
  :placed(stage) => stage.name
  :waiting       => "waiting"
  :blocked       => "blocked"
}

pub table Look.words(self) -> Text {
  :placed(stage) => stage.label.lower_ascii()
  :waiting       => "waiting"
  :blocked       => "blocked"
}

// A request's hole, as it's drawn in one beam. Its position is from the reference line.
pub data Mark {
  key number: Int,
  trade: Trade,
  position: Int,
  diameter: Int,
  depth: HoleDepth,
  look: Look,
}

pub fn placed_marks(beam: Beam) -> List<Mark> {
  beam.holes.map(hole => Mark {
    number: hole.number,
    trade: hole.trade,
    position: beam.spec.start + hole.bore.position,
    diameter: hole.bore.width,
    depth: hole.depth,
    look: :placed(hole.stage),
  })
}

// The holes that waiting requests would make in a beam.
pub fn waiting_marks(cards: [Card], beam: Beam) -> List<Mark> {
  var marks = List<Mark>()
  for card in cards {
    if card.status is not :waiting or not card.plan.beam_ids.has(beam.id) { continue }
    look: Look = if card.verdict is some(:passes(_, _)) { :waiting } else { :blocked }
    (position, diameter) = (card.plan.hole.position, card.plan.hole.width)
    marks.push(Mark {
      number: card.number,
      trade: card.trade,
      position,
      diameter,
      depth: card.course.depth_in(beam.spec),
      look,
    })
  }

  marks
}
