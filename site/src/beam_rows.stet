// Several beams drawn one above another, over one ruler, each with a link to its own screen.
import ../../share/timber { Beam }
import ../../src/board { Card }
import ./drawing { BeamDrawing, CenterLine, DrawingRow, Ruler }
import ./marks { waiting_marks }

// A line is drawn through all of them at `position`, if that's given.
pub view BeamRows(project_id: Str, beams: [Beam], cards: [Card], position: Int? = none) {
  live span = drawing.span_of(beams)

  <div>
    for beam in beams {
      <DrawingRow>
        view label() {
          <a href="/projects/{project_id}/beams/{beam.id}">{beam.spec.name}</a>
        }
        <BeamDrawing
          project_id={project_id}
          beam={beam}
          span={@span}
          others={waiting_marks(cards, beam)}
        >
          if position is some(picked) and @span.has(picked) {
            <CenterLine position={picked} height={beam.spec.height}/>
          }
        </BeamDrawing>
      </DrawingRow>
    }
    <DrawingRow><Ruler span={@span}/></DrawingRow>
  </div>
}
