// All of a project's beams, drawn by assembly.
import ../../src/beams
import ../../src/board { Card }
import ../../src/projects
import ./drawing { Assembly, BeamDrawing, DrawingRow, Legend, Ruler }
import ./layout { Empty, Shell }
import ./project_bar { ProjectBar }
import ./request_parts { waiting_marks }

view BeamsScreen(project_id: Text) at "/projects/{project_id}/beams" in Shell {
  live project = await Server.projects.one(project_id)
  live all_beams = await Server.beams.list(project_id)
  live cards = await Server.board.cards(project_id)

  <ProjectBar project={@project}/>
  <header>
    <hgroup>
      <h1>"Beams"</h1>
      <p>"Drawn to scale, in millimeters from the reference line. Marked ends are on the left."</p>
    </hgroup>
    if @project.is_lead {
      <a class="button primary" href="/projects/{project_id}/beams/new">"Add beams"</a>
    }
  </header>
  if @all_beams.is_empty() {
    <Empty heading="No beams yet">
      "Holes can be asked for once the workshop lead has listed the beams."
    </Empty>
  } else {
    <Legend/>
  }
  for assembly in drawing.assemblies(@all_beams) {
    <AssemblyDrawing project_id={project_id} assembly={assembly} cards={@cards}/>
  }
}

view AssemblyDrawing(project_id: Str, assembly: Assembly, cards: [Card]) {
  live span = drawing.span_of(assembly.beams)

  <section>
    <h2>{assembly.name}</h2>
    <div>
      for beam in assembly.beams {
        <DrawingRow>
          view label() {
            <a href="/projects/{project_id}/beams/{beam.id}">{beam.spec.name}</a>
          }
          <BeamDrawing
            project_id={project_id}
            beam={beam}
            span={@span}
            others={waiting_marks(cards, beam)}
          />
        </DrawingRow>
      }
      <DrawingRow><Ruler span={@span}/></DrawingRow>
    </div>
  </section>
}
