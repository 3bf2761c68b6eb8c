// All of a project's beams, drawn by assembly.
import ../../src/beams
import ../../src/board
import ../../src/projects
import ./beam_rows { BeamRows }
import ./drawing { Legend }
import ./layout { Empty, Shell }
import ./project_bar { ProjectBar }

view BeamsScreen(project_id: Text) at "/projects/{project_id}/beams" in Shell {
  live project = await Server.projects.one(project_id)
  live all_beams = await Server.beams.list(project_id)
  live cards = await Server.board.cards(project_id)

  <ProjectBar project={@project}/>
  <header>
    <hgroup>
      <h1>"Beams"</h1>
      <p>"Drawn to scale, in millimeters from the reference line. Marked ends are on the left."</p>
    </hgroup>
    if @project.is_lead {
      <a class="button primary" href="/projects/{project_id}/beams/new">"Add beams"</a>
    }
  </header>
  if @all_beams.is_empty() {
    <Empty heading="No beams yet">
      "Holes can be asked for once the workshop lead has listed the beams."
    </Empty>
  } else {
    <Legend/>
  }
  for assembly in drawing.assemblies(@all_beams) {
    <section>
      <h2>{assembly.name}</h2>
      <BeamRows project_id={project_id} beams={assembly.beams} cards={@cards}/>
    </section>
  }
}
