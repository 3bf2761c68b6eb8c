// The holes that are approved and not yet cut, beam by beam, for the workshop floor.
import fields
import icons { Icon }
import extra/data_table
import ../../share/timber { Beam }
import ../../src/beams
import ../../src/projects
import ./layout { Shell }
import ./list_age { ListAge }
import ./project_bar { ProjectBar }

data Cut {
  beam: Text,
  assembly: Text,
  position: Int,
  depth: Text,
  diameter: Int,
  number: Int,
  trade: Text,
}

Cut is fields.Fields

view CuttingScreen(project_id: Text) at "/projects/{project_id}/cutting" in Shell {
  live project = await Server.projects.one(project_id)
  live all_beams = await Server.beams.list(project_id)
  live cuts = @all_beams.flat_map(beam => cuts_in(beam))
  live columns = [
    data_table.column("beam", "Beam"),
    data_table.column("assembly", "Assembly", filter: true),
    data_table.column("trade", "Trade", width: 88),
    data_table.column("number", "Request", width: 96),
    data_table.column("position", "Center (mm)", width: 88),
    data_table.column("depth", "Depth (mm)", width: 96, numeric: true),
    data_table.column("diameter", "Diameter (mm)", width: 96),
  ]
  live table = data_table.table(@cuts, cut => "{cut.number} {cut.beam}", @columns, is_paged: false)

  <ProjectBar project={@project}/>
  <header>
    <hgroup>
      <h1>"Cutting list"</h1>
      <p>
        if @table.total is some(shown) and shown < @cuts.size {
          <strong>"Only {shown} of "</strong>
        }
        "{@cuts.size.with_noun("hole", "holes")} to cut. A center is measured from its beam's marked end, and a depth from the top edge."
      </p>
    </hgroup>
    <button on.click={Window.print()}><Icon name={icons.printer}/>"Print"</button>
  </header>
  <ListAge project_id={project_id} shown={@all_beams}/>
  <data_table.Toolbar table={@table}/>
  <data_table.Table
    table={@table}
    label="Holes to cut"
    empty="Approved holes are listed here until they're cut."
    class="cuts"
  >
    view cell(cut, field) {
      match field {
        "number" => <a href="/projects/{project_id}/requests/{cut.number}">"#{cut.number}"</a>
        "position" => <strong>{cut.position}</strong>
        "depth" => <strong>{cut.depth}</strong>
        "diameter" => <strong>"Ø {cut.diameter}"</strong>
        else => "{@table.cell_text(cut, field)}"
      }
    }
  </data_table.Table>
}

fn cuts_in(beam: Beam) -> List<Cut> {
  beam.holes
    .filter(hole => hole.stage is :approved)
    .sorted_by(hole => hole.bore.position)
    .map(hole => Cut {
      beam: beam.spec.name,
      assembly: beam.spec.assembly,
      position: hole.bore.position,
      depth: hole.depth.text(),
      diameter: hole.bore.width,
      number: hole.number,
      trade: hole.trade.label,
    })
}
