// One beam, with its limits and the measures of each opening.
import calls
import fields
import router
import extra/data_table
import extra/zoomable { Zoomable }
import widgets/dialog
import ../../share/problems
import ../../share/timber { Beam, Opening }
import ../../src/beams
import ../../src/board
import ../../src/projects
import ./drawing { BeamDrawing, Legend, Ruler }
import ./layout { Shell }
import ./marks { waiting_marks }
import ./project_bar { ProjectBar }

view BeamScreen(project_id: Text, id: Text) at "/projects/{project_id}/beams/{id}" in Shell {
  live project = await Server.projects.one(project_id)
  live beam = await Server.beams.one(project_id, id)
  live cards = await Server.board.cards(project_id)
  live limits = @beam.spec.limits
  live span = drawing.span_of([@beam])

  <ProjectBar project={@project}/>
  <header>
    <hgroup><h1>{@beam.spec.name}</h1><p>{@beam.spec.assembly}</p></hgroup>
    if @project.is_lead {
      if not @cards.any(card => card.plan.beam_ids.has(id)) {
        <RemoveButton project_id={project_id} beam={@beam}/>
      }
      <a class="button" href="/projects/{project_id}/beams/{id}/edit">"Edit"</a>
    }
  </header>
  <dl class="stats">
    <div><dt>"Length × height"</dt><dd>"{@beam.spec.length} × {@beam.spec.height}"</dd></div>
    <div><dt>"Start"</dt><dd>"{@beam.spec.start} mm"</dd></div>
    <div><dt>"Across"</dt><dd>{if_given(@beam.spec.across)}</dd></div>
    <div><dt>"Largest diameter"</dt><dd>"{@limits.max_diameter} mm"</dd></div>
    <div><dt>"Distance from the ends"</dt><dd>"{@limits.end_distance} mm"</dd></div>
    <div><dt>"Spacing"</dt><dd>"{@limits.spacing} mm"</dd></div>
    <div><dt>"Edge distance"</dt><dd>{if_given(@limits.edge_distance)}</dd></div>
  </dl>
  <div class="card frame">
    <Zoomable label="{@beam.spec.name}, to zoom in on">
      <div class="paper">
        <BeamDrawing
          project_id={project_id}
          beam={@beam}
          span={@span}
          others={waiting_marks(@cards, @beam)}
        />
        <Ruler span={@span}/>
      </div>
    </Zoomable>
  </div>
  <Legend/>
  <OpeningsTable beam={@beam}/>
  <small class="muted">
    "The ruler is measured from the reference line, and each center from the marked end."
  </small>
}

fn if_given(measure: Int?) -> Text { measure.map(it => "{it} mm") else "Not given" }

view RemoveButton(project_id: Text, beam: Beam) {
  live decision = calls.deciding_on(beam)

  fn remove() {
    if await dialog.confirm(
      "Remove {beam.spec.name}?",
      accept: "Remove beam",
      is_destructive: true,
    ) {
      await Server.beams.remove(project_id, @decision.seen)
      router.replace("/projects/{project_id}/beams")
    }
  }

  <button class="ghost" on.click={await remove()}>"Remove"</button>
}

data OpeningRow {
  id: Text,
  name: Text,
  position: Int,
  width: Int,
  depth: Text,
  to_end: Int,
  to_neighbor: Int?,
}

OpeningRow is fields.Fields

view OpeningsTable(beam: Beam) {
  live columns = [
    data_table.column("name", "Opening"),
    data_table.column("position", "Center (mm)", width: 96),
    data_table.column("width", "Size (mm)", width: 96),
    data_table.column("depth", "Depth (mm)", width: 96, numeric: true),
    data_table.column("to_end", "Timber to nearer end", width: 120),
    data_table.column("to_neighbor", "Timber to nearest opening", width: 144),
  ]
  live table = data_table.table(
    rows_for(beam),
    row => row.id,
    @columns,
    default_sort: "position",
    is_paged: false,
  )

  <data_table.Table
    table={@table}
    label="Openings"
    empty="This beam has no joints or approved holes yet."
  />
}

fn rows_for(beam: Beam) -> List<OpeningRow> {
  var named: List<(Text, Opening, Text)> =
    beam.spec.joints.map(joint => (Text(joint.name), joint.opening, ""))
  for hole in beam.holes {
    name = "#{hole.number} {hole.trade.label}, {hole.stage.label.lower_ascii()}"
    named.push((name, hole.bore, hole.depth.text()))
  }

  var rows = List<OpeningRow>()
  for index, (name, opening, depth) in named {
    others = named[..index] + named[index + 1..]
    rows.push(OpeningRow {
      id: "{index}",
      name,
      position: opening.position,
      width: opening.width,
      depth,
      // A joint may reach an end or overlap another joint, which leaves no timber.
      to_end: max(0, min(problems.gap_to_start(opening), problems.gap_to_end(beam, opening))),
      to_neighbor: others.map(((_, other, _)) => max(0, problems.gap(opening, other))).min(),
    })
  }

  rows
}
