// Where a run's hole is in each of its beams.
import fields
import extra/data_table
import ../../share/depths { Course }
import ../../share/timber { Beam, Opening }

data Row { id: Text, beam: Text, center: Text, depth: Text }

Row is fields.Fields

pub view RunTable(beams: [Beam], run: Opening, course: Course) {
  live rows = beams.map(beam => Row {
    id: beam.id,
    beam: beam.spec.name,
    center: beam.spec.hole_for(run).map(hole => "{hole.position}") else "misses it",
    depth: course.depth_in(beam.spec).text(),
  })

  live columns = [
    data_table.column("beam", "Beam", sortable: false),
    data_table.column("center", "Center", sortable: false, numeric: true),
    data_table.column("depth", "Depth", sortable: false, numeric: true),
  ]

  // A long list has columns of a fixed width, which a phone cuts off. One page holds any run.
  live table =
    data_table.table(@rows, row => row.id, @columns, query: data_table.Query { page_size: 100 })

  <div class="run-table">
    // Three short columns fit on a phone, where they're easier to compare than cards.
    <data_table.Table table={@table} label="The hole in each beam" cards={false}/>
    <small class="muted">"In millimeters, from each beam's marked end and its top edge."</small>
  </div>
}
