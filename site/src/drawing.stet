// Beams drawn from the side, to scale. One unit of each SVG is a millimeter.
import ../../share/timber { Beam, Joint, Opening }
import ../../share/trades { Trade }

pub table Look | label: Str {
  cut          | "cut"
  unsettled    | "withdrawn but may have been drilled"
  approved     | "approved"
  waiting      | "waiting"
  blocked      | "blocked"
}

// A request's hole, as it's drawn in one beam.
pub data Mark { key number: Int, trade: Trade, opening: Opening, look: Look }

pub data Assembly { key name: Text, beams: List<Beam> }

pub fn assemblies(beams: [Beam]) -> List<Assembly> {
  var by_name = Map<Text, List<Beam>>()
  for beam in beams { by_name.get_or_insert(beam.spec.assembly, []).push(beam) }

  by_name.map((name, members) => Assembly { name, beams: members })
}

// The length that fills a drawing's width. Beams that share it have their positions lined up.
pub fn span_of(beams: [Beam]) -> Int {
  beams.map(beam => max(Int(beam.spec.length), 8 * beam.spec.height)).max() else 1000
}

pub fn percent(length: Int, span: Int) -> F64 { 100.0 * F64(length) / F64(span) }

// `others` are drawn beside the beam's own holes, and `children` inside its SVG.
pub view BeamDrawing(
  project_id: Str,
  beam: Beam,
  span: Int,
  others: [Mark] = [],
  children: view(),
) {
  live height = beam.spec.height
  live end_zone = min(beam.spec.limits.end_distance, beam.spec.length)
  live marks = (marks_in(beam) + others).sorted_by(mark => mark.opening.position)

  <div class="beam-drawing">
    <Tags project_id={project_id} marks={@marks} span={span}/>
    <svg viewBox="0 0 {span} {@height}" role="img" aria-label="Drawing of {beam.spec.name}">
      <rect class="timber" width={beam.spec.length} height={@height}/>
      <rect class="end-zone" width={@end_zone} height={@height}/>
      <rect class="end-zone" x={beam.spec.length - @end_zone} width={@end_zone} height={@height}/>
      for joint in beam.spec.joints { <JointShape joint={joint} height={@height}/> }
      for mark in @marks {
        <circle
          class="hole {mark.trade.name} {mark.look.name}"
          cx={mark.opening.position}
          cy={F64(@height) / 2.0}
          r={F64(mark.opening.width) / 2.0}
        />
      }
      children()
    </svg>
  </div>
}

fn marks_in(beam: Beam) -> List<Mark> {
  beam.holes.map(hole => Mark {
    number: hole.number,
    trade: hole.trade,
    opening: hole.opening,
    look: match hole.stage {
      :approved => :approved
      :unsettled => :unsettled
      :cut => :cut
    },
  })
}

view JointShape(joint: Joint, height: Int) {
  <rect
    class="joint"
    x={F64(joint.opening.position) - F64(joint.opening.width) / 2.0}
    y={F64(height) * 0.2}
    width={joint.opening.width}
    height={F64(height) * 0.6}
    data-tip="{joint.name}, {joint.opening.width} mm wide at {joint.opening.position} mm"
  />
}

// Picks out one position in a BeamDrawing.
pub view CenterLine(position: Int, height: Int) {
  <line class="center-line" x1={position} x2={position} y1="0" y2={height + height / 5}/>
}

// Each hole's number, above it. A tag's box reaches to the next hole, but is never narrower than
// the tag, so crowded tags push each other aside and don't overlap.
view Tags(project_id: Str, marks: [Mark], span: Int) {
  <div class="tags">
    <span style.width="{percent(marks.first()?.opening.position else span, span)}%"></span>
    for index, mark in marks {
      next: Int = marks.get(index + 1)?.opening.position else span
      <span style.width="{percent(next - mark.opening.position, span)}%">
        <a
          class="tag {mark.trade.name} {mark.look.name}"
          href="/projects/{project_id}/requests/{mark.number}"
          data-tip="{mark.trade.label}, Ø {mark.opening.width} at {mark.opening.position} mm, {mark.look.label}"
        >
          {mark.number}
        </a>
      </span>
    }
  </div>
}

// One line of a drawing of several beams, with its label on the left.
pub view DrawingRow(label: view(), children: view(), ...div) {
  <div class="drawing-row" ...><div class="row-label">label()</div><div>children()</div></div>
}

pub view Ruler(span: Int) {
  live step = [100, 200, 500, 1000, 2000].first_where(it => span <= 8 * it) else 5000

  <div class="ruler" aria-hidden="true">
    for tick in 0..=span / @step {
      <span style.left="{percent(tick * @step, span)}%">{tick * @step}</span>
    }
  </div>
}

pub view Legend() {
  <ul class="legend" aria-label="Legend">
    for trade in Trade.all { <li><i class="{trade.name} swatch"></i>{trade.label}</li> }
    <li><i class="tag waiting"></i>"Waiting"</li>
    <li><i class="tag blocked"></i>"Doesn't pass"</li>
    <li><i class="tag approved"></i>"Approved"</li>
    <li><i class="tag unsettled"></i>"Withdrawn but may have been drilled"</li>
    <li><i class="tag cut"></i>"Cut"</li>
    <li><i class="swatch joint"></i>"Joint"</li>
    <li><i class="swatch end-zone"></i>"Too near an end"</li>
  </ul>
}
