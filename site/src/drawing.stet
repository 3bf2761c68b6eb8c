// Beams drawn from the side, to scale. One unit of each SVG is a millimeter, and its x is measured
// from the reference line.
import ../../share/lifecycle { Stage }
import ../../share/timber { Beam, BeamSpec, HoleDepth, Joint }
import ../../share/trades { Trade }
import ./marks { Mark, placed_marks }

pub data Assembly { key name: Text, beams: List<Beam> }

pub fn assemblies(beams: [Beam]) -> List<Assembly> {
  var by_name = Map<Text, List<Beam>>()
  for beam in beams { by_name.get_or_insert(beam.spec.assembly, []).push(beam) }

  by_name.map((name, members) => Assembly { name, beams: members })
}

// The positions that fill a drawing's width. Beams that share it have their runs lined up.
pub data Span { first: Int, length: Int }

pub fn span_of(beams: [Beam]) -> Span {
  first: Int = beams.map(beam => beam.spec.start).min() else 0
  lengths = beams.map(beam => max(beam.spec.start + beam.spec.length - first, 8 * beam.spec.height))
  Span { first, length: lengths.max() else 1000 }
}

fn Span.last(self) -> Int { @first + @length }

pub fn Span.has(self, position: Int) -> Bool { @first <= position <= @last() }

// How much of the drawing's width lies between two positions.
fn Span.percent(self, from: Int, to: Int) -> F64 { 100.0 * F64(to - from) / F64(@length) }

// A hole isn't drawn if its depth is unknown, or is below its beam, where it would cover the next.
pub fn y_of(depth: HoleDepth, height: Int) -> F64? {
  match depth {
    :mid_height => F64(height) / 2.0
    :at(down) if down <= height => F64(down)
    else => none
  }
}

// `others` are drawn beside the beam's own holes, and `children` inside its SVG.
pub view BeamDrawing(
  project_id: Str,
  beam: Beam,
  span: Span,
  others: [Mark] = [],
  children: view(),
) {
  live height = beam.spec.height
  live start = beam.spec.start
  live end_zone = min(beam.spec.limits.end_distance, beam.spec.length)
  live marks = (placed_marks(beam) + others)
    .filter(mark => span.has(mark.position))
    .sorted_by(mark => mark.position)

  <div class="beam-drawing">
    <Tags project_id={project_id} marks={@marks} span={span}/>
    <svg
      viewBox="{span.first} 0 {span.length} {@height}"
      role="img"
      aria-label="Drawing of {beam.spec.name}"
    >
      <rect class="timber" x={@start} width={beam.spec.length} height={@height}/>
      <rect class="end-zone" x={@start} width={@end_zone} height={@height}/>
      <rect
        class="end-zone"
        x={@start + beam.spec.length - @end_zone}
        width={@end_zone}
        height={@height}
      />
      for joint in beam.spec.joints { <JointShape joint={joint} beam={beam.spec}/> }
      for mark in @marks {
        y = y_of(mark.depth, @height) else continue
        <circle
          class="hole {mark.trade.name} {mark.look.css_class()}"
          cx={mark.position}
          cy={y}
          r={F64(mark.diameter) / 2.0}
        />
      }
      children()
    </svg>
  </div>
}

view JointShape(joint: Joint, beam: BeamSpec) {
  <rect
    class="joint"
    x={F64(beam.start + joint.opening.position) - F64(joint.opening.width) / 2.0}
    y={F64(beam.height) * 0.2}
    width={joint.opening.width}
    height={F64(beam.height) * 0.6}
    data-tip="{joint.name}, {joint.opening.width} mm wide at {joint.opening.position} mm from the marked end"
  />
}

// Picks out one position in a BeamDrawing.
pub view CenterLine(position: Int, height: Int) {
  <line class="center-line" x1={position} x2={position} y1="0" y2={height + height / 5}/>
}

// Each hole's number, above it. A tag's box reaches to the next hole, but is never narrower than
// the tag, so crowded tags push each other aside and don't overlap.
view Tags(project_id: Str, marks: [Mark], span: Span) {
  <div class="tags">
    <span style.width="{span.percent(span.first, marks.first()?.position else span.last())}%"></span>
    for index, mark in marks {
      next = marks.get(index + 1)?.position else span.last()
      depth = if mark.depth is :at(given) { ", depth {given} mm" } else { "" }
      <span style.width="{span.percent(mark.position, next)}%">
        <a
          class="tag {mark.trade.name} {mark.look.css_class()}"
          href="/projects/{project_id}/requests/{mark.number}"
          data-tip="{mark.trade.label}, Ø {mark.diameter} at {mark.position} mm{depth}, {mark.look.words()}"
        >
          {mark.number}
        </a>
      </span>
    }
  </div>
}

// One line of a drawing of several beams, with its label on the left.
pub view DrawingRow(label: view(), children: view(), ...div) {
  <div class="drawing-row" ...><div class="row-label">label()</div><div>children()</div></div>
}

pub view Ruler(span: Span) {
  live step = [100, 200, 500, 1000, 2000].first_where(it => span.length <= 8 * it) else 5000

  <div class="ruler" aria-hidden="true">
    for tick in span.first.ceil_div(@step)..=span.last() / @step {
      <span style.left="{span.percent(span.first, tick * @step)}%">{tick * @step}</span>
    }
  </div>
}

pub view Legend() {
  <ul class="legend" aria-label="Legend">
    for trade in Trade.all { <li><i class="{trade.name} swatch"></i>{trade.label}</li> }
    <li><i class="tag waiting"></i>"Waiting"</li>
    <li><i class="tag blocked"></i>"Doesn't pass"</li>
    for stage in Stage.all { <li><i class="tag {stage.name}"></i>{stage.label}</li> }
    <li><i class="swatch joint"></i>"Joint"</li>
    <li><i class="swatch end-zone"></i>"Too near an end"</li>
  </ul>
}
