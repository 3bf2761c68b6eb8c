// The drawing in a request's form, where beams are ticked and the hole is placed.
import editing { Draft }
import ../../share/depths { Course }
import ../../share/fit
import ../../share/lifecycle { Plan }
import ../../share/suggest { Stretch }
import ../../share/timber { Beam, Millimeters, Opening }
import ../../src/board { Card }
import ./drawing { BeamDrawing, CenterLine, DrawingRow, Legend, Ruler, Span }
import ./layout { Empty }
import ./marks { waiting_marks }

pub view BeamPicker(
  project_id: Str,
  edit plan: Draft<Plan>,
  all_beams: [Beam],
  chosen: [Beam],
  course: Course?,  // none until a depth that's been begun is filled in
  cards: [Card],
) {
  live diameter = @plan.hole.width.value()
  live free: List<Stretch> = if @diameter is some(width)
      and not is_depth_refused(chosen, width, course) {
    suggest.free_stretches(chosen, width)
  } else {
    []
  }

  fn tick(beam: Beam) {
    if not @plan.beam_ids.any(id => id.value() == beam.id) { @plan.beam_ids.add().set(beam.id) }
  }

  <fieldset name="beam_ids" class="stack" aria-label="Beams">
    if all_beams.is_empty() {
      <Empty heading="No beams yet">"The workshop lead has to list them first."</Empty>
    }
    for assembly in drawing.assemblies(all_beams) {
      span = drawing.span_of(assembly.beams)
      <div>
        <div class="row">
          <h2>{assembly.name}</h2>
          <button
            type="button"
            class="small ghost"
            aria-label="Tick all of {assembly.name}"
            on.click={for beam in assembly.beams { tick(beam) }}
          >
            "Tick all"
          </button>
        </div>
        for beam in assembly.beams {
          is_chosen = chosen.any(other => other.id == beam.id)
          <DrawingRow>
            view label() {
              <label>
                <input type="checkbox" value={beam.id} checked={edit @plan.beam_ids}/>
                {beam.spec.name}
              </label>
            }
            <PointerArea
              span={span}
              is_chosen={is_chosen}
              on.point={
                tick(beam)
                @plan.hole.position.set(value)
              }
            >
              <BeamDrawing
                project_id={project_id}
                beam={beam}
                span={span}
                others={waiting_marks(cards, beam)}
              >
                if is_chosen {
                  <Proposal
                    beam={beam}
                    span={span}
                    run={@plan.hole.value()}
                    course={course}
                    is_level={chosen.any(other => depths.are_level(beam, other, course?.depth))}
                    free={@free}
                  />
                }
              </BeamDrawing>
            </PointerArea>
          </DrawingRow>
        }
        <DrawingRow><Ruler span={span}/></DrawingRow>
      </div>
    }
    <Legend/>
    <small class="muted">
      "Green shows where your hole's center passes in all of the ticked beams, at its depth."
    </small>
  </fieldset>
}

fn is_depth_refused(chosen: [Beam], width: Millimeters, course: Course?) -> Bool {
  course is some(known) and not depths.passes(chosen, width, known.depth)
}

// Reports the position that's clicked or dragged to. A finger only taps, so that it can still
// scroll.
view PointerArea(span: Span, is_chosen: Bool, on.point: Millimeters, children: view()) {
  var is_dragging = false

  fn point(event: PointerEvent) {
    if event.width <= 0.0 { return }
    position = F64(span.first) + event.x / event.width * F64(span.length)
    tens = (position / 10.0).round().to_int_clamped(1, timber.largest_measure / 10)
    on.point(10 * tens)
  }

  <div class="pointer-area" class.chosen={is_chosen}>
    children()
    <div
      class="target"
      aria-hidden="true"
      on.pointerdown={@is_dragging = event.button == 0}
      on.pointermove={if @is_dragging and not event.touch { point(event) }}
      on.pointercancel={@is_dragging = false}
      on.pointerup={
        if @is_dragging { point(event) }
        @is_dragging = false
      }
    ></div>
  </div>
}

view Proposal(
  beam: Beam,
  span: Span,
  run: Opening?,
  course: Course?,
  is_level: Bool,
  free: [Stretch],
) {
  live height = beam.spec.height

  for stretch in free key stretch.first {
    <rect
      class="free"
      x={stretch.first}
      width={max(1, stretch.last - stretch.first)}
      height={@height}
    />
  }
  if run is some(wanted) and span.has(wanted.position) {
    <CenterLine position={wanted.position} height={@height}/>
    if course is some(known) and drawing.y_of(known.depth_in(beam.spec), @height) is some(y) {
      <circle
        class="proposed"
        class.failing={
          is_level
            or not (fit.passes_through(beam, wanted) and known.passes_in(beam.spec, wanted.width))
        }
        cx={wanted.position}
        cy={y}
        r={F64(wanted.width) / 2.0}
      />
    }
  }
}
