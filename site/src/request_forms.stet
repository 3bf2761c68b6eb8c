// The screens where an installer asks for holes or changes a request. They check the hole as it's
// typed, and the server checks it again when it's sent.
import calls
import drafts
import editing { Draft }
import icons { Icon }
import router
import ../../share/depths { Course, Depth }
import ../../share/fit
import ../../share/lifecycle { Plan }
import ../../share/problems
import ../../share/suggest
import ../../share/timber { Beam, Millimeters, Opening }
import ../../src/beams
import ../../src/board { Card }
import ../../src/projects
import ../../src/requests
import ./beam_picker { BeamPicker }
import ./findings { Finding, Findings, Problems, StatusBadge }
import ./layout { Field, MeasureField, Shell }
import ./project_bar { ProjectBar }
import ./run_table { RunTable }
import ./wording { aside, spot }

view NewRequestScreen(project_id: Text) at "/projects/{project_id}/requests/new" in Shell {
  live project = await Server.projects.one(project_id)
  live all_beams = await Server.beams.list(project_id)
  live cards = await Server.board.cards(project_id)
  var draft = Draft<Plan>.blank()

  <ProjectBar project={@project}/>
  <h1>"Ask for holes"</h1>
  <form
    class="full-form"
    edits={edit @draft}
    key={project_id}
    on.submit={
      number = await Server.requests.send(project_id, form)
      form.reset()
      router.push("/projects/{project_id}/requests/{number}")
    }
  >
    <drafts.Autosave name="request"/>
    <PlanEditor project_id={project_id} plan={edit @draft} all_beams={@all_beams} cards={@cards}>
      <button class="primary">"Send request"</button>
      <button
        type="button"
        on.click={
          form.reset()
          router.push("/projects/{project_id}/requests")
        }
      >
        "Cancel"
      </button>
    </PlanEditor>
  </form>
}

view EditRequestScreen(
  project_id: Text,
  number: Int,
) at "/projects/{project_id}/requests/{number}/edit" in Shell {
  live project = await Server.projects.one(project_id)
  live card = await Server.board.card(project_id, number)
  live all_beams = await Server.beams.list(project_id)
  live cards = await Server.board.cards(project_id)
  live others = @cards.filter(other => other.number != number)
  live beams_without_it = @all_beams.map(beam => beam.without_hole(number))
  live may_change = @card.steps.has(:revise)
  live decision = calls.deciding_on(@card.version)
  var draft = Draft.of(@card.plan)

  <ProjectBar project={@project}/>
  <h1>"Change #{number}"</h1>

  // It can be approved while this is open. What's typed stays, in case that's taken back.
  if @card.status is :declined or not @may_change {
    <div class="card stack verdict">
      <div><StatusBadge status={@card.status}/></div>
      <Findings card={@card}/>
      if not @may_change { <p>"You can't change this request now."</p> }
    </div>
  }
  <form
    class="full-form"
    edits={edit @draft}
    key={number}
    on.submit={
      await Server.requests.revise(@decision.seen, form)
      router.push("/projects/{project_id}/requests/{number}")
    }
  >
    <drafts.Autosave name="request"/>
    <PlanEditor
      project_id={project_id}
      plan={edit @draft}
      all_beams={@beams_without_it}
      cards={@others}
    >
      <button class="primary" disabled={not @may_change}>"Send again"</button>
      <button
        type="button"
        on.click={
          form.reset()
          router.push("/projects/{project_id}/requests/{number}")
        }
      >
        "Cancel"
      </button>
    </PlanEditor>
  </form>
}

// `children` are the form's buttons.
view PlanEditor(
  project_id: Str,
  edit plan: Draft<Plan>,
  all_beams: [Beam],
  cards: [Card],
  children: view(),
) {
  live chosen = all_beams.filter(beam => @plan.beam_ids.any(id => id.value() == beam.id))

  // This is none while a depth or a fall is ticked and isn't filled in, which isn't mid-height.
  live course: Course? = if @plan.depth.is_on() and @plan.depth.value() is none {
    none
  } else {
    depths.course_through(@chosen, @plan.depth.value())
  }

  fn take_up(position: Millimeters, upstream: Millimeters?) {
    @plan.hole.position.set(position)
    if upstream is some(offered) { @plan.depth.upstream.set(offered) }
  }

  // A beam that the lead has just removed has no box left to untick.
  task drop_removed_beams {
    restart on @chosen

    @plan.beam_ids.retain(id => all_beams.any(beam => id.value() == beam.id))
  }

  <div class="plan">
    <div class="card stack panel">
      <Field label="What it's for" placeholder="Kitchen drain" value={edit @plan.purpose} required/>
      <div class="pair">
        <MeasureField label="Diameter" value={edit @plan.hole.width}/>
        <MeasureField label="Position" value={edit @plan.hole.position}/>
      </div>
      <DepthFields depth={edit @plan.depth} chosen={@chosen}/>
      <div class="stack verdict" role="status">
        if @course is none {
          <p class="muted">"Fill in the depth and any fall, or untick them for mid-height."</p>
        } else if @plan.hole.value() is some(run) and not @chosen.is_empty() {
          <LiveCheck
            chosen={@chosen}
            run={run}
            depth={@course?.depth}
            on.move={take_up(value.0, value.1)}
          />
        } else {
          <p class="muted">
            "Tick the beams. Then click in the drawing, or type the distance from the reference line to the hole's center."
          </p>
        }
      </div>
      <div class="row">children()</div>
    </div>
    <BeamPicker
      project_id={project_id}
      plan={edit @plan}
      all_beams={all_beams}
      chosen={@chosen}
      course={@course}
      cards={cards}
    />
    if @course is some(known) and @plan.hole.value() is some(run) and not @chosen.is_empty() {
      <div class="holes"><RunTable beams={@chosen} run={run} course={known}/></div>
    }
  </div>
}

view DepthFields(edit depth: Draft<Depth?>, chosen: [Beam]) {
  <label>
    <input type="checkbox" checked={edit @depth}/>"Give a depth, in place of mid-height"
  </label>
  if not @depth.is_on() { return }
  <MeasureField
    label="Depth"
    hint={
      if @depth.fall.is_on() {
        "From the top edge to the center, in the most upstream beam."
      } else {
        "From the top edge to the center."
      }
    }
    value={edit @depth.upstream}
  />
  <label><input type="checkbox" checked={edit @depth.fall}/>"Give it a fall"</label>
  if not @depth.fall.is_on() { return }
  <MeasureField label="Fall" unit="mm/m" value={edit @depth.fall.per_meter}/>
  <div>
    <label>
      "Toward"
      <select aria-label="Toward" value={edit @depth.fall.toward} required>
        <option value="">"Choose…"</option>
        <option value="higher">"Higher across" {aside(depths.downstream(chosen, :higher))}</option>
        <option value="lower">"Lower across" {aside(depths.downstream(chosen, :lower))}</option>
      </select>
    </label>
  </div>
}

view LiveCheck(chosen: [Beam], run: Opening, depth: Depth?, on.move: (Millimeters, Millimeters?)) {
  if fit.passes(chosen, run, depth) {
    <Finding
      tone="success"
      icon={icons.circle_check}
      text="Passes in {chosen.size.with_noun("beam", "beams")}."
    />
  } else {
    offer = suggest.offer(chosen, run, depth)
    <Problems found={problems.explain(chosen, run, depth)} offer={offer}/>
    if offer is :at(position, upstream) {
      <button type="button" on.click={on.move((position, upstream))}>
        "Use {spot(position, upstream)}"
      </button>
    }
  }
}
