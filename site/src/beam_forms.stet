// The screens where the lead adds beams and edits one.
import drafts
import editing { Draft }
import icons { Icon }
import router
import ../../share/series
import ../../share/timber { Beam, BeamSpec, Joint, Offset }
import ../../src/beams
import ../../src/projects
import ./drawing { BeamDrawing, Ruler }
import ./layout { Field, MeasureField, Shell }
import ./project_bar { ProjectBar }

// The count and the step are in the draft so that they're kept with the rest.
data NewBeams { beam: BeamSpec, count: series.Count = 1, step: Offset? = none }

view NewBeamsScreen(project_id: Text) at "/projects/{project_id}/beams/new" in Shell {
  live project = await Server.projects.one(project_id)
  var draft = Draft<NewBeams>.blank()

  fn add(typed: NewBeams) {
    await Server.beams.add(project_id, typed.beam, typed.count, step: typed.step)
  }

  <ProjectBar project={@project}/>
  <h1>"Add beams"</h1>
  <form
    class="full-form"
    edits={edit @draft}
    key={project_id}
    on.submit={
      await add(form)
      form.reset()
      router.push("/projects/{project_id}/beams")
    }
  >
    <BeamFields project_id={project_id} beam={edit @draft.beam}>
      <div>
        <label>
          "How many"
          <input aria-label="How many" type="number" value={edit @draft.count} required/>
          <small>"D1 and 6 make D1 to D6."</small>
        </label>
      </div>
      <MeasureField
        label="Step"
        hint="Optional. Each beam lies this much further across."
        is_optional={true}
        value={edit @draft.step}
      />
    </BeamFields>
    <drafts.Autosave name="beam"/>
    <footer>
      <button class="primary">"Add to project"</button>
      <button
        type="button"
        on.click={
          form.reset()
          router.push("/projects/{project_id}/beams")
        }
      >
        "Cancel"
      </button>
    </footer>
  </form>
}

view EditBeamScreen(
  project_id: Text,
  id: Text,
) at "/projects/{project_id}/beams/{id}/edit" in Shell {
  live project = await Server.projects.one(project_id)
  live beam = await Server.beams.one(project_id, id)
  var draft = Draft.of(@beam.spec)

  <ProjectBar project={@project}/>
  <h1>"Edit {@beam.spec.name}"</h1>
  <form
    class="full-form"
    edits={edit @draft}
    key={id}
    on.submit={
      await Server.beams.update(project_id, id, form)
      router.push("/projects/{project_id}/beams/{id}")
    }
  >
    <BeamFields project_id={project_id} beam={edit @draft} holes={@beam.holes}/>
    <drafts.Autosave name="beam"/>
    <footer>
      <button class="primary">"Save"</button>
      <button
        type="button"
        on.click={
          form.reset()
          router.push("/projects/{project_id}/beams/{id}")
        }
      >
        "Cancel"
      </button>
    </footer>
  </form>
}

view BeamFields(
  project_id: Str,
  edit beam: Draft<BeamSpec>,
  holes: List<timber.Hole> = [],
  children: view(),
) {
  <div class="fields">
    <Field label="Name" placeholder="D1" value={edit @beam.name} required/>
    <Field
      label="Assembly"
      placeholder="Ground floor ceiling"
      value={edit @beam.assembly}
      required
    />
    <MeasureField label="Length" value={edit @beam.length}/>
    <MeasureField label="Height" value={edit @beam.height}/>
  </div>
  if not holes.is_empty() {
    <p class="muted">
      "Its name is fixed while a hole holds a place in it, since the workshop finds a beam by its name. Only the name's case and spare spaces can change."
    </p>
  }
  <h2>"Place in the building"</h2>
  <div class="fields">
    <MeasureField
      label="Start"
      hint="From the reference line to the marked end."
      value={edit @beam.start}
    />
    <MeasureField
      label="Across"
      hint="Optional. Where it lies across its ceiling, which a fall needs."
      is_optional={true}
      value={edit @beam.across}
    />
    children()
  </div>
  <h2>"Limits for holes"</h2>
  <div class="fields">
    <MeasureField label="Largest diameter" value={edit @beam.limits.max_diameter}/>
    <MeasureField
      label="Distance from the ends"
      hint="From each end to a hole's edge."
      value={edit @beam.limits.end_distance}
    />
    <MeasureField
      label="Spacing"
      hint="From a hole's edge to the next opening's."
      value={edit @beam.limits.spacing}
    />
    <MeasureField
      label="Edge distance"
      hint="Optional. The least timber above and below a hole, which a depth needs."
      is_optional={true}
      value={edit @beam.limits.edge_distance}
    />
  </div>
  <JointFields joints={edit @beam.joints}/>
  if @beam.value() is some(typed) {
    preview = Beam { id: "", spec: typed, holes }
    <div>
      <BeamDrawing project_id={project_id} beam={preview} span={drawing.span_of([preview])}/>
      <Ruler span={drawing.span_of([preview])}/>
    </div>
  }
}

view JointFields(edit joints: Draft<List<Joint>>) {
  <hgroup>
    <h2>"Joints"</h2>
    <p>
      "The workshop's own openings, such as mortises and bolt holes, measured from the marked end. Holes keep their spacing from these too."
    </p>
  </hgroup>
  for index, _joint in @joints {
    <div class="fields">
      <Field
        label="Joint {index + 1}"
        placeholder="Mortise"
        value={edit @joints[index].name}
        required
      />
      <MeasureField
        label="Center of joint {index + 1}"
        value={edit @joints[index].opening.position}
      />
      <MeasureField label="Width of joint {index + 1}" value={edit @joints[index].opening.width}/>
      <button
        type="button"
        class="ghost"
        aria-label="Remove joint {index + 1}"
        on.click={_ = @joints.remove(index)}
      >
        "Remove"
      </button>
    </div>
  }
  <div>
    <button type="button" on.click={@joints.add().id.set(Random.below(1 << 50))}>
      <Icon name={icons.plus}/>"Add a joint"
    </button>
  </div>
}
