// A project's beams, which the lead lists.
import calls { Edit, Seen }
import server/backend { Staff, Tx, User }
import ../share/problems
import ../share/series
import ../share/timber { Beam, BeamSpec, Label, Offset, largest_measure }
import ./beam_names
import ./state { Request, State, Viewer }

export query list(user: User, db: State, project_id: Text) -> List<Beam> {
  claim if succeeds { db.are_its_beams(project_id, result) }

  db.beams_of(db.viewer(user, project_id))
}

export query one(user: User, db: State, project_id: Text, id: Text) -> Beam {
  db.beam(db.viewer(user, project_id), id)
}

// Adds `count` beams, whose names count on from the one that's given. They're alike, except that
// each lies `step` further across.
export mutation add(
  _: Staff,
  edit db: State,
  edit tx: Tx,
  project_id: Text,
  beam: BeamSpec,
  count: series.Count,
  step: Offset? = none,
) {
  lead = db.actor(tx, project_id)
  tidied = tidy(beam)
  spec before = db
  for index, text in series.names(tidied.name, count) {
    invariant db.has_only_gained_beams(before)

    name = Label.of(text) else fail calls.invalid("“{text}” is too long a name.", field: "name")
    across = across_in_row(tidied, index, step)
    (id, added) = (tx.new_id(), BeamSpec { ..copy tidied, name, across })
    check_shape(added)
    check_name_is_free(db, lead, id, name)
    db.add_beam(lead, id, added)
  }
}

export mutation update(
  _: Staff,
  edit db: State,
  edit tx: Tx,
  project_id: Text,
  id: Text,
  change: Edit<BeamSpec>,
) -> BeamSpec {
  lead = db.actor(tx, project_id)
  beam = tidy(change.over(db.beam(lead, id).spec))
  save(edit db, lead, id, beam)
  beam
}

export mutation remove(_: Staff, edit db: State, edit tx: Tx, project_id: Text, seen: Seen<Beam>) {
  lead = db.actor(tx, project_id)
  seen.check_unchanged(db.beam(lead, seen.value.id))
  if db.is_requested(lead, seen.value.id) {
    fail calls.invalid("A request goes through this beam, so it can't be removed.")
  }

  db.remove_beam(lead, seen.value.id)
}

fn across_in_row(first: BeamSpec, index: Int, step: Offset?) -> Offset? {
  distance = step else return first.across
  from = first.across
    else fail calls.invalid("A step needs an across for the first beam.", field: "across")
  Offset.of(from + index * distance) else fail calls.invalid(
    "The last beam would lie more than {largest_measure} mm across.",
    field: "step",
  )
}

fn save(edit db: State, lead: Viewer, id: Str, beam: BeamSpec) {
  check_shape(beam)
  if not db.may_be_named(lead, id, beam.name) {
    fail calls.invalid(why_name_is_fixed(db.beam(lead, id)), field: "name")
  }

  check_name_is_free(db, lead, id, beam.name)

  // A refusal undoes this, as it does all of a mutation.
  before = copy db
  db.put_beam(lead, id, beam)
  if db.first_moved(before, lead, id) is some(number) {
    fail calls.invalid(why_hole_is_fixed(beam, number, db.request(lead, number)))
  }

  if not db.suits_its_holes(lead, id, beam) {
    fail calls.invalid(why_not(Beam { ..before.beam(lead, id), spec: beam }))
  }
}

fn why_hole_is_fixed(edited: BeamSpec, number: Int, request: Request) -> Text {
  named = "request #{number} ({request.status.label.lower_ascii()})"
  if request.plan.depth is not none and edited.limits.edge_distance is none {
    return "{edited.name} needs an edge distance, for the depth of {named}."
  }

  if request.plan.depth?.fall is not none and edited.across is none {
    return "{edited.name} needs an across, for the fall of {named}."
  }

  "That would move a hole of {named}. A hole stays where it was approved while it's cut or can be marked as cut."
}

fn why_name_is_fixed(beam: Beam) -> Text {
  hole = beam.holes.first() else panic("only a hole fixes a beam's name")
  "{beam.spec.name} can't be renamed, because {problems.name_of(hole)} holds a place in it, and the workshop finds a beam by its name."
}

// Explains the first hole that would stop passing in a changed beam.
fn why_not(beam: Beam) -> Text {
  for hole in beam.holes {
    found = problems.problem_in(beam.without_hole(hole.number), hole.bore)
      else problems.edge_problem(beam.spec, hole.bore.width, hole.depth)
    if found is some(problem) {
      aside = if hole.stage is :unsettled { " ({hole.stage.label.lower_ascii()})" } else { "" }
      return "Hole #{hole.number}{aside} would no longer pass. {beam.spec.name}: {problem}"
    }
  }

  "One of its holes would no longer pass."
}

fn check_shape(beam: BeamSpec) {
  if beam.limits.max_diameter >= beam.height {
    fail calls.invalid(
      "A hole has to be smaller than the beam's height.",
      field: "limits.max_diameter",
    )
  }

  if beam.start + beam.length > largest_measure {
    fail calls.invalid(
      "A beam has to end within {largest_measure} mm of the reference line.",
      field: "start",
    )
  }

  if beam.joints.first_where(it => it.opening.position > beam.length) is some(joint) {
    fail calls.invalid("The joint “{joint.name}” is past the end of the beam.")
  }

  if Set.of(beam.joints.map(joint => joint.id)).size < beam.joints.size {
    fail calls.invalid("A joint is listed twice.")
  }
}

// Beams are told apart by name and grouped by assembly, so what looks the same has to be the same.
fn tidy(take beam: BeamSpec) -> BeamSpec {
  beam.name = tidy_label(beam.name, "name")
  beam.assembly = tidy_label(beam.assembly, "assembly")
  beam
}

fn tidy_label(typed: Str, field: Str) -> Label {
  Label.of(beam_names.as_shown(typed))
    else fail calls.invalid("Enter a name of up to 40 characters.", field: field)
}

// The workshop finds a beam by its name, so two with the same one could get each other's holes.
fn check_name_is_free(db: State, lead: Viewer, id: Str, name: Str) {
  key = beam_names.key(name)
  for (other_id, other) in db.beam_specs(lead) {
    if other_id != id and beam_names.key(other.name) == key {
      fail calls.invalid("This project already has a beam called {other.name}.", field: "name")
    }
  }
}
