// A slow model of one project, written from SPEC.md and NOTES.md. It shares the server's types and
// none of its functions. random_runs.tests compares the two.
import ../share/lifecycle { Plan, Status, Step }
import ../share/timber { BeamSpec, Opening }
import ../share/trades { Trade }

pub type Person = lead | paul | elke
pub type Stage = waiting | declined | approved | cut

pub data Wish {
  author: Person,
  trade: Trade,
  plan: Plan,
  history: List<(Step, Person, Text)>,  // with each step's note
  stage: Stage = :waiting,
  is_withdrawn: Bool = false,
  is_undrilled: Bool = false,    // So the lead has said.
  has_lost_place: Bool = false,  // An older release freed it, when it was withdrawn.
}

// A wish's number is one more than its index.
pub data Site {
  id: Text,
  crew: Map<Person, Trade> = Map(),
  beams: Map<Text, BeamSpec> = Map(),
  wishes: List<Wish> = [],
}

pub fn Site.is_seen_by(self, person: Person) -> Bool { person is :lead or @crew.has(person) }

pub fn Site.has_beam_called(self, name: Str) -> Bool {
  @beams.any((_, beam) => beam.name.lower_ascii() == name.lower_ascii())
}

// ## A request's steps

pub fn Wish.status(self) -> Status {
  match (@stage, @is_withdrawn) {
    (:waiting, false) => :waiting
    (:declined, false) => :declined
    (:approved, false) => :approved
    (:cut, false) => :cut
    (:waiting | :declined, true) => :withdrawn
    (:approved, true) if @is_undrilled => :not_drilled
    (:approved, true) => if @has_lost_place { :withdrawn_after_approval } else { :unsettled }
    (:cut, true) => :withdrawn_after_cut
  }
}

pub fn Wish.is_hole(self) -> Bool {
  @stage is :cut or (@stage is :approved and not @is_undrilled and not @has_lost_place)
}

pub fn Wish.is_waiting(self) -> Bool { @stage is :waiting and not @is_withdrawn }

pub fn Wish.is_ready_for(self, step: Step) -> Bool {
  match step {
    :send => false
    :revise => @stage is :waiting | :declined and not @is_withdrawn
    :approve | :decline => @is_waiting()
    :take_back => @stage is :approved and not @is_withdrawn
    :mark_cut => @stage is :approved
    :withdraw => not @is_withdrawn
    :mark_not_drilled => @stage is :approved and @is_withdrawn and not @is_undrilled
  }
}

pub fn Site.entitles(self, person: Person, wish: Wish, step: Step) -> Bool {
  if step is :revise | :withdraw {
    person == wish.author and @crew.has(person)
  } else {
    person is :lead
  }
}

pub fn Wish.take_step(edit self, step: Step, person: Person, note: Str) {
  @history.push((step, person, note))
  match step {
    :send | :revise | :take_back => @stage = :waiting
    :approve => @stage = :approved
    :decline => @stage = :declined
    :mark_cut => @stage = :cut
    :withdraw => @is_withdrawn = true
    :mark_not_drilled => @is_undrilled = true
  }
}

// ## Geometry

// Halves are exact in floating point.
fn edges(position: Int, width: Int) -> (F64, F64) {
  (F64(position) - F64(width) / 2.0, F64(position) + F64(width) / 2.0)
}

fn crowds(position: Int, width: Int, other: Opening, spacing: Int) -> Bool {
  (left, right) = edges(position, width)
  (other_left, other_right) = edges(other.position, other.width)
  left < other_right + F64(spacing) and other_left < right + F64(spacing)
}

// Whether wish `number` could have this plan, at this position.
pub fn Site.is_free(self, number: Int, plan: Plan, position: Int) -> Bool {
  width = plan.hole.width
  (left, right) = edges(position, width)
  for id in plan.beam_ids {
    beam = @beams.get(id) else return false
    (end_distance, spacing) = (beam.limits.end_distance, beam.limits.spacing)
    if width > beam.limits.max_diameter { return false }
    if left < F64(end_distance) or right > F64(beam.length - end_distance) { return false }
    if beam.joints.any(joint => crowds(position, width, joint.opening, spacing)) { return false }
    for index, other in @wishes {
      if index + 1 == number or not other.is_hole() or not other.plan.beam_ids.has(id) { continue }
      if crowds(position, width, other.plan.hole, spacing) { return false }
    }
  }

  true
}

pub const longest = 3000

pub fn Site.nearest_free(self, number: Int, plan: Plan) -> Int? {
  for distance in 0..longest {
    for position in [plan.hole.position - distance, plan.hole.position + distance] {
      if @is_free(number, plan, position) { return position }
    }
  }

  none
}

// The wishes with a status that would keep this one from passing, if they were holes.
pub fn Site.rivals(self, number: Int, status: Status) -> List<Int> {
  plan = @wishes[number - 1].plan
  var rivals = List<Int>()
  for index, other in @wishes {
    if other.status() != status { continue }
    var imagined = copy self
    imagined.wishes[index].stage = :cut
    if not imagined.is_free(number, plan, plan.hole.position) { rivals.push(index + 1) }
  }

  rivals
}

pub fn Site.do_all_holes_pass(self) -> Bool {
  for index, wish in @wishes {
    if wish.is_hole() and not @is_free(index + 1, wish.plan, wish.plan.hole.position) {
      return false
    }
  }

  true
}
