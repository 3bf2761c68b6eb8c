// A slow model of one project, written from SPEC.md and NOTES.md. It shares the server's types and
// none of its functions. random_runs.tests compares the two.
import ../share/depths { Depth }
import ../share/lifecycle { Plan, Status, Step }
import ../share/suggest { Offer }
import ../share/timber { BeamSpec, HoleDepth, Millimeters, Opening }
import ../share/trades { Trade }

pub type Person = lead | paul | elke
pub type Stage = waiting | declined | approved | cut

pub data Wish {
  author: Person,
  trade: Trade,
  plan: Plan,
  history: List<(Step, Person, Text)>,  // with each step's note
  stage: Stage = :waiting,
  is_withdrawn: Bool = false,
  is_undrilled: Bool = false,    // So the lead has said.
  has_lost_place: Bool = false,  // An older release freed it, when it was withdrawn.
}

// A wish's number is one more than its index.
pub data Site {
  id: Text,
  crew: Map<Person, Trade> = Map(),
  beams: Map<Text, BeamSpec> = Map(),
  wishes: List<Wish> = [],
}

pub fn Site.is_seen_by(self, person: Person) -> Bool { person is :lead or @crew.has(person) }

pub fn Site.has_beam_called(self, name: Str) -> Bool {
  @beams.any((_, beam) => beam.name.lower_ascii() == name.lower_ascii())
}

// ## A request's steps

pub fn Wish.status(self) -> Status {
  match (@stage, @is_withdrawn) {
    (:waiting, false) => :waiting
    (:declined, false) => :declined
    (:approved, false) => :approved
    (:cut, false) => :cut
    (:waiting | :declined, true) => :withdrawn
    (:approved, true) if @is_undrilled => :not_drilled
    (:approved, true) => if @has_lost_place { :withdrawn_after_approval } else { :unsettled }
    (:cut, true) => :withdrawn_after_cut
  }
}

pub fn Wish.is_hole(self) -> Bool {
  @stage is :cut or (@stage is :approved and not @is_undrilled and not @has_lost_place)
}

pub fn Wish.is_waiting(self) -> Bool { @stage is :waiting and not @is_withdrawn }

pub fn Wish.is_ready_for(self, step: Step) -> Bool {
  match step {
    :send => false
    :revise => @stage is :waiting | :declined and not @is_withdrawn
    :approve | :decline => @is_waiting()
    :take_back => @stage is :approved and not @is_withdrawn
    :mark_cut => @stage is :approved
    :withdraw => not @is_withdrawn
    :mark_not_drilled => @stage is :approved and @is_withdrawn and not @is_undrilled
  }
}

pub fn Site.entitles(self, person: Person, wish: Wish, step: Step) -> Bool {
  if step is :revise | :withdraw {
    person == wish.author and @crew.has(person)
  } else {
    person is :lead
  }
}

pub fn Wish.take_step(edit self, step: Step, person: Person, note: Str) {
  @history.push((step, person, note))
  match step {
    :send | :revise | :take_back => @stage = :waiting
    :approve => @stage = :approved
    :decline => @stage = :declined
    :mark_cut => @stage = :cut
    :withdraw => @is_withdrawn = true
    :mark_not_drilled => @is_undrilled = true
  }
}

// The lead approves these one after another, apart from any that couldn't be approved by itself.
// Each comes with how many steps it had taken when they saw it. Returns those that were approved.
pub fn Site.approve_all(edit self, shown: [(Int, Int)]) -> List<Int> {
  var approved = List<Int>()
  for (number, steps) in shown {
    wish = @wishes[number - 1]
    if wish.history.size == steps and wish.is_waiting() and @is_free(number, wish.plan) {
      @wishes[number - 1].take_step(:approve, :lead, "")
      approved.push(number)
    }
  }

  approved
}

// ## Geometry

// Halves are exact in floating point.
fn edges(position: Int, width: Int) -> (F64, F64) {
  (F64(position) - F64(width) / 2.0, F64(position) + F64(width) / 2.0)
}

fn crowds(position: Int, width: Int, other: Opening, spacing: Int) -> Bool {
  (left, right) = edges(position, width)
  (other_left, other_right) = edges(other.position, other.width)
  left < other_right + F64(spacing) and other_left < right + F64(spacing)
}

// How deep the plan's hole is in one of its beams. It's the deepest that a fall from any of them
// would make it.
pub fn Site.depth_in(self, plan: Plan, id: Str) -> HoleDepth {
  depth = plan.depth else return :mid_height
  fall = depth.fall else return :at(depth.upstream)
  here = @beams.get(id)?.across else return :unknown
  var deepest = 0.0
  for other in plan.beam_ids {
    there = @beams.get(other)?.across else return :unknown
    distance = if fall.toward is :higher { here - there } else { there - here }
    deepest = max(deepest, F64(distance * fall.per_meter) / 1000.0)
  }

  :at(depth.upstream + ((deepest + 0.5).floor().to_int() else panic("it's small")))
}

fn Site.is_within_edges(self, plan: Plan) -> Bool {
  for id in plan.beam_ids {
    beam = @beams.get(id) else return false
    if beam.limits.edge_distance is none and plan.depth is none { continue }
    least = F64(beam.limits.edge_distance else return false)
    center = match @depth_in(plan, id) {
      :mid_height => F64(beam.height) / 2.0
      :at(depth) => F64(depth)
      :unknown => return false
    }

    radius = F64(plan.hole.width) / 2.0
    if center - radius < least or center + radius > F64(beam.height) - least { return false }
  }

  true
}

// Whether a plan has a fall, and two of its beams have the same across.
pub fn Site.is_level(self, plan: Plan) -> Bool {
  if plan.depth?.fall is none { return false }
  acrosses =
    @beams.keys().filter(id => plan.beam_ids.has(id)).filter_map(id => @beams.get(id)?.across)
  Set.of(acrosses).size < acrosses.size
}

// Whether wish `number` could be sent or approved with this plan.
pub fn Site.is_free(self, number: Int, plan: Plan) -> Bool {
  @has_room(number, plan) and not @is_level(plan)
}

// This is all that's asked of one that has been approved.
pub fn Site.has_room(self, number: Int, plan: Plan) -> Bool {
  @is_within_edges(plan) and @is_free_along(number, plan, plan.hole.position)
}

fn Site.is_free_along(self, number: Int, plan: Plan, position: Int) -> Bool {
  width = plan.hole.width
  for id in plan.beam_ids {
    beam = @beams.get(id) else return false
    center = position - beam.start
    (left, right) = edges(center, width)
    (end_distance, spacing) = (beam.limits.end_distance, beam.limits.spacing)
    if width > beam.limits.max_diameter { return false }
    if left < F64(end_distance) or right > F64(beam.length - end_distance) { return false }
    if beam.joints.any(joint => crowds(center, width, joint.opening, spacing)) { return false }
    for index, other in @wishes {
      if index + 1 == number or not other.is_hole() or not other.plan.beam_ids.has(id) { continue }
      if crowds(position, width, other.plan.hole, spacing) { return false }
    }
  }

  true
}

// No beam ends further from the reference line, or is higher.
pub const longest = 3600
const highest = 300

pub fn Site.nearest_free(self, number: Int, plan: Plan) -> Int? {
  for distance in 0..longest {
    for position in [plan.hole.position - distance, plan.hole.position + distance] {
      if @is_free_along(number, plan, position) { return position }
    }
  }

  none
}

pub fn Site.nearest_depth(self, plan: Plan) -> Int? {
  wanted = try plan.depth
  if @is_level(plan) { return none }
  var passing = List<Int>(), probe = copy plan
  for upstream in 1..=highest {
    probe.depth = Depth { ..wanted, upstream }
    if @is_within_edges(probe) { passing.push(upstream) }
  }

  passing.min_by(depth => (depth - wanted.upstream).abs())
}

pub fn Site.offer(self, number: Int, plan: Plan) -> Offer {
  (position, depth) = (@nearest_free(number, plan), @nearest_depth(plan))
  if plan.depth is not none and depth is none {
    return if position is none { :neither } else { :no_depth }
  }

  if plan.depth is none and not @is_within_edges(plan) { return :no_position }
  :at(position else return :no_position, depth.map(it => Millimeters(it)))
}

// Whether an edit of the beams moves a hole that's cut or could be, or takes a measure from it.
pub fn Site.has_moved_a_hole(self, before: Site) -> Bool {
  @wishes.any(
    wish => wish.stage is :approved | :cut and wish.plan.beam_ids.any(id => {
      @beams.get(id)?.start != before.beams.get(id)?.start
        or @depth_in(wish.plan, id) != before.depth_in(wish.plan, id)
        or (wish.plan.depth is not none and @beams.get(id)?.limits.edge_distance is none)
    })
  )
}

// The wishes with a status that would keep this one from passing, if they were holes.
pub fn Site.rivals(self, number: Int, status: Status) -> List<Int> {
  plan = @wishes[number - 1].plan
  var rivals = List<Int>()
  for index, other in @wishes {
    if other.status() != status { continue }
    var imagined = copy self
    imagined.wishes[index].stage = :cut
    if not imagined.is_free(number, plan) { rivals.push(index + 1) }
  }

  rivals
}

pub fn Site.do_all_holes_pass(self) -> Bool {
  for index, wish in @wishes {
    if wish.is_hole() and not @has_room(index + 1, wish.plan) { return false }
  }

  true
}
