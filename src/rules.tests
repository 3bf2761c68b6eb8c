// These tests break each rule on purpose. The mutations never do, so nothing else would notice if a
// rule were weakened or removed. The rules overlap, so each test names the one that has to refuse.
import ../share/depths { falling, joist_across }
import ../share/fit { joist, opening }

// Paul has three requests through B1 and B2. Number 1 is waiting at 1000, 2 is approved at 2000,
// and 3 is cut at 3000. Elke's number 4 is waiting at 2100, through B2 and B3.
fn sample_state() -> State {
  var sample = State {}
  sample.projects.put("barn", Project { name: "Barn" })
  sample.crew.put(("barn", "paul"), :plumbing)
  sample.crew.put(("barn", "elke"), :electrical)
  for name in ["B1", "B2", "B3"] {
    sample.beams.put(("barn", name), SavedBeam { spec: joist(name) })
  }

  sample.requests.put(("barn", 1), pauls(1000, :waiting))
  sample.requests.put(("barn", 2), pauls(2000, :approved))
  sample.requests.put(("barn", 3), pauls(3000, :cut))
  plan = Plan { purpose: "Lights", hole: opening(2100, 20), beam_ids: ["B3", "B2"] }
  sample.requests.put(("barn", 4), Request {
    author_id: "elke",
    trade: :electrical,
    plan,
    status: :waiting,
    history: [event(:send, "elke")],
  })

  sample
}

fn pauls(position: timber.Millimeters, status: Status) -> Request {
  plan = Plan { purpose: "Pipe", hole: opening(position, 60), beam_ids: ["B1", "B2"] }
  Request { author_id: "paul", trade: :plumbing, plan, status, history: [event(:send, "paul")] }
}

fn event(step: Step, user_id: Str) -> Event { Event { step, user_id, at: Moment.epoch() } }

// The sample, once number 1 has this status.
fn sample_with(status: Status) -> State {
  var sample = sample_state()
  change(edit sample, 1, it => { it.status = status })
  sample
}

fn change(edit db: State, number: Int, make_edit: fn(edit Request)) {
  expect db.requests.update(("barn", number), make_edit)
}

// Gives a request any status, moves it by `shift`, and writes any step in its history.
fn record(edit db: State, number: Int, user_id: Str, step: Step, status: Status, shift: Int = 0) {
  change(edit db, number, it => {
    it.status = status
    it.plan.hole.position += shift
    if shift != 0 { it.changes += 1 }
    it.history.push(event(step, user_id))
  })
}

// The first rule that an edit breaks.
fn broken_rule(before: State, user_id: Str, make_edit: fn(edit State)) -> Text? {
  role = if user_id == "lead" { Role.lead } else { Role.installer }
  var after = copy before, tx = saved_state.fake_tx(user_id, Moment.epoch(), role.rank())
  make_edit(edit after)
  saved_state.run_rules(before, after, edit tx)
  tx.broken_rule.map(error => "{error.text()}")
}

fn broken_by(user_id: Str, make_edit: fn(edit State)) -> Text? {
  broken_rule(sample_state(), user_id, make_edit)
}

// The first rule that's broken by a step of number 1.
fn broken_step(user_id: Str, from: Status, step: Step, to: Status, shift: Int = 0) -> Text? {
  broken_rule(sample_with(from), user_id, db => record(edit db, 1, user_id, step, to, shift: shift))
}

test "only a lead sets someone else's name" {
  expect broken_by(each("paul", "lead"), db => db.names.put("paul", "Paul")) is none
  expect broken_by("elke", db => db.names.put("paul", "Paul"))
    == "only a lead sets someone else's name"
}

test "only a lead sets up a project" {
  (who, rule) = each(("lead", none), ("paul", some("only a lead sets up a project")))
  expect broken_by(who, db => db.projects.put("barn", Project { name: "Shed" })) == rule
  expect broken_by(who, db => db.crew.put(("barn", "nora"), :plumbing)) == rule
  expect broken_by(who, db => db.beams.put(("barn", "b9"), SavedBeam { spec: joist("B9") })) == rule
}

test "a beam keeps its name while a hole holds a place in it" {
  rule = "a beam keeps its name while a hole holds a place in it"
  name: timber.Label = each("X3", "B 3", "b3", " B\u{ad}3")
  is_same = name is not "X3" | "B 3"
  for status in Status.all {
    before = sample_in_b3(status)
    is_fixed = status is :approved | :unsettled | :cut | :withdrawn_after_cut
    expect broken_rule(before, "lead", db => db.beams.put(("barn", "B3"), SavedBeam {
      spec: joist(name),
    })) == if is_fixed and not is_same { rule } else { none }
  }
}

// Number 4 goes through B3 alone, and has this status.
fn sample_in_b3(status: Status) -> State {
  var sample = sample_state()
  change(edit sample, 4, it => {
    it.status = status
    it.plan.beam_ids = ["B3"]
  })

  sample
}

test "once approved, a hole never moves in its beam" {
  rule = "once approved, a hole never moves in its beam"
  shifted = SavedBeam { spec: BeamSpec { ..joist("B3"), start: 1 } }
  for status in Status.all {
    expect broken_rule(sample_in_b3(status), "lead", db => db.beams.put(("barn", "B3"), shifted))
      == if status is :waiting | :declined | :withdrawn { none } else { rule }
  }
}

// B1 and B2 lie 1000 apart, with an edge distance of 60. Number 1 falls from 90 to 100 in them.
fn sample_with_drain(status: Status) -> State {
  var sample = sample_with(status)
  sample.beams.put(("barn", "B1"), SavedBeam { spec: joist_across("B1", 0).spec })
  sample.beams.put(("barn", "B2"), SavedBeam { spec: joist_across("B2", 1000).spec })
  change(edit sample, 1, it => { it.plan.depth = falling(90, 10) })
  sample
}

fn broken_by_editing(before: State, id: Str, make_edit: fn(edit BeamSpec)) -> Text? {
  broken_rule(before, "lead", db => {
    expect db.beams.update(("barn", id), beam => make_edit(edit beam.spec))
  })
}

test "once approved, a drain keeps its depth in every beam, and the measures that it needs" {
  id = each("B1", "B2")
  for status in Status.all {
    before = sample_with_drain(status)
    rule = if status is :waiting | :declined | :withdrawn {
      none
    } else {
      some("once approved, a hole never moves in its beam")
    }

    expect broken_by_editing(before, id, beam => { beam.across = 500 }) == rule
    expect broken_by_editing(before, id, beam => { beam.across = none }) == rule
    expect broken_by_editing(before, id, beam => { beam.limits.edge_distance = none }) == rule
  }
}

test "a request is sent by one of the crew, and stays theirs" {
  (rule, request) = ("a request is sent by one of the crew, and stays theirs", pauls(500, :waiting))
  expect broken_by("paul", db => db.requests.put(("barn", 5), request)) is none
  expect broken_by(each("elke", "lead"), db => db.requests.put(("barn", 5), request)) == rule
  expect broken_by("paul", db => db.requests.put(("school", 1), request)) == rule

  as_electrician = Request { ..request, trade: :electrical }
  expect broken_by("paul", db => db.requests.put(("barn", 5), as_electrician)) == rule
  expect broken_by("paul", db => db.requests.put(("barn", 5), pauls(500, :approved))) == rule
  expect broken_by("paul", db => change(edit db, 1, it => { it.author_id = "elke" })) == rule
  expect broken_by("paul", db => change(edit db, 1, it => { it.trade = :electrical })) == rule
  expect broken_by(each("paul", "lead"), db => db.requests.remove(("barn", 1))) == rule
}

test "someone who isn't on the crew can only decide" {
  rule = "someone who isn't on the crew can only decide"
  var before = sample_state()
  author = each("paul", "lead")
  before.crew.remove(("barn", "paul"))
  before.crew.put(("school", author), :plumbing)
  change(edit before, 1, it => { it.author_id = author })
  expect broken_rule(before, author, db => record(edit db, 1, author, :revise, :waiting, shift: 1))
    == rule
  expect broken_rule(before, author, db => record(edit db, 1, author, :withdraw, :withdrawn))
    == rule
  expect broken_rule(before, "lead", db => record(edit db, 1, "lead", :approve, :approved)) is none
  expect broken_step("nora", :declined, :revise, :waiting) == rule
  expect broken_by("nora", db => change(edit db, 2, it => it.history.clear())) == rule
}

test "only a lead decides on a request" {
  (from, step, to) = each(
    (Status.waiting, Step.approve, Status.approved),
    (Status.waiting, Step.decline, Status.declined),
    (Status.approved, Step.take_back, Status.waiting),
    (Status.approved, Step.mark_cut, Status.cut),
    (Status.unsettled, Step.mark_cut, Status.withdrawn_after_cut),
    (Status.unsettled, Step.mark_not_drilled, Status.not_drilled),
  )
  expect broken_step("lead", from, step, to) is none
  expect broken_step("paul", from, step, to) == "only a lead decides on a request"
}

test "only its author changes or withdraws a request" {
  var before = sample_with(each(Status.waiting, Status.declined))
  before.crew.put(("barn", "lead"), :plumbing)
  (step, to, shift) = each(
    (Step.withdraw, Status.withdrawn, 0),
    (Step.revise, Status.waiting, 0),
    (Step.revise, Status.waiting, 1),
  )
  for who in ["paul", "elke", "lead"] {
    expect broken_rule(before, who, db => record(edit db, 1, who, step, to, shift: shift))
      == if who == "paul" { none } else { "only its author changes or withdraws a request" }
  }
}

test "what was approved is what gets cut" {
  rule = "what was approved is what gets cut"
  expect broken_step("paul", :approved, :revise, :approved, shift: 1) == rule
  expect broken_step("lead", :waiting, :mark_cut, :cut) == rule
  expect broken_step(
    "paul",
    :waiting,
    :withdraw,
    each(Status.unsettled, Status.withdrawn_after_approval),
  ) == rule
}

test "a hole that's been cut stays" {
  expect broken_step("lead", :cut, :take_back, each(Status.approved, Status.waiting))
    == "a hole that's been cut stays"
}

test "a withdrawal is final" {
  rule = "a withdrawal is final"
  expect broken_step("paul", :withdrawn, :revise, :waiting) == rule
  expect broken_step("paul", :withdrawn, :revise, :withdrawn, shift: 1) == rule
  expect broken_step("paul", :withdrawn_after_approval, :revise, :waiting) == rule
  expect broken_step("paul", :unsettled, :revise, :waiting) == rule
  expect broken_step("paul", :withdrawn_after_cut, :revise, :cut) == rule
}

test "an approval is remembered unless a lead takes it back" {
  rule = "an approval is remembered unless a lead takes it back"
  from = each(Status.approved, Status.unsettled, Status.withdrawn_after_approval)
  expect broken_step("paul", from, :withdraw, :withdrawn) == rule
  expect broken_step("lead", :approved, :decline, :declined) == rule
}

test "only a lead's decision frees a place" {
  var before = sample_with(each(Status.approved, Status.unsettled))
  author = each("paul", "lead")
  before.crew.put(("barn", author), :plumbing)
  change(edit before, 1, it => { it.author_id = author })
  expect broken_rule(
    before,
    author,
    db => record(edit db, 1, author, :withdraw, :withdrawn_after_approval),
  ) == "only a lead's decision frees a place"
}

test "only an unsettled request is marked as not drilled, once" {
  rule = "only an unsettled request is marked as not drilled, once"
  expect broken_step(
    "paul",
    :not_drilled,
    :mark_not_drilled,
    each(Status.not_drilled, Status.unsettled),
  ) == rule

  var before = sample_with(:approved)
  before.crew.put(("barn", "lead"), :plumbing)
  change(edit before, 1, it => { it.author_id = "lead" })
  expect broken_rule(before, "lead", db => record(edit db, 1, "lead", :withdraw, :not_drilled))
    == rule
}

test "each change is one step, added to the history" {
  rule = "each change is one step, added to the history"
  (sent, cut) = (event(:send, "paul"), event(:mark_cut, "lead"))
  histories: List<List<Event>> = [
    [],
    [copy sent],
    [copy cut],
    [copy sent, copy cut, copy cut],
    [Event { ..copy sent, note: "Rewritten" }, copy cut],
    [copy sent, event(:mark_cut, "paul")],
    [copy sent, event(:approve, "lead")],
    [copy sent, Event { ..copy cut, at: Moment.epoch() + 1s }],
  ]
  for history in histories {
    marked = Request { ..pauls(2000, :cut), history }
    expect broken_by("lead", db => db.requests.put(("barn", 2), marked)) == rule
  }

  expect broken_by("paul", db => change(edit db, 2, it => it.history.clear())) == rule
  for history in [List<Event>(), [event(:approve, "paul")], [copy sent, copy sent]] {
    request = Request { ..pauls(500, :waiting), history }
    expect broken_by("paul", db => db.requests.put(("barn", 5), request)) == rule
  }
}

test "a request's count of changes rises just when its plan changes" {
  (shift, changes) = each((0, 1), (1, 0))
  expect broken_by("paul", db => {
    record(edit db, 1, "paul", :revise, :waiting, shift: shift)
    change(edit db, 1, it => { it.changes = changes })
  }) == "a request's count of changes rises just when its plan changes"
}

// Every step that NOTES.md allows. This is written out, so that it doesn't follow `Status.after`.
table is_fair(from: Status, step: Step, to: Status, is_lead: Bool, is_author: Bool) -> Bool {
  :waiting or :declined     | :revise           | :waiting             | _    | true => true
  :waiting or :declined     | :withdraw         | :withdrawn           | _    | true => true
  :approved                 | :withdraw         | :unsettled           | _    | true => true
  :cut                      | :withdraw         | :withdrawn_after_cut | _    | true => true
  :waiting                  | :approve          | :approved            | true | _    => true
  :waiting                  | :decline          | :declined            | true | _    => true
  :approved                 | :take_back        | :waiting             | true | _    => true
  :approved                 | :mark_cut         | :cut                 | true | _    => true
  :unsettled                | :mark_cut         | :withdrawn_after_cut | true | _    => true
  :unsettled                | :mark_not_drilled | :not_drilled         | true | _    => true
  :not_drilled              | :mark_cut         | :withdrawn_after_cut | true | _    => true
  :withdrawn_after_approval | :mark_not_drilled | :not_drilled         | true | _    => true
  :withdrawn_after_approval | :mark_cut         | :withdrawn_after_cut | true | _    => true
  _                         | _                 | _                    | _    | _    => false
}

test "of all that anyone could do to a request, the rules allow just the fair steps" {
  (who, is_author, is_on_crew) = (each("elke", "lead"), each(false, true), each(false, true))
  for from in Status.all {
    var before = sample_with(from)
    if is_author {
      change(edit before, 1, it => { it.author_id = who })
    }

    before.crew.remove(("barn", who))
    if is_on_crew { before.crew.put(("barn", who), :plumbing) }

    for step in Step.all {
      for to in Status.all {
        for shift in 0..=1 {
          is_allowed = is_fair(from, step, to, who == "lead", is_author and is_on_crew)
            and (shift == 0 or step is :revise)
          broken = broken_rule(before, who, db => record(edit db, 1, who, step, to, shift: shift))
          expect (broken is none) == is_allowed
        }
      }
    }
  }
}

test "a request's beams are in its project" {
  var before = sample_state(), request = pauls(500, :waiting)
  before.beams.put(("school", "S1"), SavedBeam { spec: joist("S1") })
  request.plan.beam_ids = ["B1", each("B9", "S1")]
  expect broken_rule(before, "paul", db => db.requests.put(("barn", 5), request))
    == "a request's beams are in its project"
}

test "a hole that holds a place passes in all of its beams" {
  expect broken_by("lead", db => record(edit db, 4, "lead", :approve, :approved))
    == "a hole that holds a place passes in all of its beams"
  expect broken_by("lead", db => {
    record(edit db, 2, "lead", :take_back, :waiting)
    record(edit db, 4, "lead", :approve, :approved)
  }) is none
}

test "a beam isn't changed or removed from under its holes" {
  rule = "a beam isn't changed or removed from under its holes"
  var beam = SavedBeam { spec: joist("B1") }
  beam.spec.limits.spacing = 940
  expect broken_by("lead", db => db.beams.put(("barn", "B1"), beam)) is none
  beam.spec.limits.spacing = 941
  expect broken_by("lead", db => db.beams.put(("barn", "B1"), beam)) == rule
  expect broken_by("lead", db => db.beams.remove(("barn", each("B1", "B3")))) == rule
}

test "neither an approval nor an edit leaves a hole less than its beam's edge distance" {
  var waiting = sample_with_drain(:waiting)
  expect broken_rule(waiting, "lead", db => record(edit db, 1, "lead", :approve, :approved)) is none
  change(edit waiting, 1, it => { it.plan.depth = falling(each(89, 141), 10) })
  expect broken_rule(waiting, "lead", db => record(edit db, 1, "lead", :approve, :approved))
    == "a hole that holds a place passes in all of its beams"

  approved = sample_with_drain(:approved)
  expect broken_by_editing(approved, "B2", beam => { beam.height = 190 }) is none
  expect broken_by_editing(approved, "B2", beam => { beam.height = 189 })
    == "a beam isn't changed or removed from under its holes"
}

test "no fall is approved through beams with the same across" {
  var before = sample_with_drain(:waiting)
  before.beams.put(("barn", "B2"), SavedBeam { spec: joist_across("B2", 0).spec })
  expect broken_rule(before, "lead", db => record(edit db, 1, "lead", :approve, :approved))
    == "no fall is approved through beams with the same across"

  change(edit before, 1, it => { it.status = :approved })
  expect broken_rule(before, "lead", db => record(edit db, 1, "lead", :mark_cut, :cut)) is none
}
