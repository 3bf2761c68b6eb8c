// These tests break each rule on purpose. The mutations never do, so nothing else would notice if a
// rule were weakened or removed.
import ../share/fit { joist, opening }

// Paul has three requests through B1 and B2. Number 1 is waiting at 1000, 2 is approved at 2000,
// and 3 is cut at 3000. Elke's number 4 is waiting at 2100, through B2 and B3.
fn sample_state() -> State {
  var sample = State {}
  sample.projects.put("barn", Project { name: "Barn" })
  sample.crew.put(("barn", "paul"), :plumbing)
  sample.crew.put(("barn", "elke"), :electrical)
  for name in ["B1", "B2", "B3"] {
    sample.beams.put(("barn", name), SavedBeam { spec: joist(name) })
  }

  sample.requests.put(("barn", 1), pauls(1000, :waiting))
  sample.requests.put(("barn", 2), pauls(2000, :approved))
  sample.requests.put(("barn", 3), pauls(3000, :cut))
  plan = Plan { purpose: "Lights", hole: opening(2100, 20), beam_ids: ["B3", "B2"] }
  sample.requests.put(("barn", 4), Request {
    author_id: "elke",
    trade: :electrical,
    plan,
    status: :waiting,
    history: [],
  })

  sample
}

fn pauls(position: timber.Millimeters, status: Status) -> Request {
  plan = Plan { purpose: "Drain", hole: opening(position, 60), beam_ids: ["B1", "B2"] }
  Request { author_id: "paul", trade: :plumbing, plan, status, history: [] }
}

fn change(edit db: State, number: Int, make_edit: fn(edit Request)) {
  expect db.requests.update(("barn", number), make_edit)
}

fn may_set(user_id: Str, number: Int, status: Status) -> Bool {
  is_allowed(user_id, db => change(edit db, number, it => { it.status = status }))
}

fn may_move(user_id: Str, number: Int) -> Bool {
  is_allowed(user_id, db => change(edit db, number, it => { it.plan.hole.position += 1 }))
}

fn is_allowed(user_id: Str, make_edit: fn(edit State)) -> Bool {
  broken_rule(sample_state(), user_id, make_edit) is none
}

// The first rule that an edit breaks.
fn broken_rule(before: State, user_id: Str, make_edit: fn(edit State)) -> Text? {
  role = if user_id == "lead" { Role.lead } else { Role.installer }
  var after = copy before, tx = saved_state.fake_tx(user_id, Moment.epoch(), role.rank())
  make_edit(edit after)
  saved_state.run_rules(before, after, edit tx)
  (tx.broken_rule?.text()).map(line => copy Str(line))
}

// The same for an edit of number 1, once it has this status.
fn broken_from(status: Status, user_id: Str, make_edit: fn(edit Request)) -> Text? {
  var before = sample_state()
  change(edit before, 1, it => { it.status = status })
  broken_rule(before, user_id, db => change(edit db, 1, make_edit))
}

test "only a lead sets someone else's name" {
  expect is_allowed(each("paul", "lead"), db => db.names.put("paul", "Paul"))
  expect not is_allowed("elke", db => db.names.put("paul", "Paul"))
}

test "only a lead sets up a project" {
  who = each("lead", "paul")
  expect is_allowed(who, db => db.projects.put("barn", Project { name: "Shed" })) == (who == "lead")
  expect is_allowed(who, db => db.crew.put(("barn", "nora"), :plumbing)) == (who == "lead")
  expect is_allowed(who, db => db.beams.put(("barn", "b9"), SavedBeam { spec: joist("B9") }))
    == (who == "lead")
}

test "a request is sent by one of the crew, and stays theirs" {
  request = pauls(500, :waiting)
  expect is_allowed("paul", db => db.requests.put(("barn", 5), request))
  expect not is_allowed(each("elke", "lead"), db => db.requests.put(("barn", 5), request))
  expect not is_allowed("paul", db => db.requests.put(("school", 1), request))
  expect not is_allowed("paul", db => db.requests.put(("barn", 5), Request {
    ..request,
    trade: :electrical,
  }))

  expect not is_allowed("paul", db => db.requests.put(("barn", 5), pauls(500, :approved)))
  expect not is_allowed("paul", db => change(edit db, 1, it => { it.author_id = "elke" }))
  expect not is_allowed(each("paul", "lead"), db => db.requests.remove(("barn", 1)))
}

test "someone who isn't on the crew can only decide" {
  rule = "someone who isn't on the crew can only decide"
  var before = sample_state()
  author = each("paul", "lead")
  before.crew.remove(("barn", "paul"))
  before.crew.put(("school", author), :plumbing)
  change(edit before, 1, it => { it.author_id = author })
  expect broken_rule(before, author, db => change(edit db, 1, it => { it.plan.hole.position += 1 }))
    == rule
  expect broken_rule(before, author, db => change(edit db, 1, it => { it.status = :withdrawn }))
    == rule
  expect broken_from(:declined, "nora", it => { it.status = :waiting }) == rule
}

test "only a lead decides on a request" {
  (number, status) =
    each((1, Status.approved), (1, Status.declined), (2, Status.waiting), (2, Status.cut))
  expect may_set("lead", number, status) and not may_set("paul", number, status)
}

test "only its author changes or withdraws a request" {
  who = each("paul", "elke", "lead")
  expect may_set(who, 1, :withdrawn) == (who == "paul") and may_move(who, 1) == (who == "paul")
  expect (broken_from(:declined, who, it => { it.status = :waiting }) is none) == (who == "paul")
}

test "what was approved is what gets cut" {
  expect not may_move("paul", 2)
  expect not may_set("lead", 1, :cut)
  expect not may_set("paul", 1, :withdrawn_after_approval)
}

test "a hole that's been cut stays" {
  status = Status.all[each(0..7)]
  expect may_set("paul", 3, status) == (status is :cut | :withdrawn_after_cut)
  expect may_set("lead", 3, status) == (status is :cut)
}

test "a withdrawal is final" {
  rule = "a withdrawal is final"
  expect broken_from(:withdrawn, "paul", it => { it.status = :waiting }) == rule
  expect broken_from(:withdrawn, "paul", it => { it.plan.hole.position += 1 }) == rule
  expect broken_from(:withdrawn_after_approval, "paul", it => { it.status = :waiting }) == rule
  expect broken_from(:withdrawn_after_cut, "paul", it => { it.status = :cut }) == rule
}

test "an approval is remembered unless a lead takes it back" {
  rule = "an approval is remembered unless a lead takes it back"
  status = each(Status.approved, Status.withdrawn_after_approval)
  expect broken_from(status, "paul", it => { it.status = :withdrawn }) == rule
  expect broken_from(:approved, "lead", it => { it.status = :declined }) == rule
}

test "an approved or cut hole passes in all of its beams" {
  expect not may_set("lead", 4, :approved)
  expect is_allowed("lead", db => {
    change(edit db, 2, it => { it.status = :waiting })
    change(edit db, 4, it => { it.status = :approved })
  })
}

test "a beam isn't changed or removed from under its holes" {
  var beam = SavedBeam { spec: joist("B1") }
  beam.spec.limits.spacing = each(940, 941)
  expect is_allowed("lead", db => db.beams.put(("barn", "B1"), beam))
    == (beam.spec.limits.spacing == 940)
  expect not is_allowed("lead", db => db.beams.remove(("barn", each("B1", "B3"))))
}
