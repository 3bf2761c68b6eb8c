// What installers and the lead do to requests. board.stet has the queries.
import calls { Edit, Seen }
import server/backend { Tx }
import ../share/depths
import ../share/lifecycle { Plan, Step }
import ../share/problems
import ../share/suggest
import ../share/timber { Beam, Millimeters, Opening }
import ./roles
import ./state { Event, Request, State, Viewer }

pub type Reason = Text
  where not it.is_blank() and it.char_count() <= 300, "Give a reason, in up to 300 characters."

// A request as someone saw it. Each step raises `revision`, so a decision from a screen that's out
// of date is refused, even if the request has been changed and changed back.
pub data Version { project_id: Text, number: Int, revision: Int }

pub fn version_of(project_id: Str, number: Int, request: Request) -> Version {
  Version { project_id, number, revision: request.history.size }
}

// ## An installer's steps

// Returns the new request's number.
export mutation send(edit db: State, edit tx: Tx, project_id: Text, plan: Plan) -> Int {
  claim succeeds == may_send(old db, tx, project_id, plan)
  claim if succeeds {
    db.saved_request(project_id, result) is some(sent)
      and sent.plan == plan
      and sent.status is :waiting
  }

  author = db.actor(tx, project_id)
  trade = author.own_trade()
  number = db.next_number(author)
  check_passes(db, author, number, plan)
  history: List<Event> = [Event { step: :send, user_id: tx.user_id, at: tx.now }]
  db.add_request(author, number, Request {
    author_id: tx.user_id,
    trade,
    plan,
    status: :waiting,
    history,
  })

  number
}

export mutation revise(
  edit db: State,
  edit tx: Tx,
  seen: Seen<Version>,
  change: Edit<Plan>,
) -> Plan {
  claim if succeeds { current(old db, seen.value) is not none }

  (author, number) = (db.actor(tx, seen.value.project_id), seen.value.number)
  var request = author.take_step(as_seen(db, author, seen), :revise, tx.now)
  request.set_plan(change.over(request.plan))
  check_passes(db, author, number, request.plan)
  db.put_request(author, number, request)
  request.plan
}

// Takes up the position and the depth that were offered.
export mutation move(
  edit db: State,
  edit tx: Tx,
  seen: Seen<Version>,
  position: Millimeters,
  depth: Millimeters? = none,
) {
  spec version = seen.value
  claim succeeds
    == (current(old db, version) is some(request)
      and request.status is :waiting | :declined
      and request.author_id == tx.user_id
      and (old db).is_on_crew(version.project_id, tx.user_id)
      and (old db).passes_spec(
        version.project_id,
        version.number,
        request.plan.moved_to(position, depth),
      ))

  claim db.differs_only_at(old db, version.project_id, version.number)
  claim if succeeds {
    saved(old db, version) is some(earlier)
      and saved(db, version) is some(later)
      and later.status is :waiting
      and later.plan.beam_ids == earlier.plan.beam_ids
      and later.plan.hole == Opening { position, width: earlier.plan.hole.width }
      and later.plan.depth?.fall == earlier.plan.depth?.fall
      and later.plan.depth?.upstream == (depth else earlier.plan.depth?.upstream)
  }

  (author, number) = (db.actor(tx, seen.value.project_id), seen.value.number)
  var request = author.take_step(as_seen(db, author, seen), :revise, tx.now)
  request.set_plan(request.plan.moved_to(position, depth))
  check_passes(db, author, number, request.plan)
  db.put_request(author, number, request)
}

export mutation withdraw(edit db: State, edit tx: Tx, seen: Seen<Version>) {
  claim if succeeds { current(old db, seen.value) is not none }

  change_status(edit db, tx, seen, :withdraw)
}

// ## The lead's steps

export mutation approve(edit db: State, edit tx: Tx, seen: Seen<Version>) {
  claim succeeds
    == (is_lead_of(old db, tx, seen.value)
      and current(old db, seen.value) is some(request)
      and request.status is :waiting
      and (old db).passes_spec(seen.value.project_id, seen.value.number, request.plan))
  claim if succeeds { saved(db, seen.value)?.status is some(:approved) }

  change_status(edit db, tx, seen, :approve)
}

// The numbers of the requests that were just approved, and of all that the project has left
// waiting.
pub data Approvals { approved: List<Int>, waiting: List<Int> }

// Approves these requests in turn. Each is checked against the ones before it, since two that pass
// alone can clash with each other.
export mutation approve_all(
  edit db: State,
  edit tx: Tx,
  project_id: Text,
  shown: List<Version>,
) -> Approvals {
  claim succeeds == (roles.is_lead(tx.role) and (old db).has_project(project_id))
  claim if succeeds {
    approves_just(old db, db, tx, project_id, shown, result.approved)
  }

  claim if succeeds { all_pass(db, project_id, result.approved) }
  claim if succeeds {
    every version in shown {
      is_dealt_with(old db, db, project_id, version, result.approved)
    }
  }

  claim if succeeds {
    every number: Int {
      result.waiting.has(number) == (db.saved_request(project_id, number)?.status is some(:waiting))
    }
  }

  lead = db.actor(tx, project_id)
  lead.check_is_lead()
  var approved = List<Int>()
  spec before = db
  for done, version in shown {
    invariant approves_just(before, db, tx, project_id, shown, approved)
    invariant all_pass(db, project_id, approved)
    invariant every earlier in shown[..done] {
      is_dealt_with(before, db, project_id, earlier, approved)
    }

    (seen, number) = (Seen.of(version), version.number)

    // One that has taken a step since, or no longer passes, doesn't hold up the others.
    request = lead.take_step(as_seen(db, lead, seen), :approve, tx.now) catch _ { continue }
    if not db.passes(lead, number, request.plan) { continue }
    db.put_request(lead, number, request)
    approved.push(number)
  }

  waiting = db.requests_of(lead).filter(((_, request)) => request.status is :waiting)
  Approvals { approved, waiting: waiting.map(((number, _)) => number) }
}

export mutation decline(edit db: State, edit tx: Tx, seen: Seen<Version>, reason: Reason) {
  claim if succeeds { current(old db, seen.value) is not none }

  change_status(edit db, tx, seen, :decline, note: reason)
}

export mutation take_back(edit db: State, edit tx: Tx, seen: Seen<Version>) {
  claim if succeeds { current(old db, seen.value) is not none }

  change_status(edit db, tx, seen, :take_back)
}

export mutation mark_cut(edit db: State, edit tx: Tx, seen: Seen<Version>) {
  claim succeeds
    == (is_lead_of(old db, tx, seen.value)
      and current(old db, seen.value) is some(request)
      and request.status is :approved | :unsettled | :withdrawn_after_approval | :not_drilled
      and (old db).has_room_spec(seen.value.project_id, seen.value.number, request.plan))
  claim if succeeds {
    saved(db, seen.value)?.status is some(:cut | :withdrawn_after_cut)
  }

  // A hole that has held its place is never refused for lack of room.
  claim if (old db).is_sound()
      and roles.is_lead(tx.role)
      and (old db).has_project(seen.value.project_id)
      and current(old db, seen.value)?.status is some(:approved | :unsettled) {
    succeeds
  }

  change_status(edit db, tx, seen, :mark_cut)
}

export mutation mark_not_drilled(edit db: State, edit tx: Tx, seen: Seen<Version>) {
  claim succeeds
    == (roles.is_lead(tx.role)
      and (old db).has_project(seen.value.project_id)
      and current(old db, seen.value)?.status is some(:unsettled | :withdrawn_after_approval))
  claim if succeeds { saved(db, seen.value)?.status is some(:not_drilled) }

  change_status(edit db, tx, seen, :mark_not_drilled)
}

// ## What the steps share

fn change_status(edit db: State, tx: Tx, seen: Seen<Version>, step: Step, note: Str = "") {
  claim db.differs_only_at(old db, seen.value.project_id, seen.value.number)

  (actor, number) = (db.actor(tx, seen.value.project_id), seen.value.number)
  request = actor.take_step(as_seen(db, actor, seen), step, tx.now, note: note)
  if step is :approve {
    check_passes(db, actor, number, request.plan)
  } else if request.status.holds_place() {
    check_has_room(db, actor, number, request.plan)
  }

  db.put_request(actor, number, request)
}

fn as_seen(db: State, viewer: Viewer, seen: Seen<Version>) -> Request {
  claim if succeeds { current(db, seen.value) == result }

  saved = db.request(viewer, seen.value.number)
  seen.check_unchanged(version_of(viewer.project_id, seen.value.number, saved))
  saved
}

fn check_passes(db: State, viewer: Viewer, number: Int, plan: Plan) {
  if db.passes(viewer, number, plan) { return }
  beams = plan.beams_among(db.beams_of(viewer))
  if not plan.beam_ids.all(id => beams.any(beam => beam.id == id)) {
    fail calls.invalid("One of those beams has been removed.")
  }

  var sentences = problems.explain(beams, plan.hole, plan.depth)
  sentences.push(offer_in_words(beams, plan))
  fail refusal(sentences)
}

// A drain that's been approved may have been drilled, so being level isn't held against it.
fn check_has_room(db: State, viewer: Viewer, number: Int, plan: Plan) {
  if db.has_room(viewer, number, plan) { return }
  beams = plan.beams_among(db.beams_of(viewer))
  var sentences = problems.explain_room(beams, plan.hole, plan.depth)

  // An offer has to pass, and a level drain passes nowhere. To say that no depth passes would blame
  // its fall after all, so it gets no word of an offer.
  if depths.can_fall(beams, plan.depth) { sentences.push(offer_in_words(beams, plan)) }
  fail refusal(sentences)
}

fn offer_in_words(beams: [Beam], plan: Plan) -> Text {
  problems.describe(suggest.offer(beams, plan.hole, plan.depth))
}

fn refusal(sentences: [Text]) -> calls.CallError {
  calls.invalid("That hole doesn't pass. {sentences.join(" ")}")
}

// ## What the claims share

spec fn saved(db: State, version: Version) -> Request? {
  db.saved_request(version.project_id, version.number)
}

// The request, unless it has taken a step since this version.
spec fn current(db: State, version: Version) -> Request? {
  request = try saved(db, version)
  if request.history.size == version.revision { request } else { none }
}

// The caller is a lead, and the request's project exists.
spec fn is_lead_of(db: State, tx: Tx, version: Version) -> Bool {
  roles.is_lead(tx.role) and db.has_project(version.project_id)
}

// The caller is on the crew, and the plan passes.
spec fn may_send(db: State, tx: Tx, project_id: Str, plan: Plan) -> Bool {
  db.is_on_crew(project_id, tx.user_id)
    and db.passes_spec(project_id, db.unused_number(project_id), plan)
}

// The `approved` requests were waiting, as they were shown, and have each taken the one step of an
// approval by the caller. Nothing else has changed.
spec fn approves_just(
  before: State,
  after: State,
  tx: Tx,
  project_id: Str,
  shown: [Version],
  approved: [Int],
) -> Bool {
  after.has_same_setup(before) and every id: Text {
    every number: Int {
      if id == project_id and approved.has(number) {
        before.saved_request(id, number) is some(was)
          and after.saved_request(id, number) is some(now)
          and was.status is :waiting
          and shown.has(version_of(id, number, was))
          and now.status is :approved
          and (now.author_id, now.trade, now.plan) == (was.author_id, was.trade, was.plan)
          and now.history
            == was.history + [Event { step: :approve, user_id: tx.user_id, at: tx.now }]
      } else {
        identical(after.saved_request(id, number), before.saved_request(id, number))
      }
    }
  }
}

// Each of these requests passes beside all of the holes that hold a place, which include the
// others.
spec fn all_pass(db: State, project_id: Str, numbers: [Int]) -> Bool {
  every number in numbers {
    db.saved_request(project_id, number) is some(request)
      and db.passes_spec(project_id, number, request.plan)
  }
}

// If this request was still waiting as it was shown, it has been approved or doesn't pass now.
spec fn is_dealt_with(
  before: State,
  after: State,
  project_id: Str,
  version: Version,
  approved: [Int],
) -> Bool {
  if version.project_id == project_id
      and current(before, version) is some(request)
      and request.status is :waiting {
    approved.has(version.number) or not after.passes_spec(project_id, version.number, request.plan)
  }
}
