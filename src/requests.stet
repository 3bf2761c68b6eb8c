// What installers and the lead do to requests. board.stet has the queries.
import calls { Edit, Seen }
import server/backend { Tx }
import ../share/lifecycle { Plan, Step }
import ../share/problems
import ../share/suggest
import ../share/timber { Millimeters }
import ./state { Event, Request, State, Viewer }

pub type Reason = Text
  where not it.is_blank() and it.char_count() <= 300, "Give a reason, in up to 300 characters."

// A request as someone saw it. Each step raises `revision`, so a decision from a screen that's out
// of date is refused, even if the request has been changed and changed back.
pub data Version { project_id: Text, number: Int, revision: Int }

pub fn version_of(project_id: Str, number: Int, request: Request) -> Version {
  Version { project_id, number, revision: request.history.size }
}

// ## An installer's steps

// Returns the new request's number.
export mutation send(edit db: State, edit tx: Tx, project_id: Text, plan: Plan) -> Int {
  author = db.actor(tx, project_id)
  trade = author.own_trade()
  number = db.next_number(author)
  check_passes(db, author, number, plan)
  history: List<Event> = [Event { step: :send, user_id: tx.user_id, at: tx.now }]
  db.add_request(author, number, Request {
    author_id: tx.user_id,
    trade,
    plan,
    status: :waiting,
    history,
  })

  number
}

export mutation revise(
  edit db: State,
  edit tx: Tx,
  project_id: Text,
  number: Int,
  change: Edit<Plan>,
) -> Plan {
  author = db.actor(tx, project_id)
  var request = author.take_step(db.request(author, number), :revise, tx.now)
  request.plan = change.over(request.plan)
  check_passes(db, author, number, request.plan)
  db.put_request(author, number, request)
  request.plan
}

// Takes up the position that was offered.
export mutation move(edit db: State, edit tx: Tx, seen: Seen<Version>, position: Millimeters) {
  (author, number) = (db.actor(tx, seen.value.project_id), seen.value.number)
  var request = author.take_step(as_seen(db, author, seen), :revise, tx.now)
  request.plan.hole.position = position
  check_passes(db, author, number, request.plan)
  db.put_request(author, number, request)
}

export mutation withdraw(edit db: State, edit tx: Tx, seen: Seen<Version>) {
  change_status(edit db, tx, seen, :withdraw)
}

// ## The lead's steps

export mutation approve(edit db: State, edit tx: Tx, seen: Seen<Version>) {
  change_status(edit db, tx, seen, :approve)
}

export mutation decline(edit db: State, edit tx: Tx, seen: Seen<Version>, reason: Reason) {
  change_status(edit db, tx, seen, :decline, note: reason)
}

export mutation take_back(edit db: State, edit tx: Tx, seen: Seen<Version>) {
  change_status(edit db, tx, seen, :take_back)
}

export mutation mark_cut(edit db: State, edit tx: Tx, seen: Seen<Version>) {
  change_status(edit db, tx, seen, :mark_cut)
}

// ## What the steps share

fn change_status(edit db: State, tx: Tx, seen: Seen<Version>, step: Step, note: Str = "") {
  (actor, number) = (db.actor(tx, seen.value.project_id), seen.value.number)
  request = actor.take_step(as_seen(db, actor, seen), step, tx.now, note: note)
  if request.status.holds_place() { check_passes(db, actor, number, request.plan) }
  db.put_request(actor, number, request)
}

fn as_seen(db: State, viewer: Viewer, seen: Seen<Version>) -> Request {
  saved = db.request(viewer, seen.value.number)
  seen.check_unchanged(version_of(viewer.project_id, seen.value.number, saved))
  saved
}

fn check_passes(db: State, viewer: Viewer, number: Int, plan: Plan) {
  if not db.would_pass(viewer, number, plan) { fail calls.invalid(why_not(db, viewer, plan)) }
}

fn why_not(db: State, viewer: Viewer, plan: Plan) -> Text {
  beams = plan.beams_among(db.beams_of(viewer))
  if not plan.beam_ids.all(id => beams.any(beam => beam.id == id)) {
    return "One of those beams has been removed."
  }

  offer = match suggest.nearest(beams, plan.hole) {
    some(position) => "The nearest position that passes is {position} mm."
    none => "No position passes at this diameter."
  }

  "That hole doesn't pass. {problems.explain(beams, plan.hole).join(" ")} {offer}"
}
