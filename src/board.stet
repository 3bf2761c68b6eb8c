// A project's requests, as the page shows them.
import server/backend { User }
import ../share/fit
import ../share/lifecycle { Plan, Status, Step }
import ../share/problems
import ../share/suggest
import ../share/timber { Beam, Millimeters }
import ../share/trades { Trade }
import ./account
import ./requests { Version }
import ./state { Request, State, Viewer }

pub data Card {
  key number: Int,
  version: Version,
  author: Text,
  is_mine: Bool,
  trade: Trade,
  plan: Plan,
  beam_names: List<Text>,
  status: Status,
  note: Text,         // from the last step, such as why it was declined
  verdict: Verdict?,  // only while it's waiting
  steps: List<Step>,  // those that the caller may take
}

// `rivals` are the waiting requests that couldn't be approved along with this one.
pub type Verdict = passes(rivals: List<Int>) | blocked(problems: List<Text>, nearest: Millimeters?)

pub data HistoryLine { step: Step, name: Text, at: Moment, note: Text }

export query cards(user: User, db: State, project_id: Text) -> List<Card> {
  viewer = db.viewer(user, project_id)
  (beams, all) = (db.beams_of(viewer), db.requests_of(viewer))
  all.map(((number, request)) => card_for(db, viewer, number, request, beams, all))
}

export query card(user: User, db: State, project_id: Text, number: Int) -> Card {
  viewer = db.viewer(user, project_id)
  card_for(
    db,
    viewer,
    number,
    db.request(viewer, number),
    db.beams_of(viewer),
    db.requests_of(viewer),
  )
}

export query history(user: User, db: State, project_id: Text, number: Int) -> List<HistoryLine> {
  db.request(db.viewer(user, project_id), number).history.map(event => HistoryLine {
    step: event.step,
    name: account.name_of(db, event.user_id),
    at: event.at,
    note: event.note,
  })
}

fn card_for(
  db: State,
  viewer: Viewer,
  number: Int,
  request: Request,
  all_beams: [Beam],
  all_requests: [(Int, Request)],
) -> Card {
  beams = all_beams.filter(beam => request.plan.beam_ids.has(beam.id))
  Card {
    number,
    version: requests.version_of(viewer.project_id, number, request),
    author: account.name_of(db, request.author_id),
    is_mine: request.author_id == viewer.user_id,
    trade: request.trade,
    plan: request.plan,
    beam_names: beams.map(beam => Text(beam.spec.name)),
    status: request.status,
    note: request.history.last()?.note else "",
    verdict: if request.status is :waiting {
      judge(number, request.plan, beams, all_requests)
    } else {
      none
    },
    steps: Step.all.filter(step => viewer.may_take(request, step)),
  }
}

fn judge(number: Int, plan: Plan, beams: [Beam], all_requests: [(Int, Request)]) -> Verdict {
  if not fit.passes(beams, plan.hole) {
    return :blocked(problems.explain(beams, plan.hole), suggest.nearest(beams, plan.hole))
  }

  var rivals = List<Int>()
  for (other_number, other) in all_requests {
    if other_number == number or other.status is not :waiting { continue }
    would_clash = beams.any(
      beam => not fit.are_apart(plan.hole, other.plan.hole, beam.spec.limits.spacing)
        and other.plan.beam_ids.has(beam.id)
    )
    if would_clash { rivals.push(other_number) }
  }

  :passes(rivals)
}
