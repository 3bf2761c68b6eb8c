// A project's requests, as the page shows them.
import server/backend { User }
import ../share/depths { Course }
import ../share/fit
import ../share/lifecycle { Plan, Status, Step }
import ../share/problems
import ../share/suggest { Offer }
import ../share/timber { Beam }
import ../share/trades { Trade }
import ./account
import ./requests { Version }
import ./rivals { Rivals, Unplaced }
import ./state { Names, Request, State, Viewer }

pub data Card {
  key number: Int,
  version: Version,
  author: Text,
  is_mine: Bool,
  trade: Trade,
  plan: Plan,
  changes: Int,       // how often that has changed
  course: Course,     // gives its depth in each beam
  downstream: Text?,  // the beam that its fall ends at
  beam_names: List<Text>,
  status: Status,
  note: Text,             // from the last step, such as why it was declined
  verdict: Verdict?,      // only while it's waiting
  earlier_reason: Text?,  // why it was last declined, also only while it's waiting
  steps: List<Step>,      // those that the caller may take
}

// `rivals` are the waiting requests that couldn't be approved along with this one, and
// `maybe_drilled` are those in its way that were withdrawn after their approval, yet hold no place.
pub type Verdict =
  | passes(rivals: Rivals, maybe_drilled: Rivals)
  | blocked(problems: List<Text>, offer: Offer)

pub data HistoryLine { step: Step, name: Text, at: Moment, note: Text }

export query cards(user: User, db: State, project_id: Text) -> List<Card> {
  claim if succeeds and db.is_sound() {
    every shown in result { is_right(db, project_id, shown) }
  }

  viewer = db.viewer(user, project_id)
  (beams, all) = (db.beams_of(viewer), db.requests_of(viewer))
  prove every (number, request) in all {
    if db.is_sound()
        and card_for(db.names, viewer, number, request, beams, Unplaced(all)) returns shown {
      is_right(db, project_id, shown)
    }
  } by {
    card_is_right(db, viewer, number, request, beams, Unplaced(all))
  }

  all_cards(db.names, viewer, beams, all)
}

export query card(user: User, db: State, project_id: Text, number: Int) -> Card {
  claim if succeeds and db.is_sound() {
    result.number == number and is_right(db, project_id, result)
  }

  viewer = db.viewer(user, project_id)
  (request, beams) = (db.request(viewer, number), db.beams_of(viewer))
  unplaced = Unplaced(db.requests_of(viewer))
  proof card_is_right(db, viewer, number, request, beams, unplaced)
  card_for(db.names, viewer, number, request, beams, unplaced)
}

export query history(user: User, db: State, project_id: Text, number: Int) -> List<HistoryLine> {
  db.request(db.viewer(user, project_id), number).history.map(event => HistoryLine {
    step: event.step,
    name: account.name_of(db, event.user_id),
    at: event.at,
    note: event.note,
  })
}

// A card shows the saved request. If that's waiting, it says what an approval's check would find.
spec fn is_right(db: State, project_id: Str, shown: Card) -> Bool {
  (number, plan) = (shown.number, shown.plan)
  request = db.saved_request(project_id, number) else return false
  passes = db.passes_spec(project_id, number, plan)
  plan == request.plan
    and shown.status == request.status
    and (shown.verdict is not none) == (request.status is :waiting)
    and match shown.verdict {
      some(:passes(_, _)) => passes
      some(:blocked(_, offer)) => not passes and db.is_best_offer(project_id, number, plan, offer)
      none => true
    }
}

proof fn card_is_right(
  db: State,
  viewer: Viewer,
  number: Int,
  request: Request,
  beams: [Beam],
  unplaced: Unplaced,
) {
  require db.are_its_beams(viewer.project_id, beams)
  require db.saved_request(viewer.project_id, number) == request
  claim if db.is_sound() {
    is_right(db, viewer.project_id, card_for(db.names, viewer, number, request, beams, unplaced))
  }

  (project_id, plan) = (viewer.project_id, request.plan)
  state.both_checks_agree(db, project_id, number, plan, beams)
  state.offer_is_best(db, project_id, number, plan, beams)
}

// This isn't given the State, so that privacy.stet can prove what the cards depend on.
fn all_cards(names: Names, viewer: Viewer, beams: [Beam], all: [(Int, Request)]) -> List<Card> {
  unplaced = Unplaced(all)
  all.map(((number, request)) => card_for(names, viewer, number, request, beams, unplaced))
}

fn card_for(
  names: Names,
  viewer: Viewer,
  number: Int,
  request: Request,
  all_beams: [Beam],
  unplaced: Unplaced,
) -> Card {
  beams = request.plan.beams_among(all_beams)
  Card {
    number,
    version: requests.version_of(viewer.project_id, number, request),
    author: names.get(request.author_id) else "",
    is_mine: request.author_id == viewer.user_id,
    trade: request.trade,
    plan: request.plan,
    changes: request.changes,
    course: depths.course_through(beams, request.plan.depth),
    downstream: if request.plan.depth?.fall is some(fall) {
      depths.downstream(beams, fall.toward)
    } else {
      none
    },
    beam_names: beams.map(beam => Text(beam.spec.name)),
    status: request.status,
    note: request.history.last()?.note else "",
    verdict: if request.status is :waiting {
      judge(number, request.plan, beams, unplaced)
    } else {
      none
    },
    earlier_reason: if request.status is :waiting {
      request.history.last_where(event => event.step is :decline)?.note
    } else {
      none
    },
    steps: Step.all.filter(step => viewer.may_take(request, step)),
  }
}

fn judge(number: Int, plan: Plan, beams: [Beam], unplaced: Unplaced) -> Verdict {
  if not fit.passes(beams, plan.hole, plan.depth) {
    return :blocked(
      problems.explain(beams, plan.hole, plan.depth),
      suggest.offer(beams, plan.hole, plan.depth),
    )
  }

  :passes(
    unplaced.waiting.rivals_of(number, plan.hole, beams),
    unplaced.maybe_drilled.rivals_of(number, plan.hole, beams),
  )
}
