// Proves that someone outside a project learns nothing about it, whether they ask about that
// project or about their own. Nothing runs this code.
import calls { CallError, Edit, Seen }
import error
import server/backend { Tx, User }
import ../share/lifecycle { Plan }
import ../share/timber { Millimeters }
import ./beams
import ./board
import ./crew
import ./projects
import ./requests { Reason, Version }
import ./state { State }

// Every query that names a project, with its other arguments. Add a case for each new one.
pub type Query =
  | project
  | summary  // its line in the list of projects
  | crew
  | beams
  | beam(id: Text)
  | cards
  | card(number: Int)
  | history(number: Int)

// The same for each mutation that doesn't take `Staff`.
pub type Mutation =
  | send(Plan)
  | revise(Seen<Version>, change: Edit<Plan>)
  | move(Seen<Version>, position: Millimeters, depth: Millimeters?)
  | withdraw(Seen<Version>)
  | approve(Seen<Version>)
  | approve_all(List<Version>)
  | decline(Seen<Version>, reason: Reason)
  | take_back(Seen<Version>)
  | mark_cut(Seen<Version>)
  | mark_not_drilled(Seen<Version>)

// An outsider gets one fixed refusal, whatever is saved, and whether or not the project exists.
pub fn an_outsider_reads_nothing(db: State, user: User, project_id: Text, query: Query) -> Bool
    fails nothing {
  proved require not db.may_see(project_id, user.id, user.role)
  claim result

  is_turned_away(() => match query {
    :project => { _ = projects.one(user, db, project_id) }
    :summary => { _ = projects.summary(db, db.viewer(user, project_id)) }
    :crew => { _ = crew.list(user, db, project_id) }
    :beams => { _ = beams.list(user, db, project_id) }
    :beam(id) => { _ = beams.one(user, db, project_id, id) }
    :cards => { _ = board.cards(user, db, project_id) }
    :card(number) => { _ = board.card(user, db, project_id, number) }
    :history(number) => { _ = board.history(user, db, project_id, number) }
  })
}

// They get the same one if they try to change a request, even with a good guess at its version.
pub fn an_outsider_changes_nothing(
  edit db: State,
  edit tx: Tx,
  project_id: Text,
  mutation: Mutation,
) -> Bool fails nothing {
  proved require not db.may_see(project_id, tx.user_id, tx.role) and is_about(mutation, project_id)
  claim result

  is_turned_away(() => match mutation {
    :send(plan) => { _ = requests.send(edit db, edit tx, project_id, plan) }
    :revise(seen, change) => { _ = requests.revise(edit db, edit tx, seen, change) }
    :move(seen, position, depth) => requests.move(edit db, edit tx, seen, position, depth: depth)
    :withdraw(seen) => requests.withdraw(edit db, edit tx, seen)
    :approve(seen) => requests.approve(edit db, edit tx, seen)
    :approve_all(shown) => {
      _ = requests.approve_all(edit db, edit tx, project_id, shown)
    }
    :decline(seen, reason) => requests.decline(edit db, edit tx, seen, reason)
    :take_back(seen) => requests.take_back(edit db, edit tx, seen)
    :mark_cut(seen) => requests.mark_cut(edit db, edit tx, seen)
    :mark_not_drilled(seen) => requests.mark_not_drilled(edit db, edit tx, seen)
  })
}

// What anyone is told about one project, refusals included, doesn't depend on any other's rows.
pub fn other_projects_make_no_difference(
  a: State,
  b: State,
  user: User,
  project_id: Text,
  query: Query,
) -> ProofOnly<Bool> fails nothing {
  proved require a.agrees_with(b, project_id)
  claim result

  proof state.same_rows_in(a, b, project_id)
  match query {
    :project => is_alike(a, b, db => projects.one(user, db, project_id))
    :summary => is_alike(a, b, db => projects.summary(db, db.viewer(user, project_id)))
    :crew => is_alike(a, b, db => crew.list(user, db, project_id))
    :beams => is_alike(a, b, db => beams.list(user, db, project_id))
    :beam(id) => is_alike(a, b, db => beams.one(user, db, project_id, id))
    :cards => is_alike(a, b, db => board.cards(user, db, project_id))
    :card(number) => is_alike(a, b, db => board.card(user, db, project_id, number))
    :history(number) => is_alike(a, b, db => board.history(user, db, project_id, number))
  }
}

type Outcome<T, E> = replied(T) | refused(E)

fn outcome<T, E>(call: fn() -> T fails E) -> Outcome<T, E> {
  :replied(call() catch failure { return :refused(failure) })
}

fn is_alike<T, E>(a: State, b: State, query: fn(State) -> T fails E) -> ProofOnly<Bool> {
  (in_a, in_b) = (outcome(() => query(a)), outcome(() => query(b)))
  proof_only(identical(in_a, in_b))
}

spec fn is_about(mutation: Mutation, project_id: Str) -> Bool {
  match mutation {
    :send(_) | :approve_all(_) => true
    :revise(seen, _)
      | :move(seen, _, _)
      | :decline(seen, _)
      | :withdraw(seen)
      | :approve(seen)
      | :take_back(seen)
      | :mark_cut(seen)
      | :mark_not_drilled(seen) => seen.value.project_id == project_id
  }
}

fn is_turned_away(call: fn() fails CallError | error.Error) -> Bool {
  call() catch failure {
    return failure is CallError(refusal) and refusal == calls.not_found(state.no_such_project)
  }

  false
}
