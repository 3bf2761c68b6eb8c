// The rules on who may make a change. rules.stet lists them all.
part of state

fn only_a_lead_sets_anothers_name(before: State, after: State, edit tx: Tx) {
  only_own_name = after.names.all_changes(before.names, (id, _, _) => id == tx.user_id)
  tx.guard_rule("only a lead sets someone else's name", roles.is_lead(tx.role) or only_own_name)
}

fn only_a_lead_sets_up_a_project(before: State, after: State, edit tx: Tx) {
  is_unchanged = after.projects.all_changes(before.projects, (_, _, _) => false)
    and after.crew.all_changes(before.crew, (_, _, _) => false)
    and after.beams.all_changes(before.beams, (_, _, _) => false)
  kept = tx.keeps_rule("only a lead sets up a project", roles.is_lead(tx.role) or is_unchanged)
  proved require kept
}

fn a_request_stays_its_senders(before: State, after: State, edit tx: Tx) {
  holds = after.requests.all_changes(before.requests, (key, was, now) => {
    request = now else return false
    earlier = was
      else return request.author_id == tx.user_id
        and after.crew.get((key.0, tx.user_id)) == request.trade
        and request.status is :waiting

    request.author_id == earlier.author_id and request.trade == earlier.trade
  })

  kept = tx.keeps_rule("a request is sent by one of the crew, and stays theirs", holds)
  proved require kept
}

// An author who has left the crew has left their requests behind, even if they're a lead.
fn someone_off_the_crew_only_decides(before: State, after: State, edit tx: Tx) {
  holds = after.requests.all_changes(before.requests, (key, was, now) => {
    (some(earlier), some(later)) = (was, now) else return true
    before.crew.has((key.0, tx.user_id))
      or (roles.is_lead(tx.role) and not is_authors_step(earlier, later))
  })

  kept = tx.keeps_rule("someone who isn't on the crew can only decide", holds)
  proved require kept
}

fn only_a_lead_decides(before: State, after: State, edit tx: Tx) {
  holds = all_edits(before, after, (earlier, later) => {
    roles.is_lead(tx.role) or not is_decision(earlier.status, later.status)
  })

  kept = tx.keeps_rule("only a lead decides on a request", holds)
  proved require kept
}

fn only_its_author_changes_a_request(before: State, after: State, edit tx: Tx) {
  holds = all_edits(before, after, (earlier, later) => {
    earlier.author_id == tx.user_id or not is_authors_step(earlier, later)
  })

  kept = tx.keeps_rule("only its author changes or withdraws a request", holds)
  proved require kept
}

// Whether a request has been approved, declined, taken back, cut or marked as not drilled.
fn is_decision(earlier: Status, later: Status) -> Bool {
  (later != earlier and later is :approved | :declined | :not_drilled)
    or (earlier is :approved and later is :waiting)
    or later.is_cut() != earlier.is_cut()
}

// Whether a request has been changed, sent again or withdrawn.
fn is_authors_step(earlier: Request, later: Request) -> Bool {
  later.plan != earlier.plan
    or later.status == earlier.status
    or earlier.status is :declined
    or later.status.is_withdrawn() != earlier.status.is_withdrawn()
}
