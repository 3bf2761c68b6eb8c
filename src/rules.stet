// The rules that every change has to obey, whichever mutation made it. If one is broken, nothing is
// saved.
part of state

pub State is saved_state.Stored {
  keeps_members = true
  keeps_jobs = true
  staff_role = Role.lead.rank()

  fn rules(before: State, after: State, edit tx: saved_state.Tx) {
    State { names, projects, crew, beams, requests } = after
    is_lead = roles.is_lead(tx.role)

    only_own_name = names.all_changes(before.names, (id, _, _) => id == tx.user_id)
    tx.guard_rule("only a lead sets someone else's name", is_lead or only_own_name)

    is_setup_unchanged = projects.all_changes(before.projects, (_, _, _) => false)
      and crew.all_changes(before.crew, (_, _, _) => false)
      and beams.all_changes(before.beams, (_, _, _) => false)
    kept_setup = tx.keeps_rule("only a lead sets up a project", is_lead or is_setup_unchanged)
    proved require kept_setup

    // The workshop finds a beam by its name, so another beam could take it, and have no holes.
    do_names_stay = beams.all_changes(before.beams, (key, was, now) => {
      (some(earlier), some(later)) = (was, now) else return true
      beam_names.key(later.spec.name) == beam_names.key(earlier.spec.name)
        or not before.has_holes_in(key.0, key.1)
    })

    kept_beam_names =
      tx.keeps_rule("a beam keeps its name while a hole holds a place in it", do_names_stay)
    proved require kept_beam_names

    // A plan is fixed once it's approved, so only an edit of a beam could move its holes.
    do_holes_stay = beams.all_changes(before.beams, (key, was, now) => {
      was is none or now is none or first_moved(before, beams, key.0, key.1) is none
    })

    kept_centers = tx.keeps_rule("once approved, a hole never moves in its beam", do_holes_stay)
    proved require kept_centers

    // Testing the requests of the beams that changed is enough to keep all holes where they are.
    proof only_own_beams_count(before.beams, beams)
    if not tx.skips_proof {
      proved require after.keeps_holes_of(before)
    }

    is_own = requests.all_changes(before.requests, (key, was, now) => {
      request = now else return false
      earlier = was
        else return request.author_id == tx.user_id
          and crew.get((key.0, tx.user_id)) == request.trade
          and request.status is :waiting

      request.author_id == earlier.author_id and request.trade == earlier.trade
    })

    kept_own = tx.keeps_rule("a request is sent by one of the crew, and stays theirs", is_own)
    proved require kept_own

    // An author who has left the crew has left their requests behind, even if they're a lead.
    is_from_crew = requests.all_changes(before.requests, (key, was, now) => {
      (some(earlier), some(later)) = (was, now) else return true
      before.crew.has((key.0, tx.user_id)) or (is_lead and not is_authors_step(earlier, later))
    })

    kept_crew = tx.keeps_rule("someone who isn't on the crew can only decide", is_from_crew)
    proved require kept_crew

    is_decided_by_lead = all_edits(before, after, (earlier, later) => {
      is_lead or not is_decision(earlier.status, later.status)
    })

    kept_decisions = tx.keeps_rule("only a lead decides on a request", is_decided_by_lead)
    proved require kept_decisions

    is_changed_by_author = all_edits(before, after, (earlier, later) => {
      earlier.author_id == tx.user_id or not is_authors_step(earlier, later)
    })

    kept_authors =
      tx.keeps_rule("only its author changes or withdraws a request", is_changed_by_author)
    proved require kept_authors

    is_as_approved =
      all_edits(before, after, (earlier, later) => { follows_approval(earlier, later) })

    kept_approvals = tx.keeps_rule("what was approved is what gets cut", is_as_approved)
    proved require kept_approvals

    // This isn't an invariant, since a level drain in older data keeps its holes.
    do_drains_fall = requests.all_changes(before.requests, (key, _, now) => {
      request = now else return true
      request.status is not :approved or can_fall(beams, key.0, request.plan)
    })

    kept_falls =
      tx.keeps_rule("no fall is approved through beams with the same across", do_drains_fall)
    proved require kept_falls

    do_cuts_stay = requests.all_changes(before.requests, (_, was, now) => {
      earlier = was else return true
      not earlier.status.is_cut()
        or (now is some(later) and later.status.is_cut() and later.plan == earlier.plan)
    })

    kept_cuts = tx.keeps_rule("a hole that's been cut stays", do_cuts_stay)
    proved require kept_cuts

    stays_withdrawn = all_edits(before, after, (earlier, later) => {
      not earlier.status.is_withdrawn()
        or (later.status.is_withdrawn() and later.plan == earlier.plan)
    })

    kept_withdrawals = tx.keeps_rule("a withdrawal is final", stays_withdrawn)
    proved require kept_withdrawals

    // The workshop may have drilled it already, so it has to be possible to mark it as cut.
    is_approval_kept = all_edits(before, after, (earlier, later) => {
      not was_approved(earlier.status)
        or was_approved(later.status)
        or (is_lead and earlier.status is :approved and later.status is :waiting)
    })

    kept_drilled =
      tx.keeps_rule("an approval is remembered unless a lead takes it back", is_approval_kept)
    proved require kept_drilled

    // For the same reason, no withdrawal frees a place, even if its author is a lead.
    is_place_kept = all_edits(before, after, (earlier, later) => {
      not earlier.status.holds_place()
        or later.status.holds_place()
        or (is_lead and later.status is :waiting | :not_drilled)
    })

    kept_places = tx.keeps_rule("only a lead's decision frees a place", is_place_kept)
    proved require kept_places

    is_settled_once = all_edits(before, after, (earlier, later) => {
      if earlier.status is :not_drilled { return later.status.is_cut() }
      later.status is not :not_drilled or earlier.status is :unsettled | :withdrawn_after_approval
    })

    kept_settled =
      tx.keeps_rule("only an unsettled request is marked as not drilled, once", is_settled_once)
    proved require kept_settled

    // A decision from a screen that's out of date is noticed by the history's length.
    is_recorded = requests.all_changes(before.requests, (_, was, now) => {
      later = now else return true
      event = later.history.last() else return false
      event.user_id == tx.user_id and event.at == tx.now and ends_history(event, was, later)
    })

    kept_history = tx.keeps_rule("each change is one step, added to the history", is_recorded)
    proved require kept_history

    // An open board goes by the count to tell the lead which requests have changed.
    is_counted = all_edits(before, after, (earlier, later) => {
      if later.plan == earlier.plan {
        later.changes == earlier.changes
      } else {
        later.changes > earlier.changes
      }
    })

    kept_count =
      tx.keeps_rule("a request's count of changes rises just when its plan changes", is_counted)
    proved require kept_count
  }

  // A hole can stop passing through a change to a request or to a beam, so each has a rule.
  fn invariants(before: State, after: State, edit checks: saved_state.Checks) {
    do_beams_exist = after.requests.all_changes(before.requests, (key, was, now) => {
      request = now else return true
      (was is some(earlier) and earlier.plan == request.plan)
        or after.has_beams(key.0, request.plan)
    })

    kept_names = checks.keeps_rule("a request's beams are in its project", do_beams_exist)
    proved require kept_names

    do_holes_pass = after.requests.all_changes(before.requests, (key, _, now) => {
      request = now else return true
      not request.status.holds_place() or has_room(after, key.0, key.1, request.plan)
    })

    kept_holes =
      checks.keeps_rule("a hole that holds a place passes in all of its beams", do_holes_pass)
    proved require kept_holes

    do_beams_suit = after.beams.all_changes(before.beams, (key, _, now) => {
      beam = now else return not is_requested(after, key.0, key.1)
      suits_its_holes(after, key.0, key.1, beam.spec)
    })

    kept_beams =
      checks.keeps_rule("a beam isn't changed or removed from under its holes", do_beams_suit)
    proved require kept_beams

    // A start compares the saved rows with an empty State. From there on, the rules above are
    // proved to keep all of the rows sound, though they only look at those that changed.
    checks.guard_rule(
      "all of the saved holes pass",
      before.requests.size() > 0 or after.do_all_holes_pass(),
    )
    proof only_own_beams_count(before.beams, after.beams)
    proved require if before.is_sound() and checks.have_passed() { after.is_sound() }
  }
}

// Tests each request that was there before, and has been edited.
fn all_edits(before: State, after: State, rule: fn(Request, Request) -> Bool) -> Bool {
  after.requests.all_changes(before.requests, (_, was, now) => {
    (some(earlier), some(later)) = (was, now) else return true
    rule(earlier, later)
  })
}

// Whether this event is all that was added to a request's history, and says what happened to it.
fn ends_history(event: Event, was: Request?, later: Request) -> Bool {
  earlier = was else return later.history.size == 1 and event.step is :send
  later.history.size == earlier.history.size + 1
    and later.history[..earlier.history.size] == earlier.history
    and earlier.status.after(event.step) == later.status
    and (later.plan == earlier.plan or event.step is :revise)
}

// The rest don't use `Status.after`, so that a mistake in that table can't loosen them.
fn is_decision(earlier: Status, later: Status) -> Bool {
  (later != earlier and later is :approved | :declined | :not_drilled)
    or (earlier is :approved and later is :waiting)
    or later.is_cut() != earlier.is_cut()
}

// Whether a request has been changed, sent again or withdrawn.
fn is_authors_step(earlier: Request, later: Request) -> Bool {
  later.plan != earlier.plan
    or later.status == earlier.status
    or earlier.status is :declined
    or later.status.is_withdrawn() != earlier.status.is_withdrawn()
}

fn follows_approval(earlier: Request, later: Request) -> Bool {
  if was_approved(earlier.status) { return later.plan == earlier.plan }
  not was_approved(later.status) or (later.status is :approved and later.plan == earlier.plan)
}

fn was_approved(status: Status) -> Bool {
  status.holds_place() or status is :withdrawn_after_approval | :not_drilled
}
