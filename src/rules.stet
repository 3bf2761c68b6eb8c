// The rules that every change has to obey, whichever mutation made it. If one is broken, nothing is
// saved.
part of state

pub State is saved_state.Stored {
  keeps_members = true
  keeps_jobs = true
  staff_role = Role.lead.rank()

  // Each rule is a function, whose `proved require` is proved of every route. Stet only passes
  // those on because this function ends with one of its own.
  fn rules(before: State, after: State, edit tx: Tx) {
    // A new table won't compile until it's listed here, as a reminder to give it rules.
    State { names: _, projects: _, crew: _, beams: _, requests: _ } = after

    // Who may make a change, in people_rules.stet
    only_a_lead_sets_anothers_name(before, after, edit tx)
    only_a_lead_sets_up_a_project(before, after, edit tx)
    a_request_stays_its_senders(before, after, edit tx)
    someone_off_the_crew_only_decides(before, after, edit tx)
    only_a_lead_decides(before, after, edit tx)
    only_its_author_changes_a_request(before, after, edit tx)

    // How a beam may be edited, in beam_rules.stet
    a_beam_with_holes_keeps_its_name(before, after, edit tx)
    an_approved_hole_never_moves(before, after, edit tx)

    // The steps that a request takes, in step_rules.stet
    what_was_approved_gets_cut(before, after, edit tx)
    no_level_drain_is_approved(before, after, edit tx)
    a_cut_hole_stays(before, after, edit tx)
    a_withdrawal_is_final(before, after, edit tx)
    an_approval_is_remembered(before, after, edit tx)
    only_a_leads_decision_frees_a_place(before, after, edit tx)
    not_drilled_is_said_once(before, after, edit tx)
    each_change_is_one_step(before, after, edit tx)
    changes_of_plan_are_counted(before, after, edit tx)

    // Testing the requests of the beams that changed is enough to keep all holes where they are.
    proof only_own_beams_count(before.beams, after.beams)
    if not tx.skips_proof {
      proved require after.keeps_holes_of(before)
    }
  }

  // A hole can lose its room through a change to a request or to a beam, so each has a rule.
  fn invariants(before: State, after: State, edit checks: saved_state.Checks) {
    do_beams_exist = after.requests.all_changes(before.requests, (key, was, now) => {
      request = now else return true
      (was is some(earlier) and earlier.plan == request.plan)
        or after.has_beams(key.0, request.plan)
    })

    kept_beams_exist = checks.keeps_rule("a request's beams are in its project", do_beams_exist)
    proved require kept_beams_exist

    do_holes_have_room = after.requests.all_changes(before.requests, (key, _, now) => {
      request = now else return true
      not request.status.holds_place() or has_room(after, key.0, key.1, request.plan)
    })

    kept_room =
      checks.keeps_rule("a hole that holds a place passes in all of its beams", do_holes_have_room)
    proved require kept_room

    do_beams_suit = after.beams.all_changes(before.beams, (key, _, now) => {
      beam = now else return not is_requested(after, key.0, key.1)
      suits_its_holes(after, key.0, key.1, beam.spec)
    })

    kept_beams_suit =
      checks.keeps_rule("a beam isn't changed or removed from under its holes", do_beams_suit)
    proved require kept_beams_suit

    // A start compares the saved rows with an empty State. From there on, the rules above are
    // proved to keep all of the rows sound, though they only look at those that changed.
    checks.guard_rule(
      "all of the saved holes pass",
      before.requests.size() > 0 or after.do_all_holes_have_room(),
    )
    proof only_own_beams_count(before.beams, after.beams)
    proved require if before.is_sound() and checks.have_passed() { after.is_sound() }
  }
}

// Tests each request that was there before, and has been edited.
fn all_edits(before: State, after: State, rule: fn(Request, Request) -> Bool) -> Bool {
  after.requests.all_changes(before.requests, (_, was, now) => {
    (some(earlier), some(later)) = (was, now) else return true
    rule(earlier, later)
  })
}
