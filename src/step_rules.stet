// The rules on the steps that a request takes. rules.stet lists them all.
part of state

// ## Approving

fn what_was_approved_gets_cut(before: State, after: State, edit tx: Tx) {
  holds = all_edits(before, after, (earlier, later) => {
    if earlier.status.is_cut_or_can_be() { return later.plan == earlier.plan }
    not later.status.is_cut_or_can_be()
      or (later.status is :approved and later.plan == earlier.plan)
  })

  kept = tx.keeps_rule("what was approved is what gets cut", holds)
  proved require kept
}

// This isn't an invariant, since a level drain that's approved already keeps its holes.
fn no_level_drain_is_approved(before: State, after: State, edit tx: Tx) {
  holds = after.requests.all_changes(before.requests, (key, _, now) => {
    request = now else return true
    request.status is not :approved or can_fall(after.beams, key.0, request.plan)
  })

  kept = tx.keeps_rule("no fall is approved through beams with the same across", holds)
  proved require kept
}

// ## What can't be undone

fn a_cut_hole_stays(before: State, after: State, edit tx: Tx) {
  holds = after.requests.all_changes(before.requests, (_, was, now) => {
    earlier = was else return true
    not earlier.status.is_cut()
      or (now is some(later) and later.status.is_cut() and later.plan == earlier.plan)
  })

  kept = tx.keeps_rule("a hole that's been cut stays", holds)
  proved require kept
}

fn a_withdrawal_is_final(before: State, after: State, edit tx: Tx) {
  holds = all_edits(before, after, (earlier, later) => {
    not earlier.status.is_withdrawn()
      or (later.status.is_withdrawn() and later.plan == earlier.plan)
  })

  kept = tx.keeps_rule("a withdrawal is final", holds)
  proved require kept
}

// ## Holes that may have been drilled

// The workshop may have drilled it already, so it has to be possible to mark it as cut.
fn an_approval_is_remembered(before: State, after: State, edit tx: Tx) {
  holds = all_edits(before, after, (earlier, later) => {
    not earlier.status.is_cut_or_can_be()
      or later.status.is_cut_or_can_be()
      or (roles.is_lead(tx.role) and earlier.status is :approved and later.status is :waiting)
  })

  kept = tx.keeps_rule("an approval is remembered unless a lead takes it back", holds)
  proved require kept
}

// No withdrawal frees a place, even if its author is a lead.
fn only_a_leads_decision_frees_a_place(before: State, after: State, edit tx: Tx) {
  holds = all_edits(before, after, (earlier, later) => {
    not earlier.status.holds_place()
      or later.status.holds_place()
      or (roles.is_lead(tx.role) and later.status is :waiting | :not_drilled)
  })

  kept = tx.keeps_rule("only a lead's decision frees a place", holds)
  proved require kept
}

fn not_drilled_is_said_once(before: State, after: State, edit tx: Tx) {
  holds = all_edits(before, after, (earlier, later) => {
    if earlier.status is :not_drilled { return later.status.is_cut() }
    later.status is not :not_drilled or earlier.status is :unsettled | :withdrawn_after_approval
  })

  kept = tx.keeps_rule("only an unsettled request is marked as not drilled, once", holds)
  proved require kept
}

// ## The record of its steps

// A decision from a screen that's out of date is noticed by the history's length.
fn each_change_is_one_step(before: State, after: State, edit tx: Tx) {
  holds = after.requests.all_changes(before.requests, (_, was, now) => {
    later = now else return true
    event = later.history.last() else return false
    event.user_id == tx.user_id and event.at == tx.now and ends_history(event, was, later)
  })

  kept = tx.keeps_rule("each change is one step, added to the history", holds)
  proved require kept
}

// Whether this event is all that was added to a request's history, and says what happened to it.
// No other rule uses `Status.after`, so that a mistake in that table can't loosen them.
fn ends_history(event: Event, was: Request?, later: Request) -> Bool {
  earlier = was else return later.history.size == 1 and event.step is :send
  later.history.size == earlier.history.size + 1
    and later.history[..earlier.history.size] == earlier.history
    and earlier.status.after(event.step) == later.status
    and (later.plan == earlier.plan or event.step is :revise)
}

// An open board goes by the count to tell the lead which requests have changed.
fn changes_of_plan_are_counted(before: State, after: State, edit tx: Tx) {
  holds = all_edits(before, after, (earlier, later) => {
    if later.plan == earlier.plan {
      later.changes == earlier.changes
    } else {
      later.changes > earlier.changes
    }
  })

  kept = tx.keeps_rule("a request's count of changes rises just when its plan changes", holds)
  proved require kept
}
