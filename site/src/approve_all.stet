// The lead's button at the top of the Waiting lane.
import icons { Icon }
import widgets/dialog
import widgets/toasts
import ../../src/board { Card }
import ../../src/requests
import ./request_parts { can_approve }

// `waiting` are the cards that the lane is showing, oldest first.
pub view ApproveAll(waiting: [Card]) {
  live passing = waiting.filter(card => can_approve(card))

  fn approve_all() {
    // The board goes on changing behind the question, which is only about these.
    (shown, counted) = (Set.of(waiting.map(card => card.number)), @passing.map(card => card.version))
    project_id = counted.first()?.project_id else return
    question = "Approve {counted.size.with_noun("request", "requests")}?"
    if not await dialog.confirm(question, accept: "Approve {counted.size}") { return }

    outcome = await Server.requests.approve_all(project_id, counted)
    (approved, left) = (outcome.approved.size, outcome.waiting.count(number => shown.has(number)))
    toasts.show(
      "{approved.with_noun("request was", "requests were")} approved. {left.with_noun("of those shown is", "of those shown are")} still waiting.",
      kind: if approved == counted.size { :success } else { :warning },
    )
  }

  if not @passing.is_empty() {
    <button class="small" on.click={await approve_all()}>
      <Icon name={icons.check_check}/>"Approve all ({@passing.size})"
    </button>
  }
}
