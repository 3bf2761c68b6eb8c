// The lead's button at the top of the Waiting lane.
import icons { Icon }
import widgets/dialog
import widgets/toasts
import ../../src/board { Card }
import ../../src/requests
import ./step_buttons { can_approve }
import ./wording { list_requests }

// `waiting` are the cards that the lane is showing, oldest first. `changes_at_opening` has each
// request's count of changes when the board was opened, by number.
pub view ApproveAll(waiting: [Card], changes_at_opening: Map<Int, Int>) {
  live passing = waiting.filter(card => can_approve(card))

  fn approve_all() {
    // The board goes on changing behind the question, which is only about these.
    (shown, counted) =
      (Set.of(waiting.map(card => card.number)), @passing.map(card => card.version))
    project_id = counted.first()?.project_id else return
    if not await dialog.confirm(
      "Approve {counted.size.with_noun("request", "requests")}?",
      detail: warnings(@passing, changes_at_opening),
      accept: "Approve {counted.size}",
    ) {
      return
    }

    outcome = await Server.requests.approve_all(project_id, counted)
    (approved, left) = (Set.of(outcome.approved), outcome.waiting.count(it => shown.has(it)))
    message = "{approved.size.with_noun("request was", "requests were")} approved. {left.with_noun("of those shown is", "of those shown are")} still waiting."
    missed = counted.map(version => version.number).filter(number => not approved.has(number))
    if missed.is_empty() {
      toasts.show(message, kind: :success)
    } else {
      // The lead agreed to more than was done, so this stays until it's dismissed.
      toasts.show(
        "{message} {list_requests(missed)} had changed or no longer passed.",
        kind: :warning,
        duration: 0s,
      )
    }
  }

  if not @passing.is_empty() {
    <button class="small" on.click={await approve_all()}>
      <Icon name={icons.check_check}/>"Approve all ({@passing.size})"
    </button>
  }
}

// What the lead would have been told, one card at a time.
fn warnings(cards: [Card], changes_at_opening: Map<Int, Int>) -> Text {
  with_rivals = numbers_where(
    cards,
    card => card.verdict is some(:passes(rivals, _)) and not rivals.numbers.is_empty(),
  )
  near_drilled = numbers_where(
    cards,
    card => card.verdict is some(:passes(_, drilled)) and not drilled.numbers.is_empty(),
  )
  declined = numbers_where(cards, card => card.earlier_reason is not none)
  changed =
    numbers_where(cards, card => card.changes > (changes_at_opening.get(card.number) else 0))

  var sentences = List<Text>()
  if not with_rivals.is_empty() {
    sentences.push(
      "{list_requests(with_rivals)} can't be approved together with some other request that's waiting. The oldest are approved first, and any that then don't pass are left waiting."
    )
  }

  if not near_drilled.is_empty() {
    sentences.push(
      "A withdrawn hole may have been drilled too near {list_requests(near_drilled)}. Check the timber first."
    )
  }

  if not declined.is_empty() {
    verb = if declined.size == 1 { "was" } else { "were" }
    sentences.push("{list_requests(declined)} {verb} declined before.")
  }

  if not changed.is_empty() {
    sentences.push("{list_requests(changed)} changed while this board was open.")
  }

  sentences.join(" ")
}

fn numbers_where(cards: [Card], applies: fn(Card) -> Bool) -> List<Int> {
  cards.filter_map(card => if applies(card) { card.number } else { none })
}
