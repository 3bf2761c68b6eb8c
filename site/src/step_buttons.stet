// The buttons for a request's steps, which both the board and its own screen show.
import calls
import icons { Icon }
import widgets/toasts
import ../../src/board { Card }
import ../../src/requests
import ./step_questions {
  DeclineDialog, confirm_cut, confirm_not_drilled, confirm_taking_back, confirm_withdrawal,
}
import ./wording { spot }

pub fn can_approve(card: Card) -> Bool {
  card.steps.has(:approve) and card.verdict is some(:passes(_, _))
}

// A button for each step that the server says this person may take.
pub view StepButtons(card: Card) {
  live decision = calls.deciding_on(card.version)
  live name = "#{card.number}"
  var is_declining = false

  fn approve() {
    await Server.requests.approve(@decision.seen)
    toasts.show("{@name} is approved.", kind: :success)
  }

  fn mark_cut() {
    if await confirm_cut(card) { await Server.requests.mark_cut(@decision.seen) }
  }

  fn mark_not_drilled() {
    if await confirm_not_drilled(card) { await Server.requests.mark_not_drilled(@decision.seen) }
  }

  fn take_back() {
    if await confirm_taking_back(card) { await Server.requests.take_back(@decision.seen) }
  }

  fn withdraw() {
    if await confirm_withdrawal(card) { await Server.requests.withdraw(@decision.seen) }
  }

  <div class="row steps">
    if can_approve(card) {
      <button class="small" aria-label="Approve {@name}" on.click={await approve()}>
        <Icon name={icons.check}/>"Approve"
      </button>
    }
    if card.steps.has(:mark_cut) {
      <button class="small" aria-label="Mark as cut {@name}" on.click={await mark_cut()}>
        <Icon name={icons.drill}/>"Mark as cut"
      </button>
    }
    if card.steps.has(:mark_not_drilled) {
      <button class="small" aria-label="Not drilled {@name}" on.click={await mark_not_drilled()}>
        "Not drilled"
      </button>
    }
    if card.steps.has(:revise) {
      if card.verdict is some(:blocked(_, :at(position, depth))) {
        <button
          class="small"
          on.click={await Server.requests.move(@decision.seen, position, depth: depth)}
        >
          "Move to {spot(position, depth)}"
        </button>
      }
      <a
        class="button small ghost"
        aria-label="Change {@name}"
        href="/projects/{card.version.project_id}/requests/{card.number}/edit"
      >
        "Change"
      </a>
    }
    if card.steps.has(:decline) {
      <button class="small ghost" aria-label="Decline {@name}" on.click={@is_declining = true}>
        "Decline"
      </button>
    }
    if card.steps.has(:take_back) {
      <button
        class="small ghost"
        aria-label="Take back approval {@name}"
        on.click={await take_back()}
      >
        "Take back approval"
      </button>
    }
    if card.steps.has(:withdraw) {
      <button class="small ghost" aria-label="Withdraw {@name}" on.click={await withdraw()}>
        "Withdraw"
      </button>
    }
  </div>
  if @is_declining {
    <DeclineDialog card={card} seen={@decision.seen} on.close={@is_declining = false}/>
  }
}
