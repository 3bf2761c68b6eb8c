// The buttons for a request's steps, which both the board and its own screen show.
import calls
import icons { Icon }
import widgets/dialog
import widgets/toasts
import ../../src/board { Card }
import ../../src/requests
import ./layout { Field }
import ./wording { measures, spot }

pub fn can_approve(card: Card) -> Bool {
  card.steps.has(:approve) and card.verdict is some(:passes(_, _))
}

// A button for each step that the server says this person may take.
pub view StepButtons(card: Card) {
  live decision = calls.deciding_on(card.version)
  live name = "#{card.number}"
  var is_declining = false

  fn approve() {
    await Server.requests.approve(@decision.seen)
    toasts.show("{@name} is approved.", kind: :success)
  }

  fn mark_cut() {
    detail = "{measures(card)}, in {card.beam_names.join(", ")}. This can't be undone."
    if await dialog.confirm("Has {@name} been cut?", detail: detail, accept: "Yes, it's cut") {
      await Server.requests.mark_cut(@decision.seen)
    }
  }

  // Its place is about to be free for others, and the workshop may still have it on paper.
  fn confirm_not_drilled(question: Str, accept: Str) -> Bool {
    holes = "{measures(card)}, in {card.beam_names.join(", ")}."
    detail = "{holes} Confirm that none of these holes has been drilled, and that they're struck off any printed list."
    await dialog.confirm(question, detail: detail, accept: accept, is_destructive: true)
  }

  fn take_back() {
    if await confirm_not_drilled("Take back the approval of {@name}?", "Take it back") {
      await Server.requests.take_back(@decision.seen)
    }
  }

  fn mark_not_drilled() {
    if await confirm_not_drilled("Mark {@name} as not drilled?", "Yes, it's not drilled") {
      await Server.requests.mark_not_drilled(@decision.seen)
    }
  }

  fn withdraw() {
    detail = if card.status.is_cut() {
      "Its holes have been cut, so they'll stay in every check."
    } else if card.status is :approved {
      "It may have been drilled already, so its place stays held until the lead has checked."
    } else {
      "Its place will be free for others."
    }

    if await dialog.confirm(
      "Withdraw {@name}?",
      detail: detail,
      accept: "Withdraw it",
      is_destructive: true,
    ) {
      await Server.requests.withdraw(@decision.seen)
    }
  }

  <div class="row steps">
    if can_approve(card) {
      <button class="small" aria-label="Approve {@name}" on.click={await approve()}>
        <Icon name={icons.check}/>"Approve"
      </button>
    }
    if card.steps.has(:mark_cut) {
      <button class="small" aria-label="Mark as cut {@name}" on.click={await mark_cut()}>
        <Icon name={icons.drill}/>"Mark as cut"
      </button>
    }
    if card.steps.has(:mark_not_drilled) {
      <button class="small" aria-label="Not drilled {@name}" on.click={await mark_not_drilled()}>
        "Not drilled"
      </button>
    }
    if card.steps.has(:revise) {
      if card.verdict is some(:blocked(_, :at(position, depth))) {
        <button
          class="small"
          on.click={await Server.requests.move(@decision.seen, position, depth: depth)}
        >
          "Move to {spot(position, depth)}"
        </button>
      }
      <a
        class="button small ghost"
        aria-label="Change {@name}"
        href="/projects/{card.version.project_id}/requests/{card.number}/edit"
      >
        "Change"
      </a>
    }
    if card.steps.has(:decline) {
      <button class="small ghost" aria-label="Decline {@name}" on.click={@is_declining = true}>
        "Decline"
      </button>
    }
    if card.steps.has(:take_back) {
      <button
        class="small ghost"
        aria-label="Take back approval {@name}"
        on.click={await take_back()}
      >
        "Take back approval"
      </button>
    }
    if card.steps.has(:withdraw) {
      <button class="small ghost" aria-label="Withdraw {@name}" on.click={await withdraw()}>
        "Withdraw"
      </button>
    }
  </div>
  if @is_declining {
    <dialog.Dialog aria-label="Decline a request" on.close={@is_declining = false}>
      <form
        on.submit={
          await Server.requests.decline(@decision.seen, form)
          @is_declining = false
        }
      >
        <h2>"Decline {@name}?"</h2>
        <p>"{card.author} will see your reason, and can change the request."</p>
        <Field label="Reason" name="reason" required autofocus/>
        <footer>
          <button class="danger">"Decline it"</button>
          <button type="button" on.click={@is_declining = false}>"Cancel"</button>
        </footer>
      </form>
    </dialog.Dialog>
  }
}
