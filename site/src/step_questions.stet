// What the page asks before a step that's hard to undo.
import calls { Seen }
import widgets/dialog
import ../../src/board { Card }
import ../../src/requests { Version }
import ./layout { Field }
import ./wording { measures }

pub fn confirm_cut(card: Card) -> Bool {
  detail = "{holes_of(card)} This can't be undone."
  await dialog.confirm("Has #{card.number} been cut?", detail: detail, accept: "Yes, it's cut")
}

pub fn confirm_taking_back(card: Card) -> Bool {
  await confirm_freeing(card, "Take back the approval of #{card.number}?", "Take it back")
}

pub fn confirm_not_drilled(card: Card) -> Bool {
  await confirm_freeing(card, "Mark #{card.number} as not drilled?", "Yes, it's not drilled")
}

// Its place is about to be free for others, and the workshop may still have it on paper.
fn confirm_freeing(card: Card, question: Str, accept: Str) -> Bool {
  detail = "{holes_of(card)} Confirm that none of these holes has been drilled, and that they're struck off any printed list."
  await dialog.confirm(question, detail: detail, accept: accept, is_destructive: true)
}

fn holes_of(card: Card) -> Text { "{measures(card)}, in {card.beam_names.join(", ")}." }

pub fn confirm_withdrawal(card: Card) -> Bool {
  detail = if card.status.is_cut() {
    "Its holes have been cut, so they'll stay in every check."
  } else if card.status is :approved {
    "It may have been drilled already, so its place stays held until the lead has checked."
  } else {
    "Its place will be free for others."
  }

  question = "Withdraw #{card.number}?"
  await dialog.confirm(question, detail: detail, accept: "Withdraw it", is_destructive: true)
}

// `seen` comes from the view that shows the request, which also notices a change from before this
// opened.
pub view DeclineDialog(card: Card, seen: Seen<Version>, on.close) {
  <dialog.Dialog aria-label="Decline a request" on.close={on.close()}>
    <form
      on.submit={
        await Server.requests.decline(seen, form)
        await on.close()
      }
    >
      <h2>"Decline #{card.number}?"</h2>
      <p>"{card.author} will see your reason, and can change the request."</p>
      <Field label="Reason" name="reason" required autofocus/>
      <footer>
        <button class="danger">"Decline it"</button>
        <button type="button" on.click={on.close()}>"Cancel"</button>
      </footer>
    </form>
  </dialog.Dialog>
}
