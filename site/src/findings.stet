// What the page says of a request's state, and of whether it passes.
import icons { Icon }
import ../../share/lifecycle { Status }
import ../../share/problems
import ../../share/suggest { Offer }
import ../../src/board { Card }
import ../../src/rivals { Rivals }
import ./wording

table badge_tone(status: Status) -> Literal {
  :waiting or :unsettled       => "warning"
  :declined                    => "danger"
  :approved                    => "success"
  :cut or :withdrawn_after_cut => "primary"
  else                         => "muted"
}

pub view StatusBadge(status: Status) {
  <span class="badge {badge_tone(status)}">{status.label}</span>
}

// What someone needs to know before they act on a request.
pub view Findings(card: Card) {
  match card.verdict {
    some(:passes(rivals, maybe_drilled)) => <Passing rivals={rivals} maybe_drilled={maybe_drilled}/>
    some(:blocked(found, offer)) => <Problems found={found} offer={offer}/>
    none => {}
  }
  if status_note(card) is some((tone, icon, text)) {
    <Finding tone={tone} icon={icon} text={text}/>
  }
}

// What a request's status means for it, if that needs saying.
fn status_note(card: Card) -> (Literal, icons.Drawing, Text)? {
  match card.status {
    :waiting =>
      ("warning", icons.message_square, "It was declined before: {try card.earlier_reason}")
    :declined => ("", icons.message_square, card.note)
    :unsettled => (
      "warning",
      icons.triangle_alert,
      "Withdrawn, but it may have been drilled. Its place is held until the lead has checked.",
    )
    :withdrawn_after_approval => (
      "muted",
      icons.info,
      "Withdrawn, and it holds no place. If it had been drilled already, the lead should mark it as cut.",
    )
    :not_drilled => ("muted", icons.info, "It wasn't drilled, so it holds no place.")
    :withdrawn_after_cut => ("muted", icons.info, "Withdrawn, but its holes stay in every check.")
    :approved | :cut | :withdrawn => none
  }
}

view Passing(rivals: Rivals, maybe_drilled: Rivals) {
  <Finding tone="success" icon={icons.circle_check} text="Passes in every beam."/>
  if not rivals.numbers.is_empty() {
    <Finding
      tone="warning"
      icon={icons.triangle_alert}
      text="Can't be approved together with {either(rivals)}."
    />
  }
  if not maybe_drilled.numbers.is_empty() {
    <Finding
      tone="warning"
      icon={icons.triangle_alert}
      text="Too near if the workshop has drilled {either(maybe_drilled)}, withdrawn after approval. Check the timber first."
    />
  }
}

fn either(found: Rivals) -> Text {
  wording.list_requests(found.numbers, has_more: found.has_more, list_type: :disjunction)
}

pub view Problems(found: [Text], offer: Offer) {
  for problem in found {
    <Finding tone="danger" icon={icons.circle_x} text={problem}/>
  }
  <Finding icon={icons.move_horizontal} text={problems.describe(offer)}/>
}

pub view Finding(icon: icons.Drawing, text: Str, tone: Literal = "") {
  <p class="finding {tone}"><Icon name={icon}/>{text}</p>
}
