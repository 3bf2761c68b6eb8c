// Proves that an offer holds good, by playing the three calls in turn. Nothing runs this code.
import calls { Seen }
import server/backend { Tx, User }
import ./board
import ./requests
import ./roles
import ./state { State }

// If a card offers a position and a depth, its author can move the request there, and a lead can
// then approve it there, as long as nothing else is saved in between.
pub fn an_offer_is_accepted(
  edit db: State,
  user: User,
  edit author: Tx,
  edit lead: Tx,
  project_id: Text,
  number: Int,
) -> Bool fails nothing {
  proved require db.is_sound() and roles.is_lead(lead.role)
  proved require user.id == author.user_id and db.is_on_crew(project_id, user.id)
  proved require db.saved_request(project_id, number)?.author_id == user.id
  claim result

  card = board.card(user, db, project_id, number) catch _ { return false }
  some(:blocked(_, :at(position, depth))) = card.verdict else return true
  spec before = db
  requests.move(edit db, edit author, Seen.of(card.version), position, depth: depth) catch _ {
    return false
  }

  proof state.own_row_is_immaterial(
    before,
    db,
    project_id,
    number,
    card.plan.moved_to(position, depth),
  )
  moved = board.card(user, db, project_id, number) catch _ { return false }
  requests.approve(edit db, edit lead, Seen.of(moved.version)) catch _ { return false }
  approved = board.card(user, db, project_id, number) catch _ { return false }
  approved.status is :approved
    and approved.plan.hole.position == position
    and approved.plan.depth?.upstream == depth
}
