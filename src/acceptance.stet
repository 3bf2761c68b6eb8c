// Proves that an offer holds good, by playing the three calls in turn. Nothing runs this code.
import calls { Seen }
import server/backend { Tx, User }
import ./board
import ./requests
import ./roles
import ./state { State }

// If a card offers a position and a depth, its author can move the request there, and a lead can
// then approve it there, as long as nothing else is saved in between.
pub fn an_offer_is_accepted(
  edit db: State,
  user: User,
  edit author: Tx,
  edit lead: Tx,
  project_id: Text,
  number: Int,
) -> Bool fails nothing {
  proved require db.is_sound() and roles.is_lead(lead.role)
  proved require user.id == author.user_id and db.is_on_crew(project_id, user.id)
  proved require db.saved_request(project_id, number)?.author_id == user.id
  claim result

  card = board.card(user, db, project_id, number) catch _ { return false }
  some(:blocked(_, :at(position, depth))) = card.verdict else return true
  prove card.version.project_id == project_id and card.version.number == number
  spec before = db
  spec offered = card.plan.moved_to(position, depth)
  prove db.passes_spec(project_id, number, offered) and offered.depth?.upstream == depth
  requests.move(edit db, edit author, Seen.of(card.version), position, depth: depth) catch _ {
    return false
  }

  proof state.own_row_is_immaterial(before, db, project_id, number, offered)
  prove db.saved_request(project_id, number)?.plan == offered
  moved = board.card(user, db, project_id, number) catch _ { return false }
  prove moved.version.project_id == project_id and moved.version.number == number
  prove db.has_project(project_id)
    and db.saved_request(project_id, number)?.status is some(:waiting)
  prove db.saved_request(project_id, number)?.history.size == moved.version.revision
  requests.approve(edit db, edit lead, Seen.of(moved.version)) catch _ { return false }
  prove db.saved_request(project_id, number)?.plan == offered
  approved = board.card(user, db, project_id, number) catch _ { return false }
  approved.status is :approved
    and approved.plan.hole.position == position
    and approved.plan.depth?.upstream == depth
}
