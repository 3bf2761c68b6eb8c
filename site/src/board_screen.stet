// The request board, with a lane for each stage.
import text_search
import ../../share/lifecycle { Status }
import ../../src/board { Card }
import ../../src/projects
import ./approve_all { ApproveAll }
import ./findings { Findings }
import ./layout { Shell }
import ./project_bar { ProjectBar }
import ./step_buttons { StepButtons }
import ./wording { measures }

table Lane  | title: Str              | if_empty: Str? {
  unsettled | "May have been drilled" | none
  waiting   | "Waiting"               | "Nothing is waiting."
  declined  | "Declined"              | none
  approved  | "Approved"              | "Nothing is ready to cut."
  cut       | "Cut"                   | "Nothing has been cut."
  withdrawn | "Withdrawn"             | none
}

table lane_for(status: Status) -> Lane {
  :waiting                                => :waiting
  :declined                               => :declined
  :approved                               => :approved
  :cut or :withdrawn_after_cut            => :cut
  :withdrawn or :not_drilled              => :withdrawn
  :unsettled or :withdrawn_after_approval => :unsettled
}

view BoardScreen(
  project_id: Text,
  edit search: Text = "",
  edit only_mine: Bool = false,
) at "/projects/{project_id}/requests" in Shell {
  live project = await Server.projects.one(project_id)
  live cards = await Server.board.cards(project_id)
  live shown = @cards.filter(card => (card.is_mine or not @only_mine) and is_match(card, @search))
  var changes_at_opening = Map.of(@cards, card => (card.number, card.changes))

  <ProjectBar project={@project}/>
  <header>
    <h1>"Requests"</h1>
    if @project.trade is not none or @only_mine {
      <label><input type="checkbox" role="switch" checked={edit @only_mine}/>"Only mine"</label>
    }
    <input
      type="search"
      aria-label="Search"
      placeholder="Beam, trade, person…"
      value={edit @search}
    />
    if @project.trade is not none {
      <a class="button primary" href="/projects/{project_id}/requests/new">"Ask for holes"</a>
    }
  </header>
  if @shown.size < @cards.size {
    <p class="muted" role="status">
      "Showing {@shown.size} of {@cards.size.with_noun("request", "requests")}."
    </p>
  }
  <div class="board" tabindex="-1">
    <div>
      <LaneOf lane={:unsettled} cards={@shown}/>
      <LaneOf lane={:waiting} cards={@shown}>
        view top(own) {
          <ApproveAll waiting={own} changes_at_opening={@changes_at_opening}/>
        }
      </LaneOf>
      <LaneOf lane={:declined} cards={@shown}/>
    </div>
    <div><LaneOf lane={:approved} cards={@shown}/></div>
    <div><LaneOf lane={:cut} cards={@shown}/><LaneOf lane={:withdrawn} cards={@shown}/></div>
  </div>
}

fn is_match(card: Card, search: Str) -> Bool {
  text = "#{card.number} {card.plan.purpose} {card.trade.label} {card.author} {card.beam_names.join(" ")}"
  search.words().list().all(word => text_search.contains(text, word))
}

// `top` is drawn beside the heading, and is given the lane's own cards.
view LaneOf(lane: Lane, cards: [Card], top: view([Card]) = view(_) {}) {
  live own = cards.filter(card => lane_for(card.status) == lane)

  if @own.is_empty() and lane.if_empty is none { return }
  <div class="lane lane-{lane.name}" role="group" aria-label={lane.title}>
    <div class="lane-top">
      <h2>{lane.title} " " <span class="count">{@own.size}</span></h2>
      top(@own)
    </div>
    if @own.is_empty() and lane.if_empty is some(words) { <p class="muted">{words}</p> }
    for card in @own { <RequestCard card={card}/> }
  </div>
}

view RequestCard(card: Card) {
  <article class="card request {card.trade.name}" id="request-{card.number}">
    <div>
      <h3>
        <a href="/projects/{card.version.project_id}/requests/{card.number}">
          "#{card.number} {card.plan.purpose}"
        </a>
      </h3>
      <small class="muted"><span class="trade">{card.trade.label}</span> " · {card.author}"</small>
    </div>
    <p class="measures"><strong>{measures(card)}</strong> " in {card.beam_names.join(", ")}"</p>
    <Findings card={card}/>
    <StepButtons card={card}/>
  </article>
}
