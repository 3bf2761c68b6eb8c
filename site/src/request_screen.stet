// One request, with its beams and its history.
import locale
import ../../share/timber { Beam }
import ../../src/beams
import ../../src/board { Card, HistoryLine }
import ../../src/projects
import ./drawing { BeamDrawing, CenterLine, DrawingRow, Legend, Ruler }
import ./layout { Shell }
import ./project_bar { ProjectBar }
import ./run_table { RunTable }
import ./request_parts { Findings, StatusBadge, StepButtons, measures, waiting_marks }

view RequestScreen(
  project_id: Text,
  number: Int,
) at "/projects/{project_id}/requests/{number}" in Shell {
  live project = await Server.projects.one(project_id)
  live card = await Server.board.card(project_id, number)
  live history = await Server.board.history(project_id, number)
  live cards = await Server.board.cards(project_id)
  live all_beams = await Server.beams.list(project_id)
  live own_beams = @card.plan.beams_among(@all_beams)

  <ProjectBar project={@project}/>
  <header>
    <hgroup>
      <h1>"#{number} {@card.plan.purpose}"</h1>
      <p>"{measures(@card)} · {@card.trade.label} · {@card.author}"</p>
    </hgroup>
    <StepButtons card={@card}/>
  </header>
  <div class="card stack verdict">
    <div><StatusBadge status={@card.status}/></div>
    <Findings card={@card}/>
  </div>
  <RunDrawing card={@card} beams={@own_beams} cards={@cards}/>
  <Legend/>
  <RunTable beams={@own_beams} run={@card.plan.hole} course={@card.course}/>
  <History lines={@history}/>
}

view RunDrawing(card: Card, beams: [Beam], cards: [Card]) {
  live project_id = card.version.project_id
  live span = drawing.span_of(beams)

  <div>
    for beam in beams {
      <DrawingRow>
        view label() {
          <a href="/projects/{@project_id}/beams/{beam.id}">{beam.spec.name}</a>
        }
        <BeamDrawing
          project_id={@project_id}
          beam={beam}
          span={@span}
          others={waiting_marks(cards, beam)}
        >
          if @span.has(card.plan.hole.position) {
            <CenterLine position={card.plan.hole.position} height={beam.spec.height}/>
          }
        </BeamDrawing>
      </DrawingRow>
    }
    <DrawingRow><Ruler span={@span}/></DrawingRow>
  </div>
}

view History(lines: [HistoryLine]) {
  <section>
    <h2>"History"</h2>
    <ol class="list history">
      for index, line in lines key index {
        <li>
          <div>
            <span>"{line.step.done} by {line.name}"</span>
            if not line.note.is_empty() { <small>{line.note}</small> }
          </div>
          <time class="muted">{locale.date_time(line.at)}</time>
        </li>
      }
    </ol>
  </section>
}
