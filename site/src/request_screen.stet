// One request, with its beams and its history.
import locale
import ../../src/beams
import ../../src/board { HistoryLine }
import ../../src/projects
import ./beam_rows { BeamRows }
import ./drawing { Legend }
import ./findings { Findings, StatusBadge }
import ./layout { Shell }
import ./project_bar { ProjectBar }
import ./run_table { RunTable }
import ./step_buttons { StepButtons }
import ./wording { measures }

view RequestScreen(
  project_id: Text,
  number: Int,
) at "/projects/{project_id}/requests/{number}" in Shell {
  live project = await Server.projects.one(project_id)
  live card = await Server.board.card(project_id, number)
  live history = await Server.board.history(project_id, number)
  live cards = await Server.board.cards(project_id)
  live all_beams = await Server.beams.list(project_id)
  live own_beams = @card.plan.beams_among(@all_beams)

  <ProjectBar project={@project}/>
  <header>
    <hgroup>
      <h1>"#{number} {@card.plan.purpose}"</h1>
      <p>"{measures(@card)} · {@card.trade.label} · {@card.author}"</p>
    </hgroup>
    <StepButtons card={@card}/>
  </header>
  <div class="card stack verdict">
    <div><StatusBadge status={@card.status}/></div>
    <Findings card={@card}/>
  </div>
  <BeamRows
    project_id={project_id}
    beams={@own_beams}
    cards={@cards}
    position={@card.plan.hole.position}
  />
  <Legend/>
  <RunTable beams={@own_beams} run={@card.plan.hole} course={@card.course}/>
  <History lines={@history}/>
}

view History(lines: [HistoryLine]) {
  <section>
    <h2>"History"</h2>
    <ol class="list history">
      for index, line in lines key index {
        <li>
          <div>
            <span>"{line.step.done} by {line.name}"</span>
            if not line.note.is_empty() { <small>{line.note}</small> }
          </div>
          <time class="muted">{locale.date_time(line.at)}</time>
        </li>
      }
    </ol>
  </section>
}
