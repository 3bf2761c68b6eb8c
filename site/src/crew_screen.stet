// Who works on a project. The lead changes that here, and can rename the project.
import avatar { Avatar }
import editing { Draft }
import text_search
import widgets/combobox { Option, SearchableSelect }
import widgets/dialog
import ../../share/trades { Trade }
import ../../src/crew { Installer }
import ../../src/people
import ../../src/projects { Project }
import ./layout { Empty, Field, Shell }
import ./project_bar { ProjectBar }

view CrewScreen(project_id: Text) at "/projects/{project_id}/crew" in Shell {
  live project = await Server.projects.one(project_id)
  live installers = await Server.crew.list(project_id)

  <ProjectBar project={@project}/>
  <hgroup>
    <h1>"Crew"</h1>
    <p>"These installers can see this project and ask for holes in it."</p>
  </hgroup>
  <div class="columns">
    <div class="wide">
      if @installers.is_empty() {
        <Empty heading="Nobody is on the crew yet">
          "Add this building's plumbers and electricians."
        </Empty>
      }
      <ul class="list" tabindex="-1">
        for installer in @installers { <InstallerRow project={@project} installer={installer}/> }
      </ul>
    </div>
    if @project.is_lead {
      <div class="stack">
        <AddInstallerForm project_id={project_id}/>
        <RenameForm project={@project}/>
      </div>
    }
  </div>
}

view InstallerRow(project: Project, installer: Installer) {
  fn remove() {
    detail = "They'll no longer see this project. Their requests and holes stay."
    if await dialog.confirm(
      "Take {installer.name} off the crew?",
      detail: detail,
      accept: "Take off",
    ) {
      await Server.crew.remove(project.id, installer.id)
    }
  }

  <li>
    <Avatar name={installer.name}/>
    <div class="installer">{installer.name}<small>{installer.trade.worker}</small></div>
    if project.is_lead {
      <button class="ghost" aria-label="Remove {installer.name}" on.click={await remove()}>
        "Remove"
      </button>
    }
  </li>
}

view AddInstallerForm(project_id: Text) {
  var search = ""
  live everyone = Server.people.list()
  live options = @everyone.map(accounts => options_among(accounts, @search))

  <form
    class="card"
    on.submit={
      // allow(unchecked-edit): The form only adds, and starts from no saved value.
      await Server.crew.add(project_id, form)
      form.reset()
    }
  >
    <h2>"Add an installer"</h2>
    <label>
      "Person"
      <SearchableSelect
        name="person_id"
        placeholder="Name or email"
        options={@options}
        on.search={@search = value}
        required
      />
    </label>
    <label>
      "Trade"
      <select name="trade">
        for trade in Trade.all { <option value={trade}>{trade.worker}</option> }
      </select>
    </label>
    <p class="muted">
      "If they have no account yet, " <a href="/people">"invite them"</a> " first."
    </p>
    <button class="primary">"Add to crew"</button>
  </form>
}

// Anyone can join under any name, even one that looks like an address. So each option begins with
// the address that's been confirmed.
fn options_among(accounts: [people.Person], search: Str) -> List<Option> {
  accounts
    .filter(person => not person.is_disabled)
    .map(person => Option { value: person.id, label: "{person.email} ({person.name})" })
    .filter(option => text_search.contains(option.label, search))
}

view RenameForm(project: Project) {
  var draft = Draft.of(project.name)

  <form
    class="card"
    edits={edit @draft}
    key={project.id}
    on.submit={await Server.projects.rename(project.id, form)}
  >
    <Field label="Project name" value={edit @draft} required/>
    <button>"Rename"</button>
  </form>
}
