// The first screen, which lists the projects that this person may open.
import router
import ../../src/account
import ../../src/projects { Summary }
import ./layout { Empty, Shell }

view ProjectsScreen() at "/" in Shell {
  live me = await Server.account.me()
  live listed = await Server.projects.list()

  <header>
    <h1>"Projects"</h1>
    if @me.is_lead { <NewProjectForm/> }
  </header>
  if @listed.is_empty() {
    <Empty heading="No projects yet">
      if @me.is_lead {
        "Add one for each building. Then list its beams, and put its installers on the crew."
      } else {
        "Ask the workshop lead to put you on a project's crew. It will then show up here."
      }
    </Empty>
  }
  <div class="projects">
    for project in @listed { <ProjectCard project={project}/> }
  </div>
}

view NewProjectForm() {
  <form
    class="row"
    on.submit={
      id = await Server.projects.add(form)
      form.reset()
      router.push("/projects/{id}/beams")
    }
  >
    <div>
      <input name="name" aria-label="New project" placeholder="Name of a new project" required/>
    </div>
    <button class="primary">"Add project"</button>
  </form>
}

view ProjectCard(project: Summary) {
  <a class="card stack project" href="/projects/{project.id}/requests">
    <h2>{project.name}</h2>
    <div class="row">
      <span class="badge" class.warning={project.waiting > 0}>"{project.waiting} waiting"</span>
      <span class="badge" class.success={project.approved > 0}>"{project.approved} approved"</span>
      <span class="badge">"{project.cut} cut"</span>
    </div>
  </a>
}
