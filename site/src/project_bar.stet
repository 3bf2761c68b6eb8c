// The top of each of a project's screens, with its name and links to the others.
import icons { Icon }
import router
import ../../src/projects { Project }

pub view ProjectBar(project: Project) {
  <title>{project.name}</title>
  <div class="project-bar">
    <p class="project-name">{project.name}</p>
    <nav aria-label="Project">
      <SectionLink project={project} section="requests">
        <Icon name={icons.clipboard_list}/>"Requests"
      </SectionLink>
      <SectionLink project={project} section="beams"><Icon name={icons.ruler}/>"Beams"</SectionLink>
      <SectionLink project={project} section="cutting">
        <Icon name={icons.drill}/>"Cutting list"
      </SectionLink>
      <SectionLink project={project} section="crew">
        <Icon name={icons.hard_hat}/>"Crew"
      </SectionLink>
    </nav>
  </div>
}

view SectionLink(project: Project, section: Str, children: view()) {
  <a
    href="/projects/{project.id}/{section}"
    aria-current={if router.segments().get(2) == section { "page" }}
  >
    children()
  </a>
}
