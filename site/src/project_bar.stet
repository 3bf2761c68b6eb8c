// The top of each of a project's screens, with its name and links to the others.
import icons { Icon }
import router
import ../../src/projects { Project }

pub view ProjectBar(project: Project) {
  live section = router.segments().get(2) else ""

  <title>{project.name}</title>
  <div class="project-bar">
    <p class="project-name">{project.name}</p>
    <nav aria-label="Project">
      <a href="/projects/{project.id}/crew" aria-current={if @section == "crew" { "page" }}>
        <Icon name={icons.hard_hat}/>"Crew"
      </a>
    </nav>
  </div>
}
