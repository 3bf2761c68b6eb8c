import test_tabs { css }
import server/scenarios
import ../share/fit { joist, opening }
import ../share/timber { BeamSpec, Joint }
import ./beams
import ./main { play }
import ./projects
import ./workshop { open_workshop }

with scenarios, test_tabs

test "an assembly's beams are drawn to one scale, with their joints" {
  play(() => {
    shop = open_workshop()
    joints: List<Joint> = [Joint { id: 1, name: "Mortise", opening: opening(2000, 120) }]
    shop.lead.send(Server.beams.add(shop.id, BeamSpec { ..joist("B4"), length: 5000, joints }, 1))
    shop.lead.send(Server.beams.add(shop.id, BeamSpec { ..joist("A1"), assembly: "Roof" }, 1))

    tab = shop.paul.open_tab("/projects/{shop.id}/beams")
    expect tab.texts(css("main h2, .row-label a"))
      == ["Ceiling", "B1", "B2", "B3", "B4", "Roof", "A1"]
    expect tab.attribute(css("[aria-label='Drawing of B1']"), "viewBox") == "0 0 5000 240"
    expect tab.attribute(css("[aria-label='Drawing of B1'] .timber"), "width") == "4000"
    expect tab.attribute(css("svg .joint"), "x") == "1940"
    expect tab.texts(css(".ruler span"))[..6] == ["0", "1000", "2000", "3000", "4000", "5000"]
  })
}

test "a project with no beams says so" {
  play(() => {
    lead = open_workshop().lead
    tab = lead.open_tab("/projects/{lead.send(Server.projects.add("School"))}/beams")
    expect tab.is_visible("No beams yet")
  })
}
