import test_tabs { css }
import server/scenarios { wait }
import ../share/fit { joist, opening }
import ../share/timber { BeamSpec, Joint }
import ./beams
import ./main { play }
import ./projects
import ./screens { beam_address }
import ./workshop { approved_pipe, beam_named, open_workshop, take_back }

with scenarios, test_tabs

test "an assembly's beams are drawn to one scale, with their joints" {
  play(() => {
    shop = open_workshop()
    joints: List<Joint> = [Joint { id: 1, name: "Mortise", opening: opening(2000, 120) }]
    shop.lead.send(Server.beams.add(shop.id, BeamSpec { ..joist("B4"), length: 5000, joints }, 1))
    shop.lead.send(Server.beams.add(shop.id, BeamSpec { ..joist("A1"), assembly: "Roof" }, 1))

    tab = shop.paul.open_tab("/projects/{shop.id}/beams")
    expect tab.texts(css("main h2, .row-label a"))
      == ["Ceiling", "B1", "B2", "B3", "B4", "Roof", "A1"]
    expect tab.attribute(css("[aria-label='Drawing of B1']"), "viewBox") == "0 0 5000 240"
    expect tab.attribute(css("[aria-label='Drawing of B1'] .timber"), "width") == "4000"
    expect tab.attribute(css("[aria-label='Drawing of B1'] .end-zone + .end-zone"), "x") == "3700"
    expect tab.attribute(css("svg .joint"), "x") == "1940"
    expect tab.texts(css(".ruler span"))[..6] == ["0", "1000", "2000", "3000", "4000", "5000"]
  })
}

test "a project with no beams says so" {
  play(() => {
    lead = open_workshop().lead
    tab = lead.open_tab("/projects/{lead.send(Server.projects.add("School"))}/beams")
    expect tab.is_visible("No beams yet")
  })
}

test "the lead adds a row of beams, after correcting a mistake" {
  play(() => {
    shop = open_workshop()
    tab = shop.lead.open_tab("/projects/{shop.id}/beams")
    tab.click("Add beams")
    tab.click("Add a joint")
    typed: [(Str, Str)] = [
      ("Name", "R1"),
      ("Assembly", "Roof"),
      ("Length", "5000"),
      ("Height", "200"),
      ("How many", "2"),
      ("Start", "700"),
      ("Across", "100"),
      ("Step", "625"),
      ("Largest diameter", "200"),
      ("Distance from the ends", "400"),
      ("Spacing", "250"),
      ("Edge distance", "45"),
      ("Joint 1", "Bolt"),
      ("Center of joint 1", "4850"),
      ("Width of joint 1", "18"),
    ]
    for (label, text) in typed { tab.type(label, text) }
    tab.click("Add to project")
    expect tab.is_visible("A hole has to be smaller than the beam's height.")
    tab.type("Largest diameter", "60")
    tab.click("Add to project")

    tab.click("R2")
    expect tab.texts(css(".stats dd"))
      == ["5000 × 200", "700 mm", "725 mm", "60 mm", "400 mm", "250 mm", "45 mm"]
    expect tab.texts(css("tbody td")) == ["Bolt", "4850", "18", "", "141", ""]
  })
}

test "two leads who edit one beam don't undo each other" {
  play(() => {
    shop = open_workshop()
    editor = "{beam_address(shop, "B1")}/edit"
    (office, floor) = (shop.lead.open_tab(editor), shop.lead.open_tab(editor, browser: "tablet"))
    office.type("Spacing", "250")
    floor.type("Spacing", "150")
    office.click("Save")
    floor.click("Save")
    expect floor.has_text(css("form"), "while you were editing")
    expect beam_named(shop, "B1").spec.limits.spacing == 250
  })
}

test "the form says that a beam's name is fixed, for as long as it is" {
  play(() => {
    shop = approved_pipe()
    tab = shop.lead.open_tab("{beam_address(shop, "B1")}/edit")
    expect tab.has_text(css("form"), "Its name is fixed while a hole holds a place in it")
    tab.type("Name", "X1")
    tab.click("Save")
    expect tab.has_text(css("form"), "B1 can't be renamed, because approved plumbing hole #1")

    take_back(shop, 1)
    wait(15s)
    expect not tab.has_text(css("form"), "Its name is fixed")
    tab.click("Save")
    expect tab.texts(css("h1")) == ["X1"]
  })
}

test "the lead removes a beam, and an installer isn't offered that" {
  play(() => {
    shop = open_workshop()
    address = beam_address(shop, "B2")
    expect not shop.paul.open_tab(address).is_visible("Remove")
    tab = shop.lead.open_tab(address)
    tab.click("Remove")
    tab.click("Remove beam")
    expect tab.texts(css(".row-label a")) == ["B1", "B3"]
  })
}
