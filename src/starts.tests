// A position is measured from the building's reference line, wherever each beam starts.
import test_tabs { css }
import server/scenarios
import ../share/fit { joist, opening }
import ../share/timber { BeamSpec, Joint }
import ./beams
import ./main { play }
import ./old_stores { old_workshop, play_on }
import ./screens { cutting_list, middle_of }
import ./workshop {
  all_four, approve, ask, beam_named, card, change_beam, mark_cut, mark_not_drilled, stair_opening,
  withdraw,
}

with scenarios, test_tabs

test "a run's center in each beam is its position less the beam's start" {
  play(() => {
    shop = stair_opening()
    _ = ask(shop, shop.elke, opening(2000, 20), all_four)
    approve(shop, 1)
    expect cutting_list(shop) == [
      "B1 | Ceiling | Electrical | #1 | 2000 | mid-height | Ø 20",
      "B2 | Ceiling | Electrical | #1 | 2000 | mid-height | Ø 20",
      "B3 | Ceiling | Electrical | #1 | 2000 | mid-height | Ø 20",
      "B4 | Ceiling | Electrical | #1 | 800 | mid-height | Ø 20",
    ]
    expect ask(shop, shop.paul, opening(2050, 20), ["B4"]) fails e
      and e.message
        == "That hole doesn't pass. B4: leaves 30 mm to approved electrical hole #1, and needs 100 mm. The nearest position that passes is 2120 mm."
  })
}

test "a run has to keep from each beam's own ends and joints, and can't miss one" {
  play(() => {
    shop = stair_opening()
    expect ask(shop, shop.elke, opening(1400, 20), all_four) fails e
      and e.message
        == "That hole doesn't pass. B4: leaves 190 mm to the marked end, and needs 300 mm. The nearest position that passes is 1510 mm."
    expect ask(shop, shop.elke, opening(1000, 20), all_four) fails e
      and e.message
        == "That hole doesn't pass. B4: is missed by the run, since it lies from 1200 to 4000 mm. The nearest position that passes is 1510 mm."
    expect ask(shop, shop.elke, opening(1000, 20), ["B1", "B2", "B3"]) == 1

    mortise = Joint { id: 1, name: "Mortise", opening: opening(400, 40) }
    change_beam(shop, "B4", beam => beam.joints.push(mortise))
    expect ask(shop, shop.elke, opening(1400, 20), all_four) fails e
      and e.message.ends_with("The nearest position that passes is 1730 mm.")
  })
}

test "a beam has to end within 30000 of the reference line" {
  play(() => {
    shop = stair_opening()
    beam = BeamSpec { ..joist("C1"), length: 2800, start: 27_201 }
    message = "A beam has to end within 30000 mm of the reference line."
    expect shop.lead.send(Server.beams.add(shop.id, beam, 1)) fails e and e.message == message
    shop.lead.send(Server.beams.add(shop.id, BeamSpec { ..beam, start: 27_200 }, 1))
    expect change_beam(shop, "C1", it => { it.length = 2801 }) fails e and e.message == message
    expect ask(shop, shop.elke, opening(30_000, 20), ["C1"]) fails e
      and e.message.ends_with("The nearest position that passes is 29690 mm.")
  })
}

test "a start is fixed by a hole that's cut or can still be marked as cut" {
  play(() => {
    shop = stair_opening()
    _ = ask(shop, shop.paul, opening(2500, 50), all_four)
    for step in 0..4 {
      match step {
        0 => approve(shop, 1)
        1 => withdraw(shop, shop.paul, 1)
        2 => mark_not_drilled(shop, 1)
        else => mark_cut(shop, 1)
      }

      status = card(shop, 1).status.label.lower_ascii()
      expect change_beam(shop, "B4", beam => { beam.start = 1201 }) fails e
        and e.message.starts_with("That would move a hole of request #1 ({status}).")
    }

    expect beam_named(shop, "B4").holes.map(hole => hole.bore) == [opening(1300, 50)]
  })
}

test "a withdrawn hole in older data fixes its beam's start, but not its length" {
  play_on(:lost_places, () => {
    shop = old_workshop("Shed")
    expect change_beam(shop, "B1", beam => { beam.start = 100 }) fails e
      and e.message.contains("request #1 (withdrawn after approval)")
    change_beam(shop, "B1", beam => { beam.length = 900 })
    change_beam(shop, "B3", beam => { beam.start = 100 })
  })
}

test "a run's holes are drawn one above another, over one ruler" {
  play(() => {
    shop = stair_opening()
    mortise = Joint { id: 1, name: "Mortise", opening: opening(1800, 40) }
    change_beam(shop, "B4", beam => beam.joints.push(mortise))
    _ = ask(shop, shop.elke, opening(2000, 20), all_four)
    if each(false, true) { approve(shop, 1) }

    tab = shop.paul.open_tab("/projects/{shop.id}/{each("beams", "requests/1")}")
    tick = middle_of(tab, css(".ruler span", text: "2000"))
    for name in all_four {
      in_it = ".beam-drawing:has([aria-label='Drawing of {name}'])"
      expect (middle_of(tab, css("{in_it} circle")) - tick).abs() < 1.0
      expect (middle_of(tab, css("{in_it} .tag")) - tick).abs() < 1.0
    }

    expect tab.attribute(css("[aria-label='Drawing of B4'] .timber"), "x") == "1200"
    expect tab.attribute(css("svg .joint"), "x") == "2980"
  })
}

test "a drawing begins at its lowest start, and a click in it is measured from the reference line" {
  play(() => {
    shop = stair_opening()
    change_beam(shop, "B4", beam => { beam.assembly = "Landing" })
    tab = shop.elke.open_tab("/projects/{shop.id}/requests/new")
    tab.type("Diameter", "20")
    tab.click(css(".pointer-area:has([aria-label='Drawing of B4']) .target"))
    expect tab.value("Position") == "2600"
    expect tab.attribute(css("[aria-label='Drawing of B4']"), "viewBox") == "1200 0 2800 240"
    expect tab.count(css(".free[x='1510'][width='2180']")) == 1

    tab.type("Position", "3500")
    tick = middle_of(tab, css("fieldset > div:last-of-type .ruler span", text: "3500"))
    expect (middle_of(tab, css(".proposed")) - tick).abs() < 1.0
  })
}
