import server/scenarios
import ../share/fit { joist, opening }
import ../share/timber { Joint, Label }
import ./main { play }
import ./projects
import ./requests
import ./workshop {
  Workshop, approve, approved_pipe, ask, beam_edit, beam_named, card, change_beam, mark_cut,
  mark_not_drilled, open_workshop, plan, stair_opening, steps_of, withdraw,
}

with scenarios

fn names_in(shop: Workshop) -> List<Text> {
  shop.paul.send(Server.beams.list(shop.id)).map(beam => Text(beam.spec.name))
}

test "a row of beams is numbered, and listed in the order that people count" {
  play(() => {
    shop = open_workshop()
    shop.lead.send(Server.beams.add(shop.id, joist("B9"), 2))
    shop.lead.send(Server.beams.add(shop.id, joist("B4"), 1))
    expect names_in(shop) == ["B1", "B2", "B3", "B4", "B9", "B10"]
  })
}

test "each beam of a row lies one step further across" {
  play(() => {
    shop = open_workshop()
    first = BeamSpec { ..joist("C1"), across: 28_750 }
    expect shop.lead.send(Server.beams.add(shop.id, joist("C1"), 3, step: 625)) fails e
      and e.message == "A step needs an across for the first beam."
    expect shop.lead.send(Server.beams.add(shop.id, first, 3, step: 626)) fails e
      and e.message == "The last beam would lie more than 30000 mm across."

    shop.lead.send(Server.beams.add(shop.id, first, 3, step: 625))
    shop.lead.send(Server.beams.add(shop.id, BeamSpec { ..joist("D1"), across: 0 }, 2))
    expect shop.paul.send(Server.beams.list(shop.id)).map(beam => beam.spec.across)
      == [none, none, none, 28_750, 29_375, 30_000, 0, 0]
  })
}

test "if one name in a row is taken, none of the row is added" {
  play(() => {
    shop = open_workshop()
    expect shop.lead.send(Server.beams.add(shop.id, joist("b0"), 2)) fails e
      and e.message == "This project already has a beam called B1."
    expect names_in(shop) == ["B1", "B2", "B3"]

    renaming =
      Server.beams.update(shop.id, beam_named(shop, "B1").id, Edit.of(joist("B1"), joist("B2")))
    expect shop.lead.send(renaming) fails e and e.message.contains("already has a beam")
    shop.lead.send(Server.beams.add(shop.lead.send(Server.projects.add("School")), joist("B1"), 1))
  })
}

test "if one name in a row is too long, none of the row is added" {
  play(() => {
    (shop, stem) = (open_workshop(), "D".repeat(39))
    expect shop.lead.send(Server.beams.add(shop.id, joist("{stem}9"), 2)) fails e
      and e.message == "“{stem}10” is too long a name."
    expect names_in(shop) == ["B1", "B2", "B3"]
  })
}

test "a beam can't have the same joint twice" {
  play(() => {
    shop = open_workshop()
    joints = List.filled(2, Joint { id: 1, name: "Mortise", opening: opening(2000, 60) })
    expect shop.lead.send(Server.beams.add(shop.id, BeamSpec { ..joist("C1"), joints }, 1)) fails e
      and e.message == "A joint is listed twice."
  })
}

test "a beam that couldn't exist is refused" {
  play(() => {
    shop = open_workshop()
    mortise = Joint { id: 1, name: "Mortise", opening: opening(4001, 60) }
    expect shop.lead.send(
      Server.beams.add(shop.id, BeamSpec { ..joist("C1"), height: 80 }, 1)
    ) fails e and e.message == "A hole has to be smaller than the beam's height."
    expect shop.lead.send(
      Server.beams.add(shop.id, BeamSpec { ..joist("C1"), joints: [mortise] }, 1)
    ) fails e and e.message == "The joint “Mortise” is past the end of the beam."
  })
}

test "an installer can't add, change or remove a beam" {
  play(() => {
    shop = open_workshop()
    beam = beam_named(shop, "B1")
    change = Edit.of(beam.spec, joist("C1"))
    expect shop.paul.send(Server.beams.add(shop.id, joist("C1"), 1)) fails e
      and e.kind is :forbidden
    expect shop.paul.send(Server.beams.update(shop.id, beam.id, change)) fails e
      and e.kind is :forbidden
    expect shop.paul.send(Server.beams.remove(shop.id, Seen.of(beam))) fails e
      and e.kind is :forbidden
  })
}

test "a beam can't be shortened so that a withdrawn but cut hole is too near its end" {
  play(() => {
    shop = open_workshop()
    pipe = ask(shop, shop.paul, opening(3000, 60), ["B1"])
    approve(shop, pipe)
    mark_cut(shop, pipe)
    withdraw(shop, shop.paul, pipe)

    expect change_beam(shop, "B1", beam => { beam.length = 3329 }) fails e
      and e.message
        == "Hole #1 would no longer pass. B1: leaves 299 mm to the far end, and needs 300 mm."
    expect shop.lead.send(beam_edit(shop, "B1", beam => { beam.length = 3330 })).length == 3330
  })
}

test "a request never names a beam that's been removed, or is another project's" {
  play(() => {
    shop = open_workshop()
    _ = ask(shop, shop.paul, opening(1000, 60), ["B1"])
    expect shop.lead.send(Server.beams.remove(shop.id, Seen.of(beam_named(shop, "B1")))) fails e
      and e.message == "A request goes through this beam, so it can't be removed."

    var stale = plan(shop, opening(1000, 60), ["B2", "B3"])
    shop.lead.send(Server.beams.remove(shop.id, Seen.of(beam_named(shop, "B3"))))
    expect shop.paul.send(Server.requests.send(shop.id, stale)) fails e
      and e.message == "One of those beams has been removed."

    school = shop.lead.send(Server.projects.add("School"))
    shop.lead.send(Server.beams.add(school, joist("S1"), 1))
    stale.beam_ids = [shop.lead.send(Server.beams.list(school))[0].id]
    expect shop.paul.send(Server.requests.send(shop.id, stale)) fails e and e.kind is :invalid
  })
}

test "a stray space makes neither a second beam of one name, nor a second assembly" {
  play(() => {
    shop = open_workshop()
    shop.lead.send(Server.beams.add(shop.id, BeamSpec { ..joist("D 1"), assembly: "Ceiling " }, 1))
    expect beam_named(shop, "D 1").spec.assembly == "Ceiling"
    expect shop.lead.send(Server.beams.add(shop.id, joist("D  1"), 1)) fails e
      and e.message == "This project already has a beam called D 1."
  })
}

// Text that reads as "Süd 1" on a screen or on paper.
fn look_alike() -> Label {
  (is_composed, place) = (each(true, false), each(0..3))
  unseen: Str = each(" ", "\t", "\u{a0}", "\u{ad}", "\u{200b}", "\u{200e}", "\u{feff}")
  word = if is_composed { "Süd" } else { "Su\u{308}d" }
  text = match place {
    0 => "{unseen}{word} 1"
    1 => "{word}{unseen} 1"
    else => "{word} 1{unseen}"
  }

  Label.of(text) else panic("it's short")
}

test "names that look the same are the same, whether a beam is added or edited" {
  play(() => {
    (shop, typed) = (open_workshop(), look_alike())
    shop.lead.send(Server.beams.add(shop.id, BeamSpec { ..joist(typed), assembly: typed }, 2))
    expect change_beam(shop, "B1", beam => { beam.name = typed }) fails e
      and e.message == "This project already has a beam called Süd 1."

    moving = beam_edit(shop, "B1", beam => { beam.assembly = typed })
    expect shop.lead.send(moving).assembly == "Süd 1"
    expect shop.lead.send(Server.beams.list(shop.id))
        .map(it => "{it.spec.assembly}: {it.spec.name}")
      == ["Ceiling: B2", "Ceiling: B3", "Süd 1: B1", "Süd 1: Süd 1", "Süd 1: Süd 2"]
  })
}

test "a beam's name and its assembly have to have something that shows" {
  play(() => {
    shop = open_workshop()
    beam = each(joist("\u{ad}"), BeamSpec { ..joist("C1"), assembly: "\u{200e}" })
    expect shop.lead.send(Server.beams.add(shop.id, beam, each(1, 2))) fails e
      and e.kind is :invalid
  })
}

test "a beam with a cut hole can't be renamed, even after a withdrawal" {
  play(() => {
    shop = approved_pipe()
    mark_cut(shop, 1)
    if each(false, true) { withdraw(shop, shop.paul, 1) }
    expect change_beam(shop, "B1", beam => { beam.name = "X1" }) fails e
      and e.message
        == "B1 can't be renamed, because cut plumbing hole #1 holds a place in it, and the workshop finds a beam by its name."
    expect shop.lead.send(Server.beams.add(shop.id, joist("B1"), 1)) fails e and e.kind is :invalid
  })
}

test "a beam keeps its name until the lead frees its hole's place, but its case and assembly can change" {
  play(() => {
    shop = approved_pipe()
    expect change_beam(shop, "B1", beam => { beam.name = "X1" }) fails e
      and e.message.contains("approved plumbing hole #1")
    withdraw(shop, shop.paul, 1)
    expect change_beam(shop, "B1", beam => { beam.name = "X1" }) fails e
      and e.message.contains("withdrawn plumbing hole #1 (may have been drilled)")

    expect shop.lead.send(beam_edit(shop, "B1", beam => { beam.name = "b1" })).name == "b1"
    expect shop.lead.send(beam_edit(shop, "b1", beam => { beam.assembly = "Roof" })).assembly
      == "Roof"

    mark_not_drilled(shop, 1)
    expect shop.lead.send(beam_edit(shop, "b1", beam => { beam.name = "X1" })).name == "X1"
  })
}

test "a fixed name can still be typed in any way that reads the same" {
  play(() => {
    shop = approved_pipe()
    typed: Label = each(" B1 ", "B\u{ad}1", "\u{200b}B1\u{a0}")
    expect shop.lead.send(beam_edit(shop, "B1", beam => { beam.name = typed })).name == "B1"
    expect change_beam(shop, "B1", beam => { beam.name = "B 1" }) fails e
      and e.message.contains("can't be renamed")
  })
}

test "a waiting request follows a beam that's renamed, and takes no step" {
  play(() => {
    shop = stair_opening()
    lights = ask(shop, shop.elke, opening(3000, 20), ["B2"])
    change_beam(shop, "B2", beam => { beam.name = "X2" })
    expect card(shop, lights).beam_names == ["X2"] and steps_of(shop, lights) == [(:send, "elke")]
    approve(shop, lights)
    expect card(shop, lights).status is :approved
  })
}
