import server/scenarios
import ../share/fit { joist, opening }
import ../share/timber { Joint }
import ./main { play }
import ./projects
import ./workshop { Workshop, beam_named, open_workshop }

with scenarios

fn names_in(shop: Workshop) -> List<Text> {
  shop.paul.send(Server.beams.list(shop.id)).map(beam => Text(beam.spec.name))
}

test "a row of beams is numbered, and listed in the order that people count" {
  play(() => {
    shop = open_workshop()
    shop.lead.send(Server.beams.add(shop.id, joist("B9"), 2))
    shop.lead.send(Server.beams.add(shop.id, joist("B4"), 1))
    expect names_in(shop) == ["B1", "B2", "B3", "B4", "B9", "B10"]
  })
}

test "if one name in a row is taken, none of the row is added" {
  play(() => {
    shop = open_workshop()
    expect shop.lead.send(Server.beams.add(shop.id, joist("b0"), 2)) fails e
      and e.message == "This project already has a beam called B1."
    expect names_in(shop) == ["B1", "B2", "B3"]

    renaming =
      Server.beams.update(shop.id, beam_named(shop, "B1").id, Edit.of(joist("B1"), joist("B2")))
    expect shop.lead.send(renaming) fails e and e.message.contains("already has a beam")
    shop.lead.send(Server.beams.add(shop.lead.send(Server.projects.add("School")), joist("B1"), 1))
  })
}

test "a beam that couldn't exist is refused" {
  play(() => {
    shop = open_workshop()
    mortise = Joint { id: 1, name: "Mortise", opening: opening(4001, 60) }
    expect shop.lead.send(
      Server.beams.add(shop.id, BeamSpec { ..joist("C1"), height: 80 }, 1)
    ) fails e and e.message == "A hole has to be smaller than the beam's height."
    expect shop.lead.send(
      Server.beams.add(shop.id, BeamSpec { ..joist("C1"), joints: [mortise] }, 1)
    ) fails e and e.message == "The joint “Mortise” is past the end of the beam."
  })
}

test "an installer can't add, change or remove a beam" {
  play(() => {
    shop = open_workshop()
    beam = beam_named(shop, "B1")
    change = Edit.of(beam.spec, joist("C1"))
    expect shop.paul.send(Server.beams.add(shop.id, joist("C1"), 1)) fails e
      and e.kind is :forbidden
    expect shop.paul.send(Server.beams.update(shop.id, beam.id, change)) fails e
      and e.kind is :forbidden
    expect shop.paul.send(Server.beams.remove(shop.id, Seen.of(beam))) fails e
      and e.kind is :forbidden
  })
}
