// These scenes call the server directly, as anyone could.
import server/scenarios { anonymous }
import ../share/fit { opening }
import ./board
import ./main { play }
import ./people { invited }
import ./workshop {
  Workshop, approve, ask, beam_named, card, decline, mark_cut, move, open_workshop, plan, seen,
  withdraw,
}

with scenarios

fn holes_in(shop: Workshop) -> List<List<Int>> {
  ["B1", "B2", "B3"].map(name => beam_named(shop, name).holes.map(hole => hole.number))
}

test "of two trades' clashing requests, the second isn't approved in any of its beams" {
  play(() => {
    shop = open_workshop()
    pipe = ask(shop, shop.paul, opening(1000, 60), ["B1", "B2"])
    lights = ask(shop, shop.elke, opening(1239, 20), ["B3", "B2"])
    approve(shop, pipe)
    expect approve(shop, lights) fails e
      and e.message
        == "That hole doesn't pass. B2: leaves 199 mm to approved plumbing hole #1, and needs 200 mm. The nearest position that passes is 1240 mm."
    expect holes_in(shop) == [[1], [1], []]

    expect move(shop, shop.elke, lights, 761) fails e and e.kind is :invalid
    move(shop, shop.elke, lights, 1240)
    approve(shop, lights)
    expect holes_in(shop) == [[1], [1, 2], [2]]
  })
}

test "a withdrawal doesn't free a hole's place, whether or not it's been cut" {
  play(() => {
    (shop, is_cut) = (open_workshop(), each(false, true))
    pipe = ask(shop, shop.paul, opening(1000, 60), ["B1"])
    approve(shop, pipe)
    if is_cut { mark_cut(shop, pipe) }
    withdraw(shop, shop.paul, pipe)

    asking = Server.requests.send(shop.id, plan(shop, opening(1000, 20), ["B1"]))
    kind = if is_cut { "cut" } else { "withdrawn" }
    expect shop.elke.send(asking) fails e
      and e.message.contains("runs into {kind} plumbing hole #1")
  })
}

test "a declined request waits again once it's changed, and an approved one can't be changed" {
  play(() => {
    shop = open_workshop()
    (first, second) = (plan(shop, opening(1000, 60), ["B1"]), plan(shop, opening(900, 50), ["B2"]))
    pipe = shop.paul.send(Server.requests.send(shop.id, first))
    decline(shop, pipe, "There's a knot.")
    _ = shop.paul.send(Server.requests.revise(seen(shop, pipe), Edit.of(first, second)))
    approve(shop, pipe)
    expect shop.paul.send(Server.requests.revise(seen(shop, pipe), Edit.of(second, first))) fails e
      and e.message == "That can't be done to a request that's approved."
    expect card(shop, pipe).plan == second
  })
}

test "each step is refused to everyone who isn't offered it" {
  play(() => {
    (shop, (stranger, _)) = (open_workshop(), invited("nora"))
    pipe = ask(shop, shop.paul, opening(1000, 60), ["B1"])
    offers =
      [shop.lead, shop.paul, shop.elke].map(who => who.send(Server.board.card(shop.id, pipe)).steps)
    expect offers == [[:approve, :decline], [:revise, :withdraw], []]

    version = seen(shop, pipe)
    for call in [
      Server.requests.approve(version),
      Server.requests.decline(version, "No"),
      Server.requests.take_back(version),
      Server.requests.mark_cut(version),
      Server.requests.mark_not_drilled(version),
    ] {
      expect shop.paul.send(call) fails e and e.message == "Only the workshop lead can do that."
      expect stranger.send(call) fails e and e.kind is :not_found
      expect anonymous().send(call) fails e and e.kind is :signed_out
    }

    for call in [Server.requests.withdraw(version), Server.requests.move(version, 900)] {
      expect shop.elke.send(call) fails e
        and e.message == "Only whoever sent a request can do that."
      expect shop.lead.send(call) fails e and e.kind is :forbidden
    }

    asking = Server.requests.send(shop.id, card(shop, pipe).plan)
    expect shop.lead.send(asking) fails e
      and e.message == "Only the project's crew can ask for holes."
    expect shop.lead.send(Server.requests.mark_cut(version)) fails e and e.kind is :invalid
  })
}
