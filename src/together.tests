// What happens between people: races, screens that are out of date, and crashes.
import calls { Edit, Seen }
import tasks
import server/scenarios { kill, start }
import ../share/depths { falling }
import ../share/fit { opening }
import ./beams
import ./board
import ./main { play }
import ./requests
import ./workshop {
  Workshop, approve, ask, beam_edit, beam_named, card, mark_cut, mornings_requests, open_workshop,
  plan, seen, stair_opening, steps_of, take_back, waiting_pipe, withdraw,
}

with scenarios

test "of four clashing requests that are approved at once, exactly one is" {
  play(() => {
    shop = open_workshop()
    versions = List.filled_by(4, i => seen(shop, ask(shop, shop.paul, opening(1000 + 50 * i, 40), [
      "B1", "B2",
    ])))
    simulate(only: [], () => {
      replies = tasks.map_index(4, i => shop.lead.post_call(Server.requests.approve(versions[i])))
      expect replies.count(reply => reply.contains("That hole doesn't pass.")) == 3
    })

    expect beam_named(shop, "B1").holes.size == 1
    expect beam_named(shop, "B1").holes == beam_named(shop, "B2").holes
  })
}

test "two leads approve overlapping lists while a request is moved, and nothing is approved twice" {
  play(() => {
    shop = mornings_requests()
    _ = ask(shop, shop.elke, opening(2550, 20), ["B4"])
    lists = [[1, 2, 3], [2, 3, 4]].map(numbers => numbers.map(number => card(shop, number).version))
    moving = Server.requests.move(seen(shop, 3), 1200)
    simulate(only: [], () => {
      _ = tasks.map_index(3, i => if i < 2 {
        shop.lead.post_call(Server.requests.approve_all(shop.id, lists[i]))
      } else {
        shop.elke.post_call(moving)
      })
    })

    expect (card(shop, 1).status, card(shop, 4).status) is (:approved, :waiting)
      | (:waiting, :approved)
    expect steps_of(shop, 2) == [(:send, "elke"), (:approve, "Workshop lead")]
    expect (card(shop, 3).status, card(shop, 3).plan.hole.position) is (:approved, 1000)
      | (:waiting, 1200)
  })
}

test "Approve all takes effect once, even if the server crashes or its disk fails" {
  set_time_limit(3m)
  play(() => {
    shop = mornings_requests()
    call = Server.requests.approve_all(shop.id, [1, 2, 3].map(number => card(shop, number).version))
    same_call = shop.lead.with_header("idempotency-key", "first")
    _ = simulate(() => same_call.post_call(call))
    expect same_call.send(call).approved == [1, 2, 3]
    expect [1, 2, 3].all(number => steps_of(shop, number).size == 2)
  })
}

test "an approval and a tighter limit race, and only one of them wins" {
  play(() => {
    shop = open_workshop()
    pipe = seen(shop, ask(shop, shop.paul, opening(3000, 60), ["B1"]))
    shortening = beam_edit(shop, "B1", beam => { beam.length = 3100 })
    simulate(only: [], () => {
      _ = tasks.map_index(2, i => if i == 0 {
        shop.lead.post_call(Server.requests.approve(pipe))
      } else {
        shop.lead.post_call(shortening)
      })
    })

    after = beam_named(shop, "B1")
    expect (after.holes.size, after.spec.length) is (1, 4000) | (0, 3100)
  })
}

test "an approval races an across that would sink the drain in another beam, and only one wins" {
  play(() => {
    shop = stair_opening()
    drain =
      seen(shop, ask(shop, shop.paul, opening(2500, 50), ["B2", "B4"], depth: falling(130, 20)))
    shifting = beam_edit(shop, "B2", beam => { beam.across = 600 })
    simulate(only: [], () => {
      _ = tasks.map_index(2, i => if i == 0 {
        shop.lead.post_call(Server.requests.approve(drain))
      } else {
        shop.lead.post_call(shifting)
      })
    })

    hole_depths = beam_named(shop, "B4").holes.map(hole => hole.depth.text())
    expect (hole_depths.first() else "", beam_named(shop, "B2").spec.across) is ("155", some(625))
      | ("", some(600))
  })
}

test "a withdrawal and a cut race, and the hole can be recorded whichever wins" {
  play(() => {
    shop = open_workshop()
    pipe = ask(shop, shop.paul, opening(1000, 60), ["B1"])
    approve(shop, pipe)
    version = seen(shop, pipe)
    simulate(only: [], () => {
      replies = tasks.map_index(2, i => if i == 0 {
        shop.lead.post_call(Server.requests.mark_cut(version))
      } else {
        shop.paul.post_call(Server.requests.withdraw(version))
      })

      expect replies.count(reply => reply.contains("changed_elsewhere")) == 1
    })

    if card(shop, pipe).status is :cut {
      withdraw(shop, shop.paul, pipe)
    } else {
      mark_cut(shop, pipe)
    }

    expect card(shop, pipe).status is :withdrawn_after_cut
  })
}

test "two leads settle a request in opposite ways while its rival is approved, and nothing clashes" {
  play(() => {
    shop = waiting_pipe()
    lights = seen(shop, ask(shop, shop.elke, opening(1050, 20), ["B2"]))
    approve(shop, 1)
    withdraw(shop, shop.paul, 1)
    pipe = seen(shop, 1)
    steps = [
      Server.requests.mark_cut(pipe),
      Server.requests.mark_not_drilled(pipe),
      Server.requests.approve(lights),
    ]
    simulate(only: [], () => {
      replies = tasks.map_index(3, i => shop.lead.post_call(steps[i]))
      expect replies.count(reply => reply.contains("changed_elsewhere")) == 1
    })

    expect (card(shop, 1).status, card(shop, 2).status) is (:withdrawn_after_cut, :waiting)
      | (:not_drilled, :waiting | :approved)
  })
}

test "a request and the removal of its beam race, and only one of them wins" {
  play(() => {
    shop = open_workshop()
    asking = Server.requests.send(shop.id, plan(shop, opening(1000, 60), ["B1", "B2"]))
    removing = Server.beams.remove(shop.id, Seen.of(beam_named(shop, "B2")))
    simulate(only: [], () => {
      _ = tasks.map_index(2, i => if i == 0 {
        shop.paul.post_call(asking)
      } else {
        shop.lead.post_call(removing)
      })
    })

    cards = shop.lead.send(Server.board.cards(shop.id))
    expect (cards.size, shop.lead.send(Server.beams.list(shop.id)).size) is (1, 3) | (0, 2)
  })
}

test "the lead can't approve a request that has moved since they saw it" {
  play(() => {
    shop = open_workshop()
    as_it_was = seen(shop, ask(shop, shop.paul, opening(1000, 60), ["B1"]))
    shop.paul.send(Server.requests.move(as_it_was, 2000))
    expect shop.lead.send(Server.requests.approve(as_it_was)) fails e
      and e.code == "changed_elsewhere"
  })
}

test "a late approval doesn't undo taking one back" {
  play(() => {
    shop = open_workshop()
    approval = Server.requests.approve(seen(shop, ask(shop, shop.paul, opening(1000, 60), ["B1"])))
    shop.lead.send(approval)
    take_back(shop, 1)
    expect shop.lead.send(approval) fails e and e.code == "changed_elsewhere"
  })
}

test "a request is saved once, even if the server crashes or its disk fails" {
  set_time_limit(3m)
  play(() => {
    shop = open_workshop()
    asking = Server.requests.send(shop.id, plan(shop, opening(1000, 60), ["B1", "B2"]))
    same_call = shop.paul.with_header("idempotency-key", "first")
    _ = simulate(() => same_call.post_call(asking))
    expect same_call.send(asking) == 1
    expect shop.lead.send(Server.board.cards(shop.id)).size == 1
  })
}

test "a cut hole is still in the way after a withdrawal and a restart" {
  play(() => {
    shop = open_workshop()
    pipe = ask(shop, shop.paul, opening(1000, 60), ["B1"])
    lights = ask(shop, shop.elke, opening(1100, 20), ["B1"])
    approve(shop, pipe)
    mark_cut(shop, pipe)
    withdraw(shop, shop.paul, pipe)
    kill()
    start([])
    expect approve(shop, lights) fails e and e.message.contains("cut plumbing hole #1")
  })
}
