// Names, addresses, reasons and states are shown whole, in a window of any width from 390 to 1920.
import test_tabs { BrowserTab, css }
import server/scenarios
import ../share/fit { opening }
import ../share/timber { BeamSpec }
import ./account { joined }
import ./beams
import ./board
import ./main { play }
import ./requests
import ./workshop { Workshop, ask, beam_named, mornings_requests, seen, stair_opening }

with scenarios, test_tabs

// Each match is in the window, and none of its text is cut off or has to be scrolled to.
fn expect_whole(tab: BrowserTab, target: Str) {
  for width in [390, 820, 1280, 1920] {
    tab.resize(width, 1200)
    expect (width, tab.overflows_horizontally(target)) == (width, false)
    for box in tab.bounding_boxes(target) {
      expect 0.0 <= box.x and box.x + box.width <= F64(width)
    }
  }
}

fn approve_everything(shop: Workshop) {
  waiting = shop.lead.send(Server.board.cards(shop.id)).map(card => card.version)
  _ = shop.lead.send(Server.requests.approve_all(shop.id, waiting))
}

test "each row of the cutting list has its beam's whole name, and its measures" {
  play(() => {
    shop = stair_opening()
    (like_b1, unbroken) = (beam_named(shop, "B1").spec, "DeckenbalkenErdgeschossNordwestWechsel12")
    row = BeamSpec { ..like_b1, name: "Deckenbalken EG Nord 1" }
    shop.lead.send(Server.beams.add(shop.id, row, 12))
    shop.lead.send(Server.beams.add(shop.id, BeamSpec { ..like_b1, name: unbroken }, 1))
    names = List.filled_by(12, index => "Deckenbalken EG Nord {index + 1}") + [Text(unbroken)]
    for name in names { _ = ask(shop, shop.elke, opening(1000, 20), [name]) }
    approve_everything(shop)

    tab = shop.lead.open_tab("/projects/{shop.id}/cutting")
    expect names.all(name => tab.count(css("td", text: name)) == 1)
    expect_whole(tab, css(".cuts, .cuts td:not(:empty)"))
  })
}

test "a beam's screen says in full that a withdrawn hole may have been drilled" {
  play(() => {
    shop = mornings_requests()
    shop.lead.send(Server.requests.approve(seen(shop, 1)))
    shop.paul.send(Server.requests.withdraw(seen(shop, 1)))
    tab = shop.lead.open_tab("/projects/{shop.id}/beams/{beam_named(shop, "B1").id}")
    expect_whole(tab, css("td", text: "#1 Plumbing, withdrawn but may have been drilled"))
  })
}

test "a history has all of a decline's reason" {
  play(() => {
    (shop, reason) =
      (mornings_requests(), "There's a knot at 2000. Move.".pad_end(30, fill: '.').repeat(10))
    shop.lead.send(Server.requests.decline(seen(shop, 2), reason))
    tab = shop.lead.open_tab("/projects/{shop.id}/requests/2")
    expect_whole(tab, css(".history small", text: reason))
  })
}

test "two people of one name can be told apart by their addresses" {
  play(() => {
    (shop, mailboxes) = (stair_opening(), ["thomas.mueller.haustechnik", "thomas.mueller.haus"])
    for mailbox in mailboxes { _ = joined(mailbox, calls_self: "Thomas Müller") }
    tab = shop.lead.open_tab("/people")
    for mailbox in mailboxes {
      expect_whole(tab, css("small", text: "{mailbox}@example.com · installer"))
    }
  })
}
