// An approved request may have been drilled, so only a lead frees its place.
import test_tabs { css }
import server/scenarios { kill, start }
import ../share/fit { opening }
import ./board { findings }
import ./main { play }
import ./requests
import ./workshop { approved_drain, ask, beam_named, card, plan, seen }

with scenarios, test_tabs

test "a request that's withdrawn while approved keeps its place, and can be marked as cut" {
  play(() => {
    shop = approved_drain()
    shop.paul.send(Server.requests.withdraw(seen(shop, 1)))
    if each(false, true) {
      kill()
      start([])
    }

    beside_it = Server.requests.send(shop.id, plan(shop, opening(1050, 20), ["B2"]))
    expect shop.elke.send(beside_it) fails e
      and e.message
        == "That hole doesn't pass. B2: leaves 10 mm to withdrawn plumbing hole #1 (may have been drilled), and needs 100 mm. The nearest position that passes is 1140 mm."
    on_top_of_it = Server.requests.send(shop.id, plan(shop, opening(1000, 20), ["B1"]))
    expect shop.elke.send(on_top_of_it) fails e
      and e.message.ends_with("The nearest position that passes is 860 mm.")
    expect shop.lead.open_tab("/projects/{shop.id}/cutting")
      .texts(css("hgroup p"))[0]
      .starts_with("0 holes to cut")

    shop.lead.send(Server.requests.mark_cut(seen(shop, 1)))
    expect card(shop, 1).status is :withdrawn_after_cut
  })
}

test "the plumber is told that the place stays held, and the board and the drawings show it" {
  play(() => {
    shop = approved_drain()
    shop.elke.send(Server.requests.withdraw(seen(shop, ask(shop, shop.elke, opening(2000, 20), [
      "B1",
    ]))))
    tab = shop.paul.open_tab("/projects/{shop.id}/requests")
    tab.click("Withdraw #1")
    expect tab.is_visible(
      "It may have been drilled already, so its place stays held until the lead has checked."
    )
    tab.click("Withdraw it")
    expect tab.texts(css(".lane h2, .lane h3")) == [
      "May have been drilled 1",
      "#1 Kitchen",
      "Waiting 0",
      "Approved 0",
      "Cut 0",
      "Withdrawn 1",
      "#2 Kitchen",
    ]
    expect findings(tab, 1)
      == ["Withdrawn, but it may have been drilled. Its place is held until the lead has checked."]

    tab.visit("/projects/{shop.id}/beams/{beam_named(shop, each("B1", "B2")).id}")
    expect tab.attribute(css("circle.plumbing.unsettled"), "cx") == "1000"
    expect tab.attribute(css(".tags .tag"), "data-tip")
      == "Plumbing, Ø 60 at 1000 mm, withdrawn but may have been drilled"
    expect tab.texts(css("tbody td"))[..3]
      == ["#1 Plumbing, withdrawn but may have been drilled", "1000", "60"]
  })
}
