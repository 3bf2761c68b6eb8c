// An approved request may have been drilled, so only a lead frees its place.
import test_tabs { css }
import server/scenarios { kill, start }
import ../share/fit { opening }
import ./main { play }
import ./requests
import ./workshop { approved_drain, card, plan, seen }

with scenarios, test_tabs

test "a request that's withdrawn while approved keeps its place, and can be marked as cut" {
  play(() => {
    shop = approved_drain()
    shop.paul.send(Server.requests.withdraw(seen(shop, 1)))
    if each(false, true) {
      kill()
      start([])
    }

    beside_it = Server.requests.send(shop.id, plan(shop, opening(1050, 20), ["B2"]))
    expect shop.elke.send(beside_it) fails e
      and e.message
        == "That hole doesn't pass. B2: leaves 10 mm to withdrawn plumbing hole #1 (may have been drilled), and needs 100 mm. The nearest position that passes is 1140 mm."
    on_top_of_it = Server.requests.send(shop.id, plan(shop, opening(1000, 20), ["B1"]))
    expect shop.elke.send(on_top_of_it) fails e
      and e.message.ends_with("The nearest position that passes is 860 mm.")
    expect shop.lead.open_tab("/projects/{shop.id}/cutting")
      .texts(css("hgroup p"))[0]
      .starts_with("0 holes to cut")

    shop.lead.send(Server.requests.mark_cut(seen(shop, 1)))
    expect card(shop, 1).status is :withdrawn_after_cut
  })
}
