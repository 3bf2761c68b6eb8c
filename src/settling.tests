// An approved request may have been drilled, so only a lead frees its place.
import calls { Edit }
import test_tabs { css }
import server/scenarios { kill, start, wait }
import ../share/fit { opening }
import ./main { play }
import ./requests
import ./screens { beam_address, findings, open_board, open_cutting_list }
import ./workshop {
  Workshop, approve, approved_pipe, ask, card, change_beam, mark_cut, mark_not_drilled,
  mornings_requests, move, plan, seen, take_back, waiting_pipe, withdraw,
}

with scenarios, test_tabs

test "a request that's withdrawn while approved keeps its place, and can be marked as cut" {
  play(() => {
    shop = approved_pipe()
    withdraw(shop, shop.paul, 1)
    if each(false, true) {
      kill()
      start([])
    }

    beside_it = Server.requests.send(shop.id, plan(shop, opening(1050, 20), ["B2"]))
    expect shop.elke.send(beside_it) fails e
      and e.message
        == "That hole doesn't pass. B2: leaves 10 mm to withdrawn plumbing hole #1 (may have been drilled), and needs 100 mm. The nearest position that passes is 1140 mm."
    on_top_of_it = Server.requests.send(shop.id, plan(shop, opening(1000, 20), ["B1"]))
    expect shop.elke.send(on_top_of_it) fails e
      and e.message.ends_with("The nearest position that passes is 860 mm.")
    expect open_cutting_list(shop).texts(css("hgroup p"))[0].starts_with("0 holes to cut")

    mark_cut(shop, 1)
    expect card(shop, 1).status is :withdrawn_after_cut
  })
}

test "whoever withdraws an approved request is told that its place stays held, and the page shows it" {
  play(() => {
    shop = approved_pipe()
    withdraw(shop, shop.elke, ask(shop, shop.elke, opening(2000, 20), ["B1"]))
    tab = open_board(shop, shop.paul)
    tab.click("Withdraw #1")
    expect tab.is_visible(
      "It may have been drilled already, so its place stays held until the lead has checked."
    )
    tab.click("Withdraw it")
    expect tab.texts(css(".lane h2, .lane h3")) == [
      "May have been drilled 1",
      "#1 Kitchen",
      "Waiting 0",
      "Approved 0",
      "Cut 0",
      "Withdrawn 1",
      "#2 Kitchen",
    ]
    expect findings(tab, 1)
      == ["Withdrawn, but it may have been drilled. Its place is held until the lead has checked."]

    tab.visit(beam_address(shop, each("B1", "B2")))
    expect tab.attribute(css("circle.plumbing.unsettled"), "cx") == "1000"
    expect tab.attribute(css(".tags .tag"), "data-tip")
      == "Plumbing, Ø 60 at 1000 mm, withdrawn but may have been drilled"
    expect tab.texts(css("tbody td"))[..3]
      == ["#1 Plumbing, withdrawn but may have been drilled", "1000", "60"]
  })
}

test "a rival is blocked until the lead says that the withdrawn request wasn't drilled" {
  play(() => {
    shop = waiting_pipe()
    lights = ask(shop, shop.elke, opening(1050, 20), ["B2"])
    approve(shop, 1)
    withdraw(shop, shop.paul, 1)
    expect approve(shop, lights) fails e and e.kind is :invalid
    tab = open_board(shop, shop.lead)
    expect findings(tab, lights)[1] == "The nearest position that passes is 1140 mm."

    tab.click("Not drilled #1")
    expect tab.is_visible(
      "Ø 60 at 1000 mm, in B1, B2. Confirm that none of these holes has been drilled, and that they're struck off any printed list."
    )
    tab.click("Cancel")
    expect card(shop, 1).status is :unsettled
    tab.click("Not drilled #1")
    tab.click("Yes, it's not drilled")
    expect findings(tab, lights) == ["Passes in every beam."]
    tab.click("Approve #{lights}")
    expect tab.texts(css(".lane h2")) == ["Waiting 0", "Approved 1", "Cut 0", "Withdrawn 1"]
    expect findings(tab, 1) == ["It wasn't drilled, so it holds no place."]
    expect mark_cut(shop, 1) fails e and e.message.contains("approved electrical hole #2")

    tab.click("#1 Kitchen")
    expect tab.texts(css(".history span")) == [
      "Sent by paul",
      "Approved by Workshop lead",
      "Withdrawn by paul",
      "Marked as not drilled by Workshop lead",
    ]
  })
}

test "only a lead who is up to date says Not drilled, once, and can still mark it as cut" {
  play(() => {
    shop = approved_pipe()
    too_early = Server.requests.mark_not_drilled(seen(shop, 1))
    expect shop.lead.send(too_early) fails e
      and e.message == "That can't be done to a request that's approved."
    withdraw(shop, shop.paul, 1)
    expect shop.lead.send(too_early) fails e and e.code == "changed_elsewhere"

    in_time = Server.requests.mark_not_drilled(seen(shop, 1))
    expect shop.paul.send(in_time) fails e and e.kind is :forbidden
    shop.lead.send(in_time)
    expect mark_not_drilled(shop, 1) fails e
      and e.message == "That can't be done to a request that's withdrawn and not drilled."

    mark_cut(shop, 1)
    on_top_of_it = Server.requests.send(shop.id, plan(shop, opening(1000, 20), ["B1"]))
    expect shop.elke.send(on_top_of_it) fails e and e.message.contains("cut plumbing hole #1")
  })
}

test "a drain whose place was taken after Not drilled can't be marked as cut, and has an offer" {
  play(() => {
    shop = mornings_requests()
    approve(shop, 1)
    withdraw(shop, shop.paul, 1)
    mark_not_drilled(shop, 1)
    approve(shop, ask(shop, shop.elke, opening(2550, 20), ["B4"]))
    expect mark_cut(shop, 1) fails e
      and e.message
        == "That hole doesn't pass. B4: leaves 15 mm to approved electrical hole #4, and needs 100 mm. The nearest position that passes is 2415 mm, and the nearest depth is 90 mm."
  })
}

test "a beam's limits have to suit a hole that may have been drilled" {
  play(() => {
    shop = approved_pipe()
    withdraw(shop, shop.paul, 1)
    change_beam(shop, "B1", beam => { beam.limits.end_distance = 970 })
    expect change_beam(shop, "B1", beam => { beam.limits.end_distance = 971 }) fails e
      and e.message
        == "Hole #1 (withdrawn but may have been drilled) would no longer pass. B1: leaves 970 mm to the marked end, and needs 971 mm."
    mark_not_drilled(shop, 1)
    change_beam(shop, "B1", beam => { beam.limits.end_distance = 971 })
  })
}

test "taking an approval back frees its place, once the lead confirms that it wasn't drilled" {
  play(() => {
    shop = approved_pipe()
    tab = open_board(shop, shop.lead)
    tab.click("Take back approval #1")
    expect tab.has_text(
      css("dialog"),
      "none of these holes has been drilled, and that they're struck off any printed list.",
    )
    tab.click("Cancel")
    expect card(shop, 1).status is :approved

    tab.click("Take back approval #1")
    tab.click("Take it back")
    expect card(shop, 1).status is :waiting
    expect ask(shop, shop.elke, opening(1000, 20), ["B1"]) == 2
  })
}

test "taking an approval back frees no place if the request moved on behind the question" {
  play(() => {
    shop = approved_pipe()
    tab = shop.lead.open_tab("/projects/{shop.id}/requests/1")
    tab.click("Take back approval #1")
    take_back(shop, 1)
    move(shop, shop.paul, 1, 2000)
    approve(shop, 1)
    wait(each(0s, 15s))
    tab.click("Take it back")
    expect card(shop, 1).status is :approved
  })
}
