// The Approve all button, on the lead's board.
import calls { Edit }
import test_tabs { BrowserTab, css }
import server/scenarios { becomes_true, kill, start, wait }
import ../share/fit { opening }
import ../share/lifecycle { Plan }
import ./main { play }
import ./old_stores { old_workshop, play_on }
import ./people { id_of }
import ./crew
import ./requests
import ./screens { cutting_list, findings, open_board, question }
import ./workshop {
  Workshop, another_project, ask, card, change_beam, decline, mornings_requests, move, seen,
  statuses, steps_of, take_back, withdraw,
}

with scenarios, test_tabs

fn has_button(tab: BrowserTab) -> Bool { tab.screen().contains("Approve all") }

fn press_and_confirm(tab: BrowserTab, count: Int) {
  tab.click("Approve all ({count})")
  tab.click("Approve {count}")
}

test "canceling Approve all changes nothing, and confirming approves each request like any other" {
  play(() => {
    shop = mornings_requests()
    tab = open_board(shop, shop.lead)
    tab.click("Approve all (3)")
    expect question(tab) == ["Approve 3 requests?"]
    tab.click("Cancel")
    expect statuses(shop) == [:waiting, :waiting, :waiting] and tab.is_visible("Approve #2")

    press_and_confirm(tab, 3)
    expect tab.is_visible("3 requests were approved. 0 of those shown are still waiting.")
    expect not has_button(tab)
    if each(false, true) {
      kill()
      start([])
    }

    holes = cutting_list(shop)
    expect holes.size == 10
      and holes[8..] == [
        "B4 | Ceiling | Electrical | #2 | 800 | mid-height | Ø 20",
        "B4 | Ceiling | Plumbing | #1 | 1300 | 109 | Ø 50",
      ]
    for number, author in ["paul", "elke", "elke"] {
      expect steps_of(shop, number + 1) == [(:send, author), (:approve, "Workshop lead")]
    }

    tab.click("Take back approval #2")
    tab.click("Take it back")
    expect statuses(shop) == [:approved, :waiting, :approved] and tab.is_visible("Approve all (1)")
  })
}

test "with a search, Approve all takes only the requests that are shown" {
  play(() => {
    shop = mornings_requests()
    tab = open_board(shop, shop.lead)
    tab.type("Search", "Electrical")
    press_and_confirm(tab, 2)
    expect tab.is_visible("2 requests were approved. 0 of those shown are still waiting.")
    expect statuses(shop) == [:waiting, :approved, :approved] and cutting_list(shop).size == 6
  })
}

test "with Only mine, Approve all takes only the lead's own requests" {
  play(() => {
    shop = mornings_requests()
    shop.lead.send(Server.crew.add(shop.id, id_of(shop.lead, "lead"), :plumbing))
    _ = ask(shop, shop.lead, opening(3000, 20), ["B1"])
    tab = open_board(shop, shop.lead)
    tab.click("Only mine")
    press_and_confirm(tab, 1)
    expect tab.is_visible("1 request was approved. 0 of those shown are still waiting.")
    expect statuses(shop) == [:waiting, :waiting, :waiting, :approved]
  })
}

test "Approve all doesn't count a request that doesn't pass, and leaves it waiting" {
  play(() => {
    shop = mornings_requests()
    change_beam(shop, "B3", beam => { beam.limits.max_diameter = 40 })
    tab = open_board(shop, shop.lead)
    press_and_confirm(tab, 2)
    expect tab.is_visible("2 requests were approved. 1 of those shown is still waiting.")
    expect statuses(shop) == [:waiting, :approved, :approved]
    expect steps_of(shop, 1) == [(:send, "paul")] and not has_button(tab)
  })
}

test "Approve all leaves declined and withdrawn requests as they were, and another project's too" {
  play(() => {
    shop = mornings_requests()
    school = another_project(shop, 1)
    _ = ask(school, shop.paul, opening(1000, 20), ["B1"])
    decline(shop, 2, "There's a knot.")
    withdraw(shop, shop.elke, 3)
    press_and_confirm(open_board(shop, shop.lead), 1)
    expect statuses(shop) == [:approved, :declined, :withdrawn] and statuses(school) == [:waiting]
    expect steps_of(shop, 2).size == 2 and steps_of(shop, 3).size == 2
  })
}

test "an installer's board has no Approve all" {
  play(() => {
    shop = mornings_requests()
    tab = open_board(shop, shop.paul)
    expect tab.count(css(".request")) == 3 and not has_button(tab)
  })
}

test "one press and one confirmation approve 200 requests" {
  set_time_limit(3m)
  play(() => {
    school = another_project(mornings_requests(), 50)
    for beam in 1..=50 {
      for position in [1000, 1500, 2000, 2500] {
        _ = ask(school, school.paul, opening(position, 20), ["B{beam}"])
      }
    }

    tab = open_board(school, school.lead)
    press_and_confirm(tab, 200)
    expect tab.is_visible("200 requests were approved. 0 of those shown are still waiting.")
    expect statuses(school) == List.filled(200, :approved)
  })
}

test "what's sent, changed or withdrawn behind Approve all's question isn't approved" {
  play(() => {
    shop = mornings_requests()
    tab = open_board(shop, shop.lead)
    tab.click("Approve all (3)")
    _ = ask(shop, shop.elke, opening(3000, 20), ["B1"])
    move(shop, shop.paul, 1, 2600)
    withdraw(shop, shop.elke, 3)
    wait(each(0s, 30s))
    tab.click("Approve 3")
    expect tab.is_visible(
      "1 request was approved. 1 of those shown is still waiting. #1 and #3 had changed or no longer passed."
    )
    expect statuses(shop) == [:waiting, :approved, :withdrawn, :waiting]
  })
}

test "Approve all's question goes with its button if another lead has approved everything" {
  play(() => {
    shop = mornings_requests()
    (slower, quicker) = (open_board(shop, shop.lead), open_board(shop, shop.lead))
    slower.click("Approve all (3)")
    press_and_confirm(quicker, 3)
    wait(30s)
    expect slower.screen().contains("This page changed before you could answer")
    expect question(slower).is_empty() and not has_button(slower)
    expect steps_of(shop, 1).size == 2
  })
}

test "Approve all's message is right even if the reply is lost or late" {
  play(() => {
    shop = mornings_requests()
    tab = open_board(shop, shop.lead)
    tab.click("Approve all (3)")
    tab.set_network(each(:lost_reply(1), :lost_reply(3), :late_request(2s), :late_reply(5s)))
    tab.click("Approve 3")
    message = "3 requests were approved. 0 of those shown are still waiting."
    expect becomes_true(20s, () => tab.is_visible(message))
    expect steps_of(shop, 1).size == 2
  })
}

test "Approve all's question warns of rivals, and its message names the one that lost its place" {
  play(() => {
    shop = mornings_requests()
    _ = ask(shop, shop.elke, opening(2550, 20), ["B4"])
    tab = open_board(shop, shop.lead)
    tab.click("Approve all (4)")
    expect question(tab) == [
      "Approve 4 requests?",
      "#1 and #4 can't be approved together with some other request that's waiting. The oldest are approved first, and any that then don't pass are left waiting.",
    ]
    tab.click("Approve 4")
    wait(1m)
    expect tab.is_visible(
      "3 requests were approved. 1 of those shown is still waiting. #4 had changed or no longer passed."
    )
    expect statuses(shop) == [:approved, :approved, :approved, :waiting] and not has_button(tab)
  })
}

test "Approve all keeps no place for an older rival that a search hides" {
  play(() => {
    shop = mornings_requests()
    _ = ask(shop, shop.elke, opening(2550, 20), ["B4"])
    tab = open_board(shop, shop.lead)
    tab.type("Search", "Electrical")
    press_and_confirm(tab, 3)
    expect statuses(shop) == [:waiting, :approved, :approved, :approved]
  })
}

test "sending a request again from its form, as it was, isn't a change" {
  play(() => {
    shop = mornings_requests()
    decline(shop, 1, "There's a knot.")
    tab = open_board(shop, shop.lead)
    shop.paul.open_tab("/projects/{shop.id}/requests/1/edit").click("Send again")
    wait(30s)
    tab.click("Approve all (3)")
    expect question(tab) == ["Approve 3 requests?", "#1 was declined before."]
  })
}

test "Approve all's message names at most ten requests" {
  play(() => {
    (shop, (count, ending)) = (mornings_requests(), each((10, "and #13"), (11, "#13, and others")))
    for _ in 0..count { _ = ask(shop, shop.elke, opening(2500, 20), ["B1"]) }
    tab = open_board(shop, shop.lead)
    press_and_confirm(tab, 3 + count)
    expect tab.screen().contains("#11, #12, {ending} had changed or no longer passed.")
  })
}

test "Approve all's question names a request that changed after the lead could have read it" {
  play(() => {
    shop = mornings_requests()
    tab = open_board(shop, shop.lead)
    for position in [3000, 3500] { _ = ask(shop, shop.paul, opening(position, 20), ["B1"]) }
    expect becomes_true(30s, () => tab.is_visible("Approve all (5)"))
    move(shop, shop.paul, 1, 2600)
    move(shop, shop.paul, 4, 3100)
    wait(30s)
    tab.click("Approve all (5)")
    expect question(tab) == ["Approve 5 requests?", "#1 and #4 changed while this board was open."]
    tab.click("Approve 5")
    expect statuses(shop) == List.filled(5, :approved)
  })
}

test "Approve all's question warns of a hole in older data that may have been drilled" {
  play_on(:lost_places, () => {
    shop = old_workshop("Barn")
    tab = open_board(shop, shop.lead)
    tab.click("Approve all (1)")
    expect question(tab) == [
      "Approve 1 request?",
      "A withdrawn hole may have been drilled too near #3. Check the timber first.",
    ]
    tab.click("Approve 1")
    expect statuses(shop) == [:withdrawn_after_approval, :approved, :approved]
  })
}

fn decline_and_send_again(shop: Workshop, reason: requests.Reason) {
  decline(shop, 3, reason)
  move(shop, shop.elke, 3, 1000)
}

test "a declined request comes back with its latest reason, and Approve all's question names it" {
  play(() => {
    (shop, passes) = (mornings_requests(), "Passes in every beam.")
    decline_and_send_again(shop, "There's a knot at 1000.")
    tab = open_board(shop, shop.lead)
    expect findings(tab, 3) == [passes, "It was declined before: There's a knot at 1000."]
    expect findings(tab, 1) == [passes] and findings(tab, 2) == [passes]
    tab.click("Approve all (3)")
    expect question(tab) == ["Approve 3 requests?", "#3 was declined before."]
    tab.click("Cancel")

    decline_and_send_again(shop, "Still the knot.")
    wait(30s)
    expect findings(tab, 3) == [passes, "It was declined before: Still the knot."]
    press_and_confirm(tab, 3)
    expect statuses(shop) == [:approved, :approved, :approved] and findings(tab, 3).is_empty()

    take_back(shop, 3)
    change_beam(shop, "B1", beam => { beam.limits.end_distance = 1000 })
    wait(30s)
    expect findings(tab, 3).size == 3
      and findings(tab, 3)[2] == "It was declined before: Still the knot."
  })
}

test "Approve all's question names at most ten requests that were declined before" {
  play(() => {
    (shop, (count, ending)) = (mornings_requests(), each((10, "and #13"), (11, "#13, and others")))
    for index in 0..count {
      position = 400 + 150 * index
      number = ask(shop, shop.elke, opening(position, 20), ["B3"])
      decline(shop, number, "There's a knot.")
      move(shop, shop.elke, number, position)
    }

    tab = open_board(shop, shop.lead)
    tab.click("Approve all ({3 + count})")
    expect question(tab)[1]
      .ends_with("#4, #5, #6, #7, #8, #9, #10, #11, #12, {ending} were declined before.")
  })
}

test "Approve all's question names a request that changed while it was under Declined" {
  play(() => {
    shop = mornings_requests()
    decline(shop, 3, "There's a knot at 1000.")
    tab = open_board(shop, shop.lead)
    move(shop, shop.elke, 3, 1010)
    wait(30s)
    tab.click("Approve all (3)")
    expect question(tab)
      == ["Approve 3 requests?", "#3 was declined before. #3 changed while this board was open."]
  })
}

test "Approve all's question names a request that changed while a search hid it" {
  play(() => {
    shop = mornings_requests()
    tab = open_board(shop, shop.lead, query: "?search=Plumbing")
    move(shop, shop.elke, 3, 1010)
    wait(30s)
    tab.type("Search", "")
    tab.click("Approve all (3)")
    expect question(tab) == ["Approve 3 requests?", "#3 changed while this board was open."]
  })
}

test "Approve all's question names a request that was changed and changed back, even in a hidden tab" {
  play(() => {
    shop = mornings_requests()
    tab = open_board(shop, shop.lead)
    if each(false, true) { tab.hide() }
    for position in [1010, 1000] {
      move(shop, shop.elke, 3, position)
      wait(30s)
    }

    tab.show()
    wait(30s)
    tab.click("Approve all (3)")
    expect question(tab) == ["Approve 3 requests?", "#3 changed while this board was open."]
  })
}

test "Approve all's question gives rivals, declines and changes in that order, and no edit of a beam" {
  play(() => {
    shop = mornings_requests()
    _ = ask(shop, shop.elke, opening(2550, 20), ["B4"])
    decline_and_send_again(shop, "There's a knot at 1000.")
    tab = open_board(shop, shop.lead)
    was = card(shop, 2).plan
    change = Edit.of(was, Plan { ..was, purpose: "Cooker" })
    _ = shop.elke.send(Server.requests.revise(seen(shop, 2), change))
    change_beam(shop, "B1", beam => { beam.length = 4100 })
    wait(30s)
    tab.click("Approve all (4)")
    expect question(tab) == [
      "Approve 4 requests?",
      "#1 and #4 can't be approved together with some other request that's waiting. The oldest are approved first, and any that then don't pass are left waiting. #3 was declined before. #2 changed while this board was open.",
    ]

    tab.visit("/projects/{shop.id}/requests/3")
    expect tab.texts(css(".finding"))
      == ["Passes in every beam.", "It was declined before: There's a knot at 1000."]
  })
}
