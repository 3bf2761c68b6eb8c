import test_tabs { css }
import server/scenarios { becomes_true }
import ../share/fit { opening }
import ./main { play }
import ./screens { findings, open_board }
import ./workshop {
  all_four, approve, ask, beam_named, busy_workshop, open_workshop, stair_opening,
}

with scenarios, test_tabs

test "each request is in its lane, with its measures" {
  play(() => {
    shop = busy_workshop()
    tab = open_board(shop, shop.elke)
    expect tab.texts(css(".lane h2, .measures")) == [
      "Waiting 2", "Ø 25 at 1100 mm in B2, B3", "Ø 20 at 2000 mm in B3",
      "Declined 1", "Ø 20 at 3500 mm in B2",
      "Approved 2", "Ø 60 at 1000 mm in B1, B2", "Ø 30 at 500 mm in B2",
      "Cut 1", "Ø 80 at 3000 mm in B1, B2",
      "Withdrawn 1", "Ø 20 at 2500 mm in B2",
    ]
    expect findings(tab, 3) == ["Withdrawn, but its holes stay in every check."]
    expect findings(tab, 6) == ["There's a knot."]

    tab.type("Search", "b3")
    expect tab.texts(css("h3")) == ["#2 Kitchen", "#4 Kitchen"]
    tab.click("Only mine")
    expect tab.texts(css("h3")) == ["#2 Kitchen"] and tab.is_visible("Showing 1 of 7 requests.")
  })
}

test "an approval blocks its rival, whose author takes the position that's offered" {
  play(() => {
    shop = open_workshop()
    _ = ask(shop, shop.paul, opening(1000, 60), ["B1", "B2"])
    _ = ask(shop, shop.elke, opening(1100, 20), ["B2"])
    _ = ask(shop, shop.elke, opening(1100, 20), ["B3"])
    (office, van) = (open_board(shop, shop.lead), open_board(shop, shop.elke))
    expect findings(office, 1) == ["Passes in every beam.", "Can't be approved together with #2."]
    expect findings(office, 3) == ["Passes in every beam."]

    office.click("Approve #1")
    expect not office.is_visible("Approve #2")
    expect becomes_true(15s, () => van.is_visible("Move to 1240 mm"))
    expect findings(van, 2) == [
      "B2: leaves 60 mm to approved plumbing hole #1, and needs 200 mm.",
      "The nearest position that passes is 1240 mm.",
    ]
    van.click("Move to 1240 mm")
    expect van.texts(css("#request-2 p")) == ["Ø 20 at 1240 mm in B2", "Passes in every beam."]
  })
}

test "of two leads who approve rivals, the slower is told what's in the way" {
  play(() => {
    shop = open_workshop()
    _ = ask(shop, shop.paul, opening(1000, 60), ["B1"])
    _ = ask(shop, shop.elke, opening(1100, 20), ["B1"])
    tab = open_board(shop, shop.lead)
    tab.set_network(:late_request(2s))
    tab.click("Approve #2")
    approve(shop, 1)
    expect becomes_true(
      10s,
      () => tab.has_text(css("body"), "That hole doesn't pass. B1: leaves 60 mm"),
    )
  })
}

test "the lead declines, takes back and cuts, and an installer withdraws" {
  play(() => {
    shop = busy_workshop()
    office = open_board(shop, shop.lead)
    office.click("Decline #4")
    office.type("Reason", "Use the shaft.")
    office.click("Decline it")
    office.click("Take back approval #7")
    office.click("Take it back")
    office.click("Mark as cut #1")
    office.click("Yes, it's cut")

    van = open_board(shop, shop.paul)
    expect findings(van, 4) == ["Use the shaft."]
    van.click("Withdraw #1")
    expect van.is_visible("Its holes have been cut, so they'll stay in every check.")
    van.click("Withdraw it")
    expect findings(van, 1) == ["Withdrawn, but its holes stay in every check."]
    expect van.texts(css(".lane h2"))
      == ["Waiting 2", "Declined 2", "Approved 0", "Cut 2", "Withdrawn 1"]
  })
}

test "a run that skips a beam passes with no warning, and makes no hole in that beam" {
  play(() => {
    shop = stair_opening()
    lights = ask(shop, shop.elke, opening(2000, 20), ["B1", "B3"])
    expect findings(open_board(shop, shop.lead), lights) == ["Passes in every beam."]
    approve(shop, lights)
    expect all_four.map(name => beam_named(shop, name).holes.size) == [1, 0, 1, 0]
  })
}

test "a withdrawn or declined request is nobody's rival" {
  play(() => {
    shop = busy_workshop()
    number = ask(shop, shop.paul, opening(each(2500, 3500), 20), ["B2"])
    tab = open_board(shop, shop.lead)
    expect findings(tab, number) == ["Passes in every beam."]
  })
}

test "a card names its first ten rivals, whichever beams they're in, and says if there are more" {
  play(() => {
    (shop, is_mixed) = (open_workshop(), each(false, true))
    _ = ask(shop, shop.paul, opening(1000, 60), ["B1", "B2"])
    for number in 2..=11 {
      beam = if is_mixed and number < 7 { "B2" } else { "B1" }
      _ = ask(shop, shop.elke, opening(1100, 20), [beam, beam])
    }

    tab = open_board(shop, shop.lead)
    first_nine = "Can't be approved together with #2, #3, #4, #5, #6, #7, #8, #9, #10"
    expect findings(tab, 1)[1] == "{first_nine}, or #11."
    _ = ask(shop, shop.elke, opening(900, 20), ["B1"])
    tab.reload()
    expect findings(tab, 1)[1] == "{first_nine}, #11, or others."
  })
}

test "a lead who's sent a link with Only mine can switch that off" {
  play(() => {
    shop = busy_workshop()
    tab = open_board(shop, shop.lead, query: "?only_mine=true")
    tab.click("Only mine")
    expect tab.count(css(".request")) == 7
  })
}

test "whoever opens a narrowed board is told so, and can see all of it again" {
  play(() => {
    shop = busy_workshop()
    (search, only_mine) = each(("b3", false), ("", true), ("b3", true))
    person = each(copy shop.lead, copy shop.paul)
    tab = open_board(shop, person, query: "?search={search}&only_mine={only_mine}")
    expect tab.is_visible("Showing {tab.count(css(".request"))} of 7 requests.")
    tab.type("Search", "")
    if only_mine { tab.click("Only mine") }
    expect tab.count(css(".request")) == 7
  })
}
