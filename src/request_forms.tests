import calls { Seen }
import test_tabs { BrowserTab, css }
import server/scenarios { wait }
import ../share/depths { Depth, falling }
import ../share/fit { opening }
import ../share/lifecycle { Status }
import ./beams
import ./board
import ./main { play }
import ./old_stores { old_workshop, play_on }
import ./screens { open_board, run_table }
import ./workshop {
  Workshop, approve, ask, beam_named, busy_workshop, card, change_beam, decline, mark_cut,
  mark_not_drilled, open_workshop, stair_opening, stair_with_drain, take_back, withdraw,
}

with scenarios, test_tabs

fn fill_in(shop: Workshop, diameter: Str, position: Str, beam_names: [Str]) -> BrowserTab {
  tab = open_board(shop, shop.elke)
  tab.click("Ask for holes")
  tab.type("What it's for", "Cooker")
  tab.type("Diameter", diameter)
  tab.type("Position", position)
  for name in beam_names { tab.click(name) }

  tab
}

test "a clash is explained as it's typed, and the offered position can be sent" {
  play(() => {
    tab = fill_in(busy_workshop(), "41", "2950", ["B3"])
    expect tab.texts(css(".finding")) == ["Passes in 1 beam."]
    tab.click("Tick all of Ceiling")
    expect tab.texts(css(".finding")) == [
      "B1, B2: runs into cut plumbing hole #3, and has to stay 200 mm from it.",
      "The nearest position that passes is 2739 mm.",
    ]
    expect tab.count(css(".proposed")) == 3 and tab.count(css(".failing")) == 2
    tab.click("Send request")
    expect tab.has_text(css("form"), "That hole doesn't pass.")

    tab.click("Use 2739 mm")
    tab.click("Send request")
    expect tab.is_visible("#8 Cooker") and tab.is_visible("Ø 41 at 2739 mm · Electrical · elke")
    expect tab.texts(css(".row-label a")) == ["B1", "B2", "B3"]
  })
}

test "the green stretches are where the hole passes in all of the ticked beams" {
  play(() => {
    tab = fill_in(busy_workshop(), "40", "", ["B1", "B3"])
    expect tab.count(css(".free")) == 6
    for (first, last) in [(320, 750), (1250, 2740), (3260, 3680)] {
      expect tab.count(css(".free[x='{first}'][width='{last - first}']")) == 2
    }
  })
}

test "clicking in the drawing ticks the beam and places the hole" {
  play(() => {
    tab = fill_in(open_workshop(), "40", "", [])
    tab.click(css(".pointer-area:has([aria-label='Drawing of B2']) .target"))
    expect tab.value("Position") == "2000" and tab.is_checked("B2") and not tab.is_checked("B1")
  })
}

test "a request's form explains a bad diameter, and that no beam is ticked" {
  play(() => {
    tab = fill_in(open_workshop(), "0", "2000", [])
    tab.click("Send request")
    expect tab.has_text(css("form"), "Enter whole millimeters, from 1 to 30000.")
    expect tab.has_text(css("form"), "Choose from 1 to 100 beams.")
    tab.type("Diameter", "81")
    tab.click("B1")
    expect tab.texts(css(".finding"))
      == ["B1: Ø 81 mm is over the limit of 80 mm.", "No position passes at this diameter."]
  })
}

test "a request is sent once, whatever the network does" {
  play(() => {
    shop = open_workshop()
    tab = fill_in(shop, "20", "2000", ["B1"])
    tab.set_network(each(:lost_request(1), :lost_reply(1), :repeat(5s)))
    tab.click("Send request")
    wait(45s)
    expect shop.lead.send(Server.board.cards(shop.id)).size == 1
  })
}

test "a ticked beam that's removed meanwhile drops out of the form" {
  play(() => {
    shop = open_workshop()
    tab = fill_in(shop, "20", "2000", ["B1", "B2"])
    shop.lead.send(Server.beams.remove(shop.id, Seen.of(beam_named(shop, "B2"))))
    wait(15s)
    tab.click("Send request")
    expect card(shop, 1).beam_names == ["B1"]
  })
}

test "a request that is being changed is drawn once" {
  play(() => {
    shop = busy_workshop()
    tab = shop.elke.open_tab("/projects/{shop.id}/requests/2/edit")
    expect tab.count(css(".proposed[cx='1100']")) == 2 and not tab.texts(css(".tags a")).has("2")
  })
}

test "a declined request is changed and sent again" {
  play(() => {
    shop = busy_workshop()
    tab = open_board(shop, shop.elke)
    tab.click("Change #6")
    tab.type("Position", "3400")
    tab.click("B3")
    tab.click("Send again")
    changed = card(shop, 6)
    expect changed.status is :waiting and changed.plan.hole == opening(3400, 20)
    expect changed.beam_names == ["B2", "B3"]
  })
}

test "a change doesn't undo a decline that its author hasn't seen" {
  play(() => {
    shop = busy_workshop()
    tab = shop.paul.open_tab("/projects/{shop.id}/requests/4/edit")
    tab.type("Position", "2010")

    // The decline comes either while the form is open, or while the change is on its way.
    is_overtaken = each(false, true)
    if is_overtaken {
      tab.set_network(:late_request(2s))
      tab.click("Send again")
    }

    decline(shop, 4, "Use the shaft.")
    wait(15s)
    tab.set_network(:ok)
    if not is_overtaken { tab.click("Send again") }
    expect card(shop, 4).status is :declined and tab.is_visible("Use the shaft.")

    tab.click("Send again")
    expect card(shop, 4).status is :waiting and card(shop, 4).plan.hole.position == 2010
  })
}

test "a request that's approved while its form is open isn't said to clash with itself" {
  play(() => {
    shop = busy_workshop()
    tab = shop.paul.open_tab("/projects/{shop.id}/requests/4/edit")
    tab.type("What it's for", "Bath")
    approve(shop, 4)
    wait(15s)
    expect tab.texts(css("form .finding")) == ["Passes in 1 beam."]
    expect tab.is_disabled("Send again") and tab.value("What it's for") == "Bath"
  })
}

// Returns the cards whose forms were opened.
fn check_each_form(shop: Workshop) -> List<board.Card> {
  person = each(copy shop.lead, copy shop.paul, copy shop.elke)
  cards = person.send(Server.board.cards(shop.id))
  tab = person.open_tab("/")
  for shown in cards {
    tab.visit("/projects/{shop.id}/requests/{shown.number}/edit")
    expect tab.is_visible(css("form .finding.danger")) == (shown.verdict is some(:blocked(_, _)))
    expect tab.is_enabled("Send again") == shown.steps.has(:revise)
  }

  cards
}

test "at every stage, the form finds what the server does, and can be sent only if it may be" {
  play(() => {
    shop = busy_workshop()
    withdraw(shop, shop.elke, 7)
    approve(shop, 4)
    mark_cut(shop, 4)
    undrilled = ask(shop, shop.paul, opening(3000, 20), ["B3"])
    approve(shop, undrilled)
    withdraw(shop, shop.paul, undrilled)
    mark_not_drilled(shop, undrilled)
    cards = check_each_form(shop)
    expect Status.all.filter(status => not cards.any(shown => shown.status == status))
      == [:withdrawn_after_approval]
  })
}

test "the form finds what the server does for a withdrawn request that has lost its place" {
  play_on(:lost_places, () => {
    expect check_each_form(old_workshop("Shed"))[0].status is :withdrawn_after_approval
  })
}

fn give_depth(tab: BrowserTab, depth: Str) {
  tab.click("Give a depth, in place of mid-height")
  tab.type("Depth", depth)
}

test "the form lists and draws a drain's holes as it's typed, and sends it" {
  play(() => {
    shop = stair_opening()
    tab = fill_in(shop, "50", "2500", ["B4", "B1", "B3", "B2"])
    expect run_table(tab)[2..] == ["B3 2500 mid-height", "B4 1300 mid-height"]
    give_depth(tab, "90")
    expect run_table(tab)[2..] == ["B3 2500 90", "B4 1300 90"]

    // A fall that's only half given isn't taken for none.
    tab.click("Give it a fall")
    tab.type("Fall", "10")
    tab.click("Send request")
    expect tab.count(css(".finding, .run-table")) == 0 and tab.address().ends_with("/new")

    tab.type("Toward", "Lower across (B1)")
    expect run_table(tab) == ["B1 2500 109", "B2 2500 103", "B3 2500 96", "B4 1300 90"]
    tab.type("Toward", "Higher across (B4)")
    expect run_table(tab) == ["B1 2500 90", "B2 2500 96", "B3 2500 103", "B4 1300 109"]
    expect tab.attribute(css("[aria-label='Drawing of B4'] .proposed"), "cy") == "109"
    tab.click("Send request")
    expect card(shop, 1).plan.depth == falling(90, 10)
  })
}

test "one press takes up both the position and the depth that the form offers" {
  play(() => {
    shop = stair_with_drain()
    tab = fill_in(shop, "20", "2500", ["B1"])
    give_depth(tab, "171")
    expect tab.count(css(".free")) == 0 and tab.count(css(".failing")) == 1
    tab.click("Use 2365 mm at depth 170 mm")
    expect tab.texts(css(".finding")) == ["Passes in 1 beam."] and tab.count(css(".free")) == 2
    tab.click("Send request")
    sent = card(shop, 2).plan
    expect sent.hole == opening(2365, 20) and sent.depth == Depth { upstream: 170 }
  })
}

test "a change keeps a drain's depth and fall, until they're unticked" {
  play(() => {
    shop = stair_with_drain()
    take_back(shop, 1)
    tab = shop.paul.open_tab("/projects/{shop.id}/requests/1/edit")
    tab.type("Position", "100")
    (unticked, depth, offered) = each(
      ("B3", some(falling(90, 10)), " at depth 90 mm"),
      ("Give it a fall", some(Depth { upstream: 90 }), " at depth 90 mm"),
      ("Give a depth, in place of mid-height", none, ""),
    )
    tab.click(unticked)
    tab.click("Use 1525 mm{offered}")
    tab.click("Send again")
    expect card(shop, 1).plan.hole.position == 1525 and card(shop, 1).plan.depth == depth
  })
}

test "a depth and a fall are still in the form after a reload" {
  play(() => {
    tab = fill_in(stair_opening(), "50", "2500", ["B2", "B4"])
    give_depth(tab, "90")
    tab.click("Give it a fall")
    tab.type("Fall", "10")
    tab.type("Toward", "Higher across (B4)")
    tab.reload()
    expect run_table(tab) == ["B2 2500 90", "B4 1300 103"]
  })
}

test "each beam's center and depth fit on a phone, in the form and on the request's screen" {
  play(() => {
    shop = stair_opening()
    change_beam(shop, "B4", beam => { beam.name = "Trimmer-beside-the-stair-opening-north-4" })
    tab = fill_in(shop, "20", "2000", [])
    tab.click("Tick all of Ceiling")
    tab.resize(320, 700)
    if each(false, true) { tab.click("Send request") }
    frame = copy tab.bounding_boxes(css(".run-table"))[0]
    expect frame.x + frame.width <= 320.0 and run_table(tab).size == 4
    for cell in tab.bounding_boxes(css(".run-table tbody td")) {
      expect cell.x + cell.width <= frame.x + frame.width + 1.0
    }
  })
}
