// A fall through two beams that have the same across, where the drain would lie level.
import test_tabs { css }
import server/scenarios { becomes_true }
import ../share/depths { Depth, falling }
import ../share/fit { opening }
import ../share/timber { BeamSpec }
import ./beams
import ./main { play }
import ./old_stores { old_workshop, play_on }
import ./requests
import ./screens { cutting_list, findings, open_board, run_table }
import ./workshop {
  Workshop, approve, ask, beam_named, card, change_beam, mark_cut, mark_not_drilled,
  mornings_requests, stair_opening, take_back, withdraw,
}

with scenarios, test_tabs

const row: [Str] = ["C1", "C2", "C3"]
const no_offer = "No depth passes in all of these beams."

fn why_not(pair: Str) -> Text {
  "{pair} have the same across, so the run can't fall between them."
}

// C1 to C3 are like B1, and all lie at across 0.
fn row_with_no_step() -> Workshop {
  shop = stair_opening()
  first = BeamSpec { ..beam_named(shop, "B1").spec, name: "C1" }
  shop.lead.send(Server.beams.add(shop.id, first, 3))
  shop
}

test "the server refuses a fall through a row with no step, and takes the other runs" {
  play(() => {
    (shop, run) = (row_with_no_step(), opening(2500, 50))
    expect ask(shop, shop.paul, run, row, depth: falling(90, 20)) fails e
      and e.message == "That hole doesn't pass. {why_not("C1 and C2")} {no_offer}"
    expect ask(shop, shop.paul, run, row, depth: Depth { upstream: 90 }) == 1
    expect ask(shop, shop.paul, run, ["C1"], depth: falling(90, 20)) == 2
    expect ask(shop, shop.paul, run, ["C1", "C1"], depth: falling(90, 20)) == 3
  })
}

test "a level drain that's also too near an end is refused for both" {
  play(() => {
    shop = row_with_no_step()
    expect ask(shop, shop.paul, opening(100, 50), row, depth: falling(90, 20)) fails e
      and e.message
        == "That hole doesn't pass. C1, C2, C3: leaves 75 mm to the marked end, and needs 300 mm. {why_not("C1 and C2")} {no_offer}"
  })
}

test "the form refuses a fall through a row with no step, until the beams lie apart" {
  play(() => {
    shop = row_with_no_step()
    tab = shop.paul.open_tab("/projects/{shop.id}/requests/new")
    tab.type("What it's for", "Kitchen")
    tab.type("Diameter", "50")
    tab.type("Position", "2500")
    for name in row { tab.click(name) }
    tab.click("Give a depth, in place of mid-height")
    tab.type("Depth", "90")
    expect tab.texts(css(".finding")) == ["Passes in 3 beams."]

    tab.click("Give it a fall")
    tab.type("Fall", "20")
    tab.type("Toward", "higher")
    expect tab.texts(css(".finding")) == [why_not("C1 and C2"), no_offer]
    expect tab.count(css(".verdict button, .free")) == 0 and tab.count(css(".failing")) == 3

    change_beam(shop, "C2", beam => { beam.across = 625 })
    expect becomes_true(15s, () => tab.is_visible(why_not("C1 and C3")))
    expect tab.count(css(".failing")) == 2
    change_beam(shop, "C3", beam => { beam.across = 1250 })
    expect becomes_true(15s, () => tab.is_visible("Passes in 3 beams."))
    expect run_table(tab) == ["C1 2500 90", "C2 2500 103", "C3 2500 115"]
    tab.click("Send request")
    expect card(shop, 1).verdict is some(:passes(_, _))
  })
}

test "a waiting drain stops passing while two of its beams have the same across" {
  play(() => {
    shop = mornings_requests()
    change_beam(shop, "B3", beam => { beam.across = 625 })
    tab = open_board(shop, shop.lead)
    expect findings(tab, 1) == [why_not("B2 and B3"), no_offer]
    expect tab.is_visible("Approve all (2)")
    expect approve(shop, 1) fails e and e.message.contains(why_not("B2 and B3"))
    expect shop.lead.send(Server.requests.approve_all(shop.id, [card(shop, 1).version])).approved
      .is_empty()

    change_beam(shop, "B3", beam => { beam.across = 1250 })
    expect becomes_true(15s, () => findings(tab, 1) == ["Passes in every beam."])
  })
}

test "a drain whose fall rounds to nothing is approved, and an edit can then make it level" {
  play(() => {
    (shop, both) = (stair_opening(), ["C1", "C2"])
    first = BeamSpec { ..beam_named(shop, "B1").spec, name: "C1" }
    shop.lead.send(Server.beams.add(shop.id, first, 2, step: 24))
    approve(shop, ask(shop, shop.paul, opening(2500, 50), both, depth: falling(90, 20)))
    expect both.all(name => beam_named(shop, name).holes.map(hole => hole.depth) == [:at(90)])
    expect change_beam(shop, "C2", beam => { beam.across = 25 }) fails e
      and e.message.starts_with("That would move a hole of request #1")

    change_beam(shop, "C2", beam => { beam.across = 0 })
    if each(false, true) {
      mark_cut(shop, 1)
      expect card(shop, 1).status is :cut
    } else {
      take_back(shop, 1)
      expect card(shop, 1).verdict == :blocked([why_not("C1 and C2")], :no_depth)
    }
  })
}

// ## A level drain that's approved already

// The store `level_drain` was saved by a release that let one pass. Its project has just C1 to C3,
// and Paul's #1 is approved. That's Ø 50 at 2500, at a depth of 90 with a fall of 20.

test "an approved level drain keeps its holes, in the cutting list and in every check" {
  play_on(:level_drain, () => {
    shop = old_workshop("Barn")
    change_beam(shop, "C2", beam => { beam.length = 4100 })
    expect cutting_list(shop)
      == row.map(name => "{name} | Ceiling | Plumbing | #1 | 2500 | 90 | Ø 50")
    expect ask(shop, shop.elke, opening(2550, 20), ["C2"]) fails e
      and e.message.contains("C2: leaves 15 mm to approved plumbing hole #1, and needs 100 mm.")
    expect change_beam(shop, "C2", beam => { beam.across = 625 }) fails e
      and e.message.starts_with("That would move a hole of request #1")
  })
}

test "an approved level drain can be marked as cut, also once it's withdrawn or not drilled" {
  play_on(:level_drain, () => {
    shop = old_workshop("Barn")
    steps = each(0..3)
    if steps >= 1 { withdraw(shop, shop.paul, 1) }
    if steps == 2 { mark_not_drilled(shop, 1) }

    mark_cut(shop, 1)
    if steps == 0 { withdraw(shop, shop.paul, 1) }
    expect card(shop, 1).status is :withdrawn_after_cut
    expect row.all(name => beam_named(shop, name).holes.map(hole => hole.depth) == [:at(90)])
  })
}

test "a level drain that has lost its place can't be marked as cut, and its fall isn't blamed" {
  play_on(:level_drain, () => {
    shop = old_workshop("Barn")
    withdraw(shop, shop.paul, 1)
    mark_not_drilled(shop, 1)
    lights = ask(shop, shop.elke, opening(2550, 20), ["C2"])
    approve(shop, lights)
    expect mark_cut(shop, 1) fails e
      and e.message.contains("C2: leaves 15 mm to approved electrical hole #2")
      and not e.message.contains("across")
      and not e.message.contains(no_offer)
  })
}

test "once a level drain's approval is taken back, it's waiting and doesn't pass" {
  play_on(:level_drain, () => {
    shop = old_workshop("Barn")
    take_back(shop, 1)
    expect card(shop, 1).verdict == :blocked([why_not("C1 and C2")], :no_depth)
    expect approve(shop, 1) fails e and e.kind is :invalid
  })
}
