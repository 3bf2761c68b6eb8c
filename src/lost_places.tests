// These scenes start from the store `lost_places`, which was saved by a release in which a
// withdrawal freed an approved request's place. In each of its two projects, Paul's #1 is at 1000
// through B1 and B2, and was withdrawn after its approval.
// - Barn has two joists with a spacing of 100, and #1 is Ø 60. Elke's #2, Ø 20 at 1050 in B2, was
//   approved afterward, and her #3, Ø 20 at 1000 in B1, is waiting.
// - Shed has three joists with a spacing of 200, and #1 is Ø 61.
import test_tabs { css }
import server/scenarios
import ../share/fit { opening }
import ./old_stores { old_workshop, play_on }
import ./requests
import ./screens { findings, open_board }
import ./workshop { ask, beam_named, card, mark_cut, seen, take_back }

with scenarios, test_tabs

test "the lead is warned of a withdrawn hole that holds no place, until they settle it" {
  play_on(:lost_places, () => {
    shop = old_workshop("Barn")
    expect card(shop, 2).status is :approved
    tab = open_board(shop, shop.lead)
    expect findings(tab, 3) == [
      "Passes in every beam.",
      "Too near if the workshop has drilled #1, withdrawn after approval. Check the timber first.",
    ]
    expect tab.texts(css(".lane h2, .lane h3"))[..2] == ["May have been drilled 1", "#1 Kitchen"]

    tab.click("Not drilled #1")
    tab.click("Yes, it's not drilled")
    expect findings(tab, 3) == ["Passes in every beam."]
  })
}

test "a card warns just when approving it would keep a drilled hole from being recorded" {
  play_on(:lost_places, () => {
    shop = old_workshop("Shed")
    beams: List<Str> = each(["B3"], ["B3", "B2"])
    lights = ask(shop, shop.elke, opening(each(759, 760, 1000, 1240, 1241), 20), beams)

    tab = shop.lead.open_tab("/projects/{shop.id}/requests/{lights}")
    is_warned = tab.is_visible(css(".finding.warning"))
    tab.click("Approve #{lights}")
    expect card(shop, lights).status is :approved
    recording = shop.lead.post_call(Server.requests.mark_cut(seen(shop, 1)))
    expect is_warned == recording.contains("That hole doesn't pass.")
  })
}

test "in older data, a hole that was drilled before its withdrawal can be recorded, once its place is clear" {
  play_on(:lost_places, () => {
    shop = old_workshop("Barn")
    expect mark_cut(shop, 1) fails e and e.message.contains("approved electrical hole #2")

    take_back(shop, 2)
    mark_cut(shop, 1)
    expect card(shop, 1).status is :withdrawn_after_cut
    expect ["B1", "B2"].map(name => beam_named(shop, name).holes.map(it => it.number)) == [[1], [1]]
  })
}
