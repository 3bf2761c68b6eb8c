// These scenes start from the store `without_starts`, which was saved by a release in which a beam
// had no start, across or edge distance. Its project has the joists B1 and B2, with a spacing of
// 100. The lead is on the crew, and #1 is Ø 60 at 1000 through both, and is cut. #2 is Ø 20 at 3000
// in B2, and is approved, and #3 is Ø 20 at 1050 in B1, and is waiting.
import test_tabs { css }
import server/scenarios
import ../share/depths { Depth, falling }
import ../share/fit { opening }
import ./crew
import ./old_stores { play_on, with_new_password }
import ./people { invited }
import ./projects
import ./screens { cutting_list, findings, open_board }
import ./workshop { Workshop, ask, beam_named, change_beam }

with scenarios, test_tabs

// Only the lead has an account in that store.
fn older_workshop() -> Workshop {
  lead = with_new_password("lead")
  ((paul, paul_id), (elke, _)) = (invited("paul"), invited("elke"))
  id = copy lead.send(Server.projects.list())[0].id
  lead.send(Server.crew.add(id, paul_id, :plumbing))
  Workshop { id, lead, paul, elke, paul_id }
}

test "data from before starts has the same figures on every card and in the cutting list" {
  play_on(:without_starts, () => {
    shop = older_workshop()
    tab = open_board(shop, shop.lead)
    expect tab.texts(css(".measures"))
      == ["Ø 20 at 1050 mm in B1", "Ø 20 at 3000 mm in B2", "Ø 60 at 1000 mm in B1, B2"]
    expect findings(tab, 3) == [
      "B1: leaves 10 mm to cut plumbing hole #1, and needs 100 mm.",
      "The nearest position that passes is 1140 mm.",
    ]
    expect cutting_list(shop) == ["B2 | Ceiling | Plumbing | #2 | 3000 | mid-height | Ø 20"]
  })
}

test "older beams take a depth once they have an edge distance, and a fall once they have an across" {
  play_on(:without_starts, () => {
    shop = older_workshop()
    older = beam_named(shop, "B2").spec
    expect (older.start, older.across, older.limits.edge_distance) is (0, none, none)
    (run, both) = (opening(2000, 20), ["B1", "B2"])
    expect ask(shop, shop.paul, run, both, depth: Depth { upstream: 110 }) fails e
      and e.message.contains("B1, B2: an edge distance is missing, and a depth needs one.")
    for name in both {
      expect change_beam(shop, name, beam => { beam.limits.edge_distance = 91 }) fails e
        and e.message.starts_with("Hole #1 would no longer pass.")
      change_beam(shop, name, beam => { beam.limits.edge_distance = 90 })
    }

    expect ask(shop, shop.paul, run, both, depth: Depth { upstream: 110 }) == 4
    for index, name in both {
      expect ask(shop, shop.paul, run, both, depth: falling(110, 10)) fails e
        and e.message.contains("B2: an across is missing, and a fall needs one.")
      change_beam(shop, name, beam => { beam.across = 625 * index })
      expect change_beam(shop, name, beam => { beam.start = 100 }) fails e
        and e.message.starts_with("That would move a hole of request #1 (cut).")
    }

    expect ask(shop, shop.paul, run, both, depth: falling(110, 10)) == 5
  })
}
