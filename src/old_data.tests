// These scenes start from test/old_data, which was saved by a release in which a withdrawal freed
// an approved request's place. In each of its two projects, Paul's #1 is at 1000 through B1 and B2,
// and was withdrawn after its approval.
// - Barn has two joists with a spacing of 100, and #1 is Ø 60. Elke's #2, Ø 20 at 1050 in B2, was
//   approved afterward, and her #3, Ø 20 at 1000 in B1, is waiting.
// - Shed has three joists with a spacing of 200, and #1 is Ø 61.
import test_tabs { css }
import server/scenarios { TestClient, anonymous, checkpoint }
import ../share/fit { opening }
import ./account { mailed_code, signed_in }
import ./board { findings }
import ./main { play_with_files }
import ./people { id_of }
import ./projects
import ./requests
import ./reset
import ./workshop { Workshop, ask, beam_named, card, seen }

with scenarios, test_tabs

const first_file: [u8] = embed "../test/old_data/state.0"
const second_file: [u8] = embed "../test/old_data/state.1"
const end_file: [u8] = embed "../test/old_data/state.end"

pub fn play_on_old_data(scene: fn()) {
  play_with_files(
    [("data/state.0", first_file), ("data/state.1", second_file), ("data/state.end", end_file)],
    scene,
  )
}

// Scenes use fast password hashes, so no password matches one that the built server saved.
pub fn with_new_password(name: Str) -> TestClient {
  since = checkpoint()
  anonymous().send(Server.reset.send_link("{name}@example.com"))
  anonymous().send(Server.reset.set_password(mailed_code(name, since), "a-password"))
  signed_in(name)
}

pub fn old_workshop(name: Str) -> Workshop {
  (lead, paul, elke) =
    (with_new_password("lead"), with_new_password("paul"), with_new_password("elke"))
  listed = lead.send(Server.projects.list())
  id = listed.first_where(project => project.name == name)?.id else panic("no such project")
  Workshop { id, paul_id: id_of(lead, "paul"), lead, paul, elke }
}

test "the lead is warned of a withdrawn hole that holds no place, until they settle it" {
  play_on_old_data(() => {
    shop = old_workshop("Barn")
    expect card(shop, 2).status is :approved
    tab = shop.lead.open_tab("/projects/{shop.id}/requests")
    expect findings(tab, 3) == [
      "Passes in every beam.",
      "Too near if the workshop has drilled #1, withdrawn after approval. Check the timber first.",
    ]
    expect tab.texts(css(".lane h2, .lane h3"))[..2] == ["May have been drilled 1", "#1 Kitchen"]

    tab.click("Not drilled #1")
    tab.click("Yes, it's not drilled")
    expect findings(tab, 3) == ["Passes in every beam."]
  })
}

test "a card warns just when approving it would keep a drilled hole from being recorded" {
  play_on_old_data(() => {
    shop = old_workshop("Shed")
    beams: List<Str> = each(["B3"], ["B3", "B2"])
    lights = ask(shop, shop.elke, opening(each(759, 760, 1000, 1240, 1241), 20), beams)

    tab = shop.lead.open_tab("/projects/{shop.id}/requests/{lights}")
    is_warned = tab.is_visible(css(".finding.warning"))
    tab.click("Approve #{lights}")
    expect card(shop, lights).status is :approved
    recording = shop.lead.post_call(Server.requests.mark_cut(seen(shop, 1)))
    expect is_warned == recording.contains("That hole doesn't pass.")
  })
}

test "a hole that was drilled before its withdrawal can be recorded, once its place is clear" {
  play_on_old_data(() => {
    shop = old_workshop("Barn")
    expect shop.lead.send(Server.requests.mark_cut(seen(shop, 1))) fails e
      and e.message.contains("approved electrical hole #2")

    shop.lead.send(Server.requests.take_back(seen(shop, 2)))
    shop.lead.send(Server.requests.mark_cut(seen(shop, 1)))
    expect card(shop, 1).status is :withdrawn_after_cut
    expect ["B1", "B2"].map(name => beam_named(shop, name).holes.map(it => it.number)) == [[1], [1]]
  })
}
