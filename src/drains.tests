// Runs at a depth, and drains that fall.
import calls { Edit }
import test_tabs { css }
import server/scenarios { kill, start }
import ../share/depths { Depth, falling }
import ../share/fit { opening }
import ../share/timber { BeamSpec, HoleDepth }
import ./main { play }
import ./requests
import ./screens { beam_address, cutting_list, findings, open_board, run_table }
import ./workshop {
  Workshop, all_four, approve, ask, beam_named, card, change_beam, mark_cut, mark_not_drilled, plan,
  seen, stair_opening, stair_with_drain, take_back, withdraw,
}

with scenarios, test_tabs

fn hole_depths(shop: Workshop) -> List<HoleDepth> {
  all_four.flat_map(name => beam_named(shop, name).holes.map(hole => hole.depth))
}

test "the cutting list has a drain's center and depth in each beam, in any order of ticking" {
  play(() => {
    shop = stair_opening()
    ticked: List<Str> = each(["B1", "B2", "B3", "B4"], ["B3", "B4", "B1", "B2"])
    _ = ask(shop, shop.paul, opening(2500, 50), ticked, depth: falling(90, 10))
    approve(shop, 1)
    if each(false, true) {
      kill()
      start([])
    }

    expect cutting_list(shop) == [
      "B1 | Ceiling | Plumbing | #1 | 2500 | 90 | Ø 50",
      "B2 | Ceiling | Plumbing | #1 | 2500 | 96 | Ø 50",
      "B3 | Ceiling | Plumbing | #1 | 2500 | 103 | Ø 50",
      "B4 | Ceiling | Plumbing | #1 | 1300 | 109 | Ø 50",
    ]
  })
}

test "a drain's depth is that in the most upstream of its own beams" {
  play(() => {
    shop = stair_opening()
    _ = ask(shop, shop.paul, opening(2500, 50), all_four, depth: falling(90, 10, toward: :lower))
    approve(shop, 1)
    expect hole_depths(shop) == [:at(109), :at(103), :at(96), :at(90)]

    take_back(shop, 1)
    _ = ask(shop, shop.paul, opening(2500, 50), ["B4", "B2"], depth: falling(90, 10))
    approve(shop, 2)
    expect hole_depths(shop) == [:at(90), :at(103)]
  })
}

test "an edge distance binds a hole at mid-height" {
  play(() => {
    shop = stair_opening()
    change_beam(shop, "B2", beam => { beam.height = 170 })
    expect ask(shop, shop.paul, opening(2500, 51), all_four) fails e
      and e.message.contains("B2: leaves 59 mm to the top edge, and needs 60 mm.")
    _ = ask(shop, shop.paul, opening(2500, 50), all_four)
    approve(shop, 1)
    expect change_beam(shop, "B2", beam => { beam.height = 169 }) fails e
      and e.message.starts_with("Hole #1 would no longer pass.")
  })
}

test "a cut hole stays at mid-height when its beam's height is corrected" {
  play(() => {
    shop = stair_opening()
    _ = ask(shop, shop.paul, opening(3000, 60), ["B1"])
    approve(shop, 1)
    mark_cut(shop, 1)
    expect change_beam(shop, "B1", beam => { beam.height = 179 }) fails e
      and e.message.starts_with("Hole #1 would no longer pass.")
    change_beam(shop, "B1", beam => { beam.height = 180 })
    expect beam_named(shop, "B1").spec.height == 180 and hole_depths(shop) == [:mid_height]
    tab = shop.lead.open_tab(beam_address(shop, "B1"))
    expect tab.is_visible("mid-height")
  })
}

test "an edit of a beam can't move a drain's holes, or take a measure that they need" {
  play(() => {
    shop = stair_with_drain()
    for step in 0..3 {
      if step == 1 { withdraw(shop, shop.paul, 1) }
      if step == 2 { mark_not_drilled(shop, 1) }

      moving = "That would move a hole of request #1"
      expect change_beam(shop, "B4", beam => { beam.start = 1100 }) fails e
        and e.message.starts_with(moving)
      expect change_beam(shop, "B2", beam => { beam.across = 650 }) fails e
        and e.message.starts_with(moving)

      // B1's own hole would stay at 90, and B3's would rise to 102.
      expect change_beam(shop, "B1", beam => { beam.across = 1 }) fails e
        and e.message.starts_with(moving)
      expect change_beam(shop, "B3", beam => { beam.across = none }) fails e
        and e.message.starts_with("B3 needs an across, for the fall of request #1")
      expect change_beam(shop, "B3", beam => { beam.limits.edge_distance = none }) fails e
        and e.message.starts_with("B3 needs an edge distance, for the depth of request #1")
    }

    // A fall of 6.49 is still 6, so this moves nothing.
    change_beam(shop, "B2", beam => { beam.across = 649 })
    mark_cut(shop, 1)
    expect hole_depths(shop) == [:at(90), :at(96), :at(103), :at(109)]
  })
}

test "a new height or edge distance has to suit the holes that hold a place" {
  play(() => {
    shop = stair_with_drain()
    change_beam(shop, "B1", beam => { beam.limits.edge_distance = 65 })
    expect change_beam(shop, "B1", beam => { beam.limits.edge_distance = 66 }) fails e
      and e.message
        == "Hole #1 would no longer pass. B1: leaves 65 mm to the top edge, and needs 66 mm."
    change_beam(shop, "B4", beam => { beam.height = 194 })
    expect change_beam(shop, "B4", beam => { beam.height = 193 }) fails e
      and e.message
        == "Hole #1 would no longer pass. B4: leaves 59 mm to the bottom edge, and needs 60 mm."

    withdraw(shop, shop.paul, 1)
    mark_not_drilled(shop, 1)
    change_beam(shop, "B4", beam => { beam.height = 193 })
    expect mark_cut(shop, 1) fails e and e.message.contains("B4: leaves 59 mm to the bottom edge")
  })
}

test "a depth with no fall doesn't fix an across" {
  play(() => {
    shop = stair_opening()
    _ = ask(shop, shop.elke, opening(2500, 20), all_four, depth: Depth { upstream: 80 })
    approve(shop, 1)
    change_beam(shop, "B2", beam => { beam.across = each(none, some(5000)) })
    expect hole_depths(shop) == [:at(80), :at(80), :at(80), :at(80)]
  })
}

test "a drain that's too shallow, too deep or too steep is refused, with the nearest depth" {
  play(() => {
    shop = stair_opening()
    for depth in [85, 117] {
      _ = ask(shop, shop.paul, opening(2500, 50), all_four, depth: falling(depth, 20))
    }

    nearest = "The nearest position that passes is 2500 mm, and the nearest depth is"
    refused: [(Int, Depth, Text)] = [
      (50, falling(84, 20), "B1: leaves 59 mm to the top edge, and needs 60 mm. {nearest} 85 mm."),
      (
        50,
        falling(118, 20),
        "B4: leaves 59 mm to the bottom edge, and needs 60 mm. {nearest} 117 mm.",
      ),
      (51, falling(85, 20), "B1: leaves 59 mm to the top edge, and needs 60 mm. {nearest} 86 mm."),
      (
        50,
        falling(90, 37),
        "B4: leaves 56 mm to the bottom edge, and needs 60 mm. {nearest} 86 mm.",
      ),
      (
        50,
        falling(90, 38),
        "B4: leaves 54 mm to the bottom edge, and needs 60 mm. No depth passes in all of these beams.",
      ),
    ]
    for (diameter, depth, why) in refused {
      expect ask(shop, shop.paul, opening(2500, diameter), all_four, depth: depth) fails e
        and e.message == "That hole doesn't pass. {why}"
    }
  })
}

test "a hole below a drain still has to keep its spacing along the beam" {
  play(() => {
    (shop, upstream) = (stair_with_drain(), each(170, 171))
    expect ask(shop, shop.elke, opening(2500, 20), ["B1"], depth: Depth { upstream }) fails e
      and e.message.contains("B1: runs into approved plumbing hole #1")
      and e.message.ends_with("passes is 2365 mm, and the nearest depth is 170 mm.")
  })
}

test "a waiting drain is checked again when a beam is edited, and one press takes up its offer" {
  play(() => {
    shop = stair_with_drain()
    take_back(shop, 1)
    change_beam(shop, "B4", beam => { beam.start = 2200 })
    (edge, depth) = each((60, 90), (70, 95))
    change_beam(shop, "B1", beam => { beam.limits.edge_distance = edge })
    expect approve(shop, 1) fails e and e.kind is :invalid

    tab = open_board(shop, shop.paul)
    expect tab.texts(css(".measures strong"))
      == ["Ø 50 at 2500 mm, depth 90 mm, falling 10 mm/m toward higher across (B4)"]
    expect findings(tab, 1).last()
      == "The nearest position that passes is 2525 mm, and the nearest depth is {depth} mm."
    tab.click("Move to 2525 mm at depth {depth} mm")
    approve(shop, 1)
    expect card(shop, 1).plan.depth == falling(depth, 10)
    expect cutting_list(shop)[3] == "B4 | Ceiling | Plumbing | #1 | 325 | {depth + 19} | Ø 50"
  })
}

test "a drain is drawn at its depth in each beam, and its screen lists each center and depth" {
  play(() => {
    shop = stair_with_drain()
    if each(false, true) { take_back(shop, 1) }
    tab = shop.elke.open_tab("/projects/{shop.id}/requests/1")
    expect run_table(tab) == ["B1 2500 90", "B2 2500 96", "B3 2500 103", "B4 1300 109"]
    expect all_four.map(name => tab.attribute(css("[aria-label='Drawing of {name}'] circle"), "cy"))
      == ["90", "96", "103", "109"]

    tab.click("B4")
    expect tab.attribute(css("circle.hole"), "cy") == "109"
    expect tab.attribute(css(".tags .tag"), "data-tip")?.contains("at 2500 mm, depth 109 mm")
      == true
  })
}

test "a drain's card and its screen name the beam that it falls toward" {
  play(() => {
    shop = stair_opening()
    _ = ask(shop, shop.paul, opening(2500, 50), ["B3", "B4", "B1", "B2"], depth: falling(90, 10))
    (changed, toward) = each(
      (plan(shop, opening(2500, 50), all_four, depth: falling(90, 10)), "higher across (B4)"),
      (
        plan(shop, opening(2500, 50), all_four, depth: falling(90, 10, toward: :lower)),
        "lower across (B1)",
      ),
      (plan(shop, opening(2500, 50), ["B3", "B2"], depth: falling(90, 10)), "higher across (B3)"),
    )
    _ = shop.paul.send(Server.requests.revise(seen(shop, 1), Edit.of(card(shop, 1).plan, changed)))

    measures = "Ø 50 at 2500 mm, depth 90 mm, falling 10 mm/m toward {toward}"
    tab = open_board(shop, shop.lead)
    expect tab.texts(css(".measures strong")) == [measures]
    tab.click("#1 Kitchen")
    expect tab.texts(css("hgroup p")) == ["{measures} · Plumbing · paul"]
    tab.click("Approve #1")
    tab.click("Mark as cut #1")
    expect tab.has_text(css("dialog"), measures)
  })
}

test "a waiting drain's screen says so once it misses a beam, or its depths can't be worked out" {
  play(() => {
    shop = stair_opening()
    _ = ask(shop, shop.paul, opening(2500, 50), ["B1", "B4"], depth: falling(90, 10))
    change_beam(shop, "B4", beam => { beam = BeamSpec { ..beam, start: 2600, across: none } })
    tab = shop.elke.open_tab("/projects/{shop.id}/requests/1")
    expect tab.texts(css("hgroup p"))[0].contains("toward higher across · ")
    expect run_table(tab) == ["B1 2500 unknown", "B4 misses it unknown"]
    expect tab.texts(css(".finding")) == [
      "B4: is missed by the run, since it lies from 2600 to 5400 mm.",
      "B4: an across is missing, and a fall needs one.",
      "No depth passes in all of these beams.",
    ]
  })
}
