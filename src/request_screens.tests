import test_tabs { BrowserTab, css }
import server/scenarios { wait }
import ../share/fit { joist, opening }
import ../share/timber { BeamSpec }
import ./beams
import ./main { play }
import ./screens { beam_address, cutting_list, middle_of, open_board, open_cutting_list }
import ./workshop { Workshop, approve, ask, busy_workshop, mark_cut, mornings_requests, withdraw }

with scenarios, test_tabs

// The center and the radius of a hole that's drawn in a beam.
fn circle(tab: BrowserTab, beam: Str, classes: Str) -> Text {
  target = css("[aria-label='Drawing of {beam}'] circle{classes}")
  "{tab.attribute(target, "cx") else "?"} r{tab.attribute(target, "r") else "?"}"
}

test "a request's screen has just its beams, and says who did what" {
  play(() => {
    shop = busy_workshop()
    tab = open_board(shop, shop.elke)
    tab.click("#3 Kitchen")
    expect tab.is_visible("Ø 80 at 3000 mm · Plumbing · paul")
      and tab.is_visible("Cut, then withdrawn")
    expect tab.texts(css(".row-label a")) == ["B1", "B2"]
    expect tab.texts(css(".history span")) == [
      "Sent by paul",
      "Approved by Workshop lead",
      "Marked as cut by Workshop lead",
      "Withdrawn by paul",
    ]
    tab.visit("/projects/{shop.id}/requests/99")
    expect tab.is_visible("There's no such request.")
  })
}

test "waiting, approved and cut holes are drawn, and the rest aren't" {
  play(() => {
    shop = busy_workshop()
    tab = shop.paul.open_tab("/projects/{shop.id}/beams")
    expect tab.texts(css(".row-label a, .tags a")).join(" ") == "B1 1 3 B2 7 1 2 3 B3 2 4"
    expect circle(tab, "B2", ".plumbing.approved") == "1000 r30"
    expect circle(tab, "B2", ".electrical.approved") == "500 r15"
    expect circle(tab, "B2", ".plumbing.cut") == "3000 r40"
    expect circle(tab, "B3", ".blocked") == "1100 r12.5"
    expect circle(tab, "B3", ".waiting") == "2000 r10"
  })
}

test "each state of a hole has its words in a tooltip, in the legend and on its request's badge" {
  play(() => {
    shop = mornings_requests()
    for position in [2550, 3000] { _ = ask(shop, shop.elke, opening(position, 20), ["B1"]) }
    for number in 1..=3 { approve(shop, number) }
    mark_cut(shop, 2)
    for number in [2, 3] { withdraw(shop, shop.elke, number) }

    tab = shop.lead.open_tab(beam_address(shop, "B1"))
    numbers = [1, 2, 3, 4, 5]
    expect numbers.map(number => tab.attribute(css(".tags .tag", text: "{number}"), "data-tip"))
      == [
        "Plumbing, Ø 50 at 2500 mm, depth 90 mm, approved",
        "Electrical, Ø 20 at 2000 mm, cut",
        "Electrical, Ø 25 at 1000 mm, withdrawn but may have been drilled",
        "Electrical, Ø 20 at 2550 mm, blocked",
        "Electrical, Ø 20 at 3000 mm, waiting",
      ]
    expect tab.texts(css(".legend li")) == [
      "Plumbing", "Electrical", "Waiting", "Doesn't pass", "Approved",
      "Withdrawn but may have been drilled", "Cut", "Joint", "Too near an end",
    ]

    badges = numbers.flat_map(number => {
      tab.visit("/projects/{shop.id}/requests/{number}")
      tab.texts(css(".verdict .badge"))
    })

    expect badges == [
      "Approved",
      "Cut, then withdrawn",
      "Withdrawn but may have been drilled",
      "Waiting",
      "Waiting",
    ]
  })
}

test "a beam's screen gives the timber that's left beside each hole" {
  play(() => {
    shop = busy_workshop()
    tab = shop.paul.open_tab(beam_address(shop, "B2"))
    expect tab.texts(css("tbody td")).chunks(6).list().map(row => row.join(" | ")) == [
      "#7 Electrical, approved | 500 | 30 | mid-height | 485 | 455",
      "#1 Plumbing, approved | 1000 | 60 | mid-height | 970 | 455",
      "#3 Plumbing, cut | 3000 | 80 | mid-height | 960 | 1930",
    ]
  })
}

test "the cutting list has the approved holes that aren't cut, along each beam" {
  play(() => {
    shop = busy_workshop()
    expect open_cutting_list(shop).has_text(css("hgroup"), "3 holes to cut")
    expect cutting_list(shop) == [
      "B1 | Ceiling | Plumbing | #1 | 1000 | mid-height | Ø 60",
      "B2 | Ceiling | Electrical | #7 | 500 | mid-height | Ø 30",
      "B2 | Ceiling | Plumbing | #1 | 1000 | mid-height | Ø 60",
    ]
  })
}

test "a hole's tag, its center line and the ruler all line up with it" {
  play(() => {
    shop = busy_workshop()
    tab = shop.paul.open_tab("/projects/{shop.id}/requests/3")
    hole = middle_of(tab, css("circle.cut"))
    for target in [css(".tags .cut"), css(".center-line"), css(".ruler span", text: "3000")] {
      expect (middle_of(tab, target) - hole).abs() < 1.0
    }
  })
}

test "a cutting list that's been narrowed says so" {
  play(() => {
    shop = busy_workshop()
    tab = open_cutting_list(shop)
    tab.type(css("input[type=search]"), "B1")
    wait(2s)
    expect tab.has_text(css("hgroup"), "Only 1 of 3 holes to cut")
  })
}

test "however the cutting list is narrowed, its heading counts the rows that are printed" {
  play(() => {
    shop = busy_workshop()
    shop.lead.send(Server.beams.add(shop.id, BeamSpec { ..joist("R1"), assembly: "Roof" }, 1))
    approve(shop, ask(shop, shop.paul, opening(2000, 60), ["B1", "R1"]))
    tab = open_cutting_list(shop)
    tab.type(css("input[type=search]"), each("", "Plumbing", "B2", "Attic"))
    wait(2s)
    if each(false, true) {
      tab.click(css("button:not(th *)", text: "Assembly"))
      tab.click(css("[role=option], [role=menuitemcheckbox], label", showing: "Roof"))
      wait(2s)
    }

    tab.set_printing(true)
    rows = tab.count(css("tbody a"))
    heading = if rows == 5 { "5 holes to cut" } else { "Only {rows} of 5 holes to cut" }
    expect tab.texts(css("hgroup p"))[0].starts_with(heading)
  })
}
