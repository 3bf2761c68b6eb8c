// Follows the example in README.md, so that it goes on running as it's shown there.
import test_tabs { BrowserTab, css, role }
import server/scenarios
import ./account { signed_in }
import ./main { play }
import ./screens { rows_to_cut }

with scenarios, test_tabs

fn fill_in(tab: BrowserTab, entries: [(Str, Str)]) {
  for (label, text) in entries { tab.type(label, text) }
}

test "README.md's example leads from an empty data folder to the cutting list that it shows" {
  play(() => {
    tab = signed_in("lead").open_tab("/")
    tab.type("New project", "Barn")
    tab.click("Add project")
    expect tab.is_visible("No beams yet")

    tab.click("Add beams")
    fill_in(tab, [
      ("Name", "B1"),
      ("Assembly", "Ceiling"),
      ("Length", "4000"),
      ("Height", "240"),
      ("How many", "3"),
      ("Largest diameter", "80"),
      ("Distance from the ends", "300"),
      ("Spacing", "100"),
    ])
    tab.click("Add to project")
    expect tab.texts(css(".row-label a")) == ["B1", "B2", "B3"]

    tab.click("Crew")
    tab.type("Person", "lead")
    tab.click(role(:option, "lead@example.com (Workshop lead)"))
    tab.click("Add to crew")
    expect tab.texts(css(".installer small")) == ["Plumber"]

    tab.click("Requests")
    tab.click("Ask for holes")
    fill_in(tab, [("What it's for", "Cold water"), ("Diameter", "50"), ("Position", "2000")])
    tab.click("Tick all of Ceiling")
    expect tab.texts(css(".finding")) == ["Passes in 3 beams."]
    tab.click("Send request")
    tab.click("Approve #1")
    expect tab.is_visible("#1 is approved.")

    tab.click("Requests")
    tab.click("Ask for holes")
    fill_in(tab, [("What it's for", "Hot water"), ("Diameter", "20"), ("Position", "2050")])
    for name in ["B1", "B2"] { tab.click(name) }
    expect tab.texts(css(".finding")) == [
      "B1, B2: leaves 15 mm to approved plumbing hole #1, and needs 100 mm.",
      "The nearest position that passes is 2135 mm.",
    ]

    tab.click("Use 2135 mm")
    expect tab.texts(css(".finding")) == ["Passes in 2 beams."]
    tab.click("Send request")
    expect tab.texts(css(".finding")) == ["Passes in every beam."]
    tab.click("Approve #2")
    expect tab.is_visible("#2 is approved.")

    tab.click("Cutting list")
    expect tab.texts(css("hgroup p"))[0].starts_with("5 holes to cut.")
    expect rows_to_cut(tab) == [
      "B1 | Ceiling | Plumbing | #1 | 2000 | mid-height | Ø 50",
      "B1 | Ceiling | Plumbing | #2 | 2135 | mid-height | Ø 20",
      "B2 | Ceiling | Plumbing | #1 | 2000 | mid-height | Ø 50",
      "B2 | Ceiling | Plumbing | #2 | 2135 | mid-height | Ø 20",
      "B3 | Ceiling | Plumbing | #1 | 2000 | mid-height | Ø 50",
    ]
  })
}
