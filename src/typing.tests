// What becomes of a long form that hasn't been sent.
import test_tabs
import server/scenarios
import ./main { play }
import ./workshop { open_workshop }

with scenarios, test_tabs

test "a beam that's been given a joint is still in its form after a reload" {
  play(() => {
    shop = open_workshop()
    tab = shop.lead.open_tab("/projects/{shop.id}/beams/new")
    tab.type("Name", "R1")
    tab.click("Add a joint")
    tab.type("Joint 1", "Bolt")
    tab.reload()
    expect tab.value("Name") == "R1" and tab.value("Joint 1") == "Bolt"
  })
}
