// What becomes of a long form that hasn't been sent.
import test_tabs { BrowserTab, css }
import server/scenarios
import ./main { play }
import ./workshop { Workshop, beam_named, busy_workshop, open_workshop }

with scenarios, test_tabs

test "a beam that's been given a joint is still in its form after a reload" {
  play(() => {
    shop = open_workshop()
    tab = shop.lead.open_tab("/projects/{shop.id}/beams/new")
    tab.type("Name", "R1")
    tab.click("Add a joint")
    tab.type("Joint 1", "Bolt")
    tab.reload()
    expect tab.value("Name") == "R1" and tab.value("Joint 1") == "Bolt"
  })
}

type Form = new_beams | beam | new_request | request

fn open_form(shop: Workshop, form: Form) -> BrowserTab {
  project = "/projects/{shop.id}"
  match form {
    :new_beams => shop.lead.open_tab("{project}/beams/new")
    :beam => shop.lead.open_tab("{project}/beams/{beam_named(shop, "B3").id}/edit")
    :new_request => shop.paul.open_tab("{project}/requests/new")
    :request => shop.paul.open_tab("{project}/requests/4/edit")
  }
}

// Uses each kind of control that the form has.
fn fill_in(tab: BrowserTab, form: Form) {
  if form is :new_request | :request {
    tab.click("Tick all of Ceiling")
    tab.type("What it's for", "Bath")
    tab.type("Diameter", "40")
    tab.type("Position", "2950")
    tab.click("Use 2740 mm")
    return
  }

  tab.click("Add a joint")
  typed: [(Str, Str)] = [
    ("Name", "R1"),
    ("Assembly", "Roof"),
    ("Length", "5000"),
    ("Height", "200"),
    ("Largest diameter", "60"),
    ("Distance from the ends", "400"),
    ("Spacing", "250"),
    ("Joint 1", "Bolt"),
    ("Center of joint 1", "4850"),
    ("Width of joint 1", "18"),
  ]
  for (label, text) in typed { tab.type(label, text) }
  if form is :new_beams { tab.type("How many", "3") }
}

// Each field's entry, and whether each box is ticked.
fn entries(tab: BrowserTab, form: Form) -> List<Text> {
  if form is :new_request | :request {
    return ["What it's for", "Diameter", "Position"].map(label => tab.value(label))
      + ["B1", "B2", "B3"].map(label => "{tab.is_checked(label)}")
  }

  var labels: List<Str> = ["Name", "Assembly", "Length", "Height", "Spacing"]
  if tab.is_visible("Joint 1") { labels.extend(["Joint 1", "Center of joint 1"]) }
  if form is :new_beams { labels.push("How many") }
  labels.map(label => tab.value(label))
}

test "every long form keeps all of its entries, however it's left" {
  play(() => {
    (shop, form) = (busy_workshop(), each(Form.all))
    tab = open_form(shop, form)
    fill_in(tab, form)
    (address, typed) = (tab.address(), entries(tab, form))
    match each(0..3) {
      0 => tab.reload()
      1 => {
        tab.click("Crew")
        tab.back()
      }
      else => {
        tab.click("Crew")
        tab.visit(address)
      }
    }

    expect entries(tab, form) == typed
  })
}

test "every long form starts afresh once it's been canceled or sent" {
  play(() => {
    (shop, form, is_sent) = (busy_workshop(), each(Form.all), each(false, true))
    tab = open_form(shop, form)
    (address, untouched) = (tab.address(), entries(tab, form))
    fill_in(tab, form)
    typed = entries(tab, form)
    tab.click(if is_sent { css("form button.primary") } else { "Cancel" })
    expect tab.address() != address
    tab.visit(address)
    expect entries(tab, form)
      == if is_sent and form is :beam | :request { typed } else { untouched }
  })
}
