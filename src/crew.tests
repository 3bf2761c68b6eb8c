import test_tabs { css, role }
import server/scenarios
import ../share/fit { opening }
import ./account { Name, joined }
import ./main { play }
import ./people { id_of, invited }
import ./projects
import ./requests
import ./workshop { ask, card, open_workshop, seen }

test "an installer sees a project just while they're on its crew" with scenarios, test_tabs {
  play(() => {
    (shop, (nora, _)) = (open_workshop(), invited("nora"))
    expect nora.send(Server.projects.one(shop.id)) fails e and e.kind is :not_found

    tab = shop.lead.open_tab("/projects/{shop.id}/crew")
    tab.type("Person", "nor")
    tab.click(role(:option, "nora@example.com (nora)"))
    tab.type("Trade", "Electrician")
    tab.click("Add to crew")
    expect tab.texts(css(".installer small")) == ["Electrician", "Electrician", "Plumber"]
    expect nora.open_tab("/").texts(css(".project h2")) == ["Barn"]

    tab.click("Remove nora")
    tab.click("Take off")
    expect nora.send(Server.projects.list()).is_empty()
    expect nora.send(Server.crew.list(shop.id)) fails e and e.kind is :not_found
  })
}

test "an installer can't change the crew" with scenarios, test_tabs {
  play(() => {
    shop = open_workshop()
    tab = shop.elke.open_tab("/projects/{shop.id}/crew")
    expect tab.count(css(".installer")) == 2 and tab.count(css("main button")) == 0
    expect shop.elke.send(Server.crew.remove(shop.id, shop.paul_id)) fails e
      and e.kind is :forbidden
    expect shop.paul.send(Server.crew.add(shop.id, shop.paul_id, :electrical)) fails e
      and e.kind is :forbidden
  })
}

test "someone whose invitation is deleted leaves the crew too" with scenarios {
  play(() => {
    shop = open_workshop()
    shop.lead.send(Server.people.invite("nora", "nora@example.com", :installer))
    nora_id = id_of(shop.lead, "nora")
    shop.lead.send(Server.crew.add(shop.id, nora_id, :plumbing))
    shop.lead.send(Server.people.withdraw(nora_id))
    expect shop.lead.send(Server.crew.list(shop.id)).map(it => it.name) == ["elke", "paul"]
    expect shop.lead.send(Server.crew.add(shop.id, nora_id, :plumbing)) fails e
      and e.message == "That person no longer has an account."
  })
}

test "a lead who leaves the crew can still decide on their request, but not change it"
    with scenarios {
  play(() => {
    shop = open_workshop()
    lead_id = id_of(shop.lead, "lead")
    shop.lead.send(Server.crew.add(shop.id, lead_id, :plumbing))
    pipe = ask(shop, shop.lead, opening(1000, 60), ["B1"])
    shop.lead.send(Server.crew.remove(shop.id, lead_id))

    version = seen(shop, pipe)
    for call in [Server.requests.move(version, 2000), Server.requests.withdraw(version)] {
      expect shop.lead.send(call) fails e and e.message == "Only the project's crew can do that."
    }

    expect card(shop, pipe).steps == [:approve, :decline]
    shop.lead.send(Server.requests.approve(version))
  })
}

test "a stranger can't pass for an installer by joining under their address"
    with scenarios, test_tabs {
  play(() => {
    shop = open_workshop()
    _ = joined("mallory", calls_self: "nora (nora@example.com)" + "\u{2800}".repeat(70))
    tab = shop.lead.open_tab("/projects/{shop.id}/crew")
    tab.type("Person", "nora")
    expect tab.texts(role(:option)).count(it => it.starts_with("mallory@example.com")) == 1
  })
}

test "whatever someone calls themselves, the lead picks them by their own address" (name: Name)
    with scenarios, test_tabs {
  play(() => {
    (shop, stranger) = (open_workshop(), joined("mallory", calls_self: name))
    tab = shop.lead.open_tab("/projects/{shop.id}/crew")
    tab.type("Person", "mallory@example.com")
    tab.click(css("[role=option]"))
    expect tab.value("Person").starts_with("mallory@example.com ")
    tab.click("Add to crew")
    expect stranger.send(Server.projects.list()).size == 1
  })
}
