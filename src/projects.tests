import test_tabs { css }
import server/scenarios { anonymous }
import ./account { joined, signed_in }
import ./main { play }
import ./workshop { busy_workshop, mark_cut, open_workshop, take_back }

test "a lead adds projects, and sees the newest first" with scenarios, test_tabs {
  play(() => {
    tab = signed_in("lead").open_tab("/")
    expect tab.is_visible("No projects yet")
    for name in ["Barn", "School"] {
      tab.type("New project", name)
      tab.click("Add project")
      tab.visit("/")
    }

    expect tab.texts(css(".project h2")) == ["School", "Barn"]
  })
}

test "neither a newcomer nor a visitor sees a project, and a newcomer can't add one"
    with scenarios {
  play(() => {
    _ = signed_in("lead").send(Server.projects.add("Barn"))
    newcomer = joined("nora")
    expect newcomer.send(Server.projects.list()).is_empty()
    expect newcomer.send(Server.projects.add("Shed")) fails e and e.kind is :forbidden
    expect anonymous().send(Server.projects.list()) fails e and e.kind is :signed_out
  })
}

test "a lead renames a project, and an installer can't" with scenarios, test_tabs {
  play(() => {
    shop = open_workshop()
    tab = shop.lead.open_tab("/projects/{shop.id}/crew")
    tab.type("Project name", "Hay barn")
    tab.click("Rename")
    expect tab.texts(css(".project-name")) == ["Hay barn"]
    renaming = Server.projects.rename(shop.id, Edit.of("Hay barn", "Mine"))
    expect shop.paul.send(renaming) fails e and e.kind is :forbidden
  })
}

test "a project's card counts its own requests at each stage" with scenarios, test_tabs {
  play(() => {
    shop = busy_workshop()
    mark_cut(shop, 1)
    take_back(shop, 7)
    _ = shop.lead.send(Server.projects.add("School"))
    expect shop.lead.open_tab("/").texts(css(".project .badge"))
      == ["0 waiting", "0 approved", "0 cut", "3 waiting", "0 approved", "2 cut"]
  })
}
