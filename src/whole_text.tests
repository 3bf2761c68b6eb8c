// Names, addresses, reasons and states are shown whole, in a window of any width from 390 to 1920.
import calls { Edit }
import test_tabs { BrowserTab, css, role }
import server/scenarios { wait }
import ../share/depths { falling }
import ../share/fit { opening }
import ../share/lifecycle { Plan }
import ../share/timber { BeamSpec, Joint }
import ./account { joined }
import ./beams
import ./board
import ./crew
import ./main { play }
import ./people { id_of }
import ./projects
import ./requests
import ./screens { beam_address, open_cutting_list }
import ./workshop {
  Workshop, approve, ask, beam_named, card, change_beam, decline, mornings_requests, plan,
  stair_opening, withdraw,
}

with scenarios, test_tabs

// Each match is in the window, and none of its text is cut off or has to be scrolled to.
fn expect_whole(tab: BrowserTab, target: Str) {
  for width in [390, 820, 1280, 1920] {
    tab.resize(width, 1200)
    expect (width, tab.overflows_horizontally(target)) == (width, false)
    for box in tab.bounding_boxes(target) {
      expect 0.0 <= box.x and box.x + box.width <= F64(width)
    }
  }
}

fn approve_everything(shop: Workshop) {
  waiting = shop.lead.send(Server.board.cards(shop.id)).map(card => card.version)
  _ = shop.lead.send(Server.requests.approve_all(shop.id, waiting))
}

test "each row of the cutting list has its beam's whole name, and its measures" {
  play(() => {
    shop = stair_opening()
    (like_b1, unbroken) = (beam_named(shop, "B1").spec, "DeckenbalkenErdgeschossNordwestWechsel12")
    row = BeamSpec { ..like_b1, name: "Deckenbalken EG Nord 1" }
    shop.lead.send(Server.beams.add(shop.id, row, 12))
    shop.lead.send(Server.beams.add(shop.id, BeamSpec { ..like_b1, name: unbroken }, 1))
    names = List.filled_by(12, index => "Deckenbalken EG Nord {index + 1}") + [Text(unbroken)]
    for name in names { _ = ask(shop, shop.elke, opening(1000, 20), [name]) }
    approve_everything(shop)

    tab = open_cutting_list(shop)
    expect names.all(name => tab.count(css("td", text: name)) == 1)
    expect_whole(tab, css(".cuts, .cuts td:not(:empty)"))

    // This is as wide as a sheet of A4.
    tab.set_printing(true)
    tab.resize(718, 1200)
    expect not tab.overflows_horizontally(css("html, .cuts, .cuts td:not(:empty)"))
  })
}

test "a beam's screen says in full that a withdrawn hole may have been drilled" {
  play(() => {
    shop = mornings_requests()
    approve(shop, 1)
    withdraw(shop, shop.paul, 1)
    tab = shop.lead.open_tab(beam_address(shop, "B1"))
    expect_whole(tab, css("td", text: "#1 Plumbing, withdrawn but may have been drilled"))
  })
}

test "a history has all of a decline's reason" {
  play(() => {
    (shop, reason) =
      (mornings_requests(), "There's a knot at 2000. Move.".pad_end(30, fill: '.').repeat(10))
    decline(shop, 2, reason)
    tab = shop.lead.open_tab("/projects/{shop.id}/requests/2")
    expect_whole(tab, css(".history small", text: reason))
  })
}

test "two people of one name can be told apart by their addresses" {
  play(() => {
    (shop, mailboxes) = (stair_opening(), ["thomas.mueller.haustechnik", "thomas.mueller.haus"])
    for mailbox in mailboxes { _ = joined(mailbox, calls_self: "Thomas Müller") }
    tab = shop.lead.open_tab("/people")
    for mailbox in mailboxes {
      expect_whole(tab, css("small", text: "{mailbox}@example.com · installer"))
    }
  })
}

// ## Every screen, with every text as long as it can be

// Where the layout changes, its narrowest form is the likeliest to cut something off.
const widths = [390, 520, 641, 705, 769, 820, 897, 1024, 1280, 1920]

// These elements may hold more than fits in them. Everything else has to fit.
const may_overflow: [Str] = [
  // A drawing's tags and ticks hang a little over its ends, and so do a table and its buttons.
  ".frame *, .beam-drawing, .beam-drawing *, .ruler, .ruler *, svg, svg *",
  ":has(.beam-drawing, .ruler, .data-table), table, thead, thead > tr, th",
  "input, .sr-only",                                // A field scrolls as it's typed in.
  "[style*=contents], .table-toolbar-end, option",  // These have no box to measure.
]

// Whatever is on the screen, nothing holds more than it shows.
fn expect_nothing_cut_off(tab: BrowserTab, screen: Str) {
  for width in widths {
    tab.resize(width, 1200)
    is_cut_off = tab.overflows_horizontally(css("html, body *:not({may_overflow.join(", ")})"))
    expect (screen, width, is_cut_off) == (screen, width, false)
  }
}

// Each text is made of `word`. #1 is waiting, #2 is declined, #3 is unsettled, #4 is approved, and
// #5 doesn't pass.
fn wordy_workshop(word: Str) -> Workshop {
  text = word.repeat(300)
  (shop, mailbox) = (stair_opening(), "w".repeat(64))
  author = joined(mailbox, calls_self: text[..100])
  shop.lead.send(Server.crew.add(shop.id, id_of(shop.lead, mailbox), :electrical))
  shop.lead.send(Server.people.invite(text[..100], "{mailbox}@{mailbox[..60]}.example", :lead))
  _ = shop.lead.send(Server.projects.rename(shop.id, Edit.of("Barn", text[..100])))
  names = ["{text[..39]}1", "{text[..39]}2"]
  for index, name in names {
    change_beam(shop, "B{index + 1}", beam => {
      beam.name = name
      beam.assembly = text[..40]
      beam.joints = [Joint { id: 1, name: text[..40], opening: opening(3500, 60) }]
    })
  }

  for position in [1000, 1500, 2000, 2500, 2500] {
    drain = plan(shop, opening(position, 50), [names[0], names[1]], depth: falling(90, 10))
    _ = author.send(Server.requests.send(shop.id, Plan { ..drain, purpose: text[..80] }))
  }

  decline(shop, 2, text[..300])
  for number in [3, 4] { approve(shop, number) }
  withdraw(shop, author, 3)
  Workshop { ..shop, elke: author }
}

test "no screen cuts anything off, however long its texts are" {
  set_time_limit(3m)
  play(() => {
    shop = wordy_workshop(each("W", "Wechsel am Kamin "))
    (project, tab) = ("/projects/{shop.id}", shop.lead.open_tab("/"))
    beam_id = copy card(shop, 1).plan.beam_ids[0]
    for screen in ["/", "/people", "/account"] {
      tab.visit(screen)
      expect_nothing_cut_off(tab, screen)
    }

    for screen in [
      "requests", "requests/2", "requests/3", "requests/5", "beams", "beams/{beam_id}",
      "beams/{beam_id}/edit", "cutting", "crew",
    ] {
      tab.visit("{project}/{screen}")
      expect_nothing_cut_off(tab, screen)
    }

    expect_nothing_cut_off(shop.elke.open_tab("{project}/requests/2/edit"), "a request's form")
  })
}

test "no question, list to pick from, refusal or tooltip cuts anything off" {
  set_time_limit(3m)
  play(() => {
    shop = wordy_workshop(each("W", "Wechsel am Kamin "))
    (project, tab) = ("/projects/{shop.id}", shop.lead.open_tab("/"))
    for (screen, button) in [
      ("requests", "Decline #1"),
      ("requests", "Mark as cut #4"),
      ("crew", css("[aria-label^='Remove W']")),
      ("cutting", css("button:not(th *)", text: "Assembly")),
    ] {
      tab.visit("{project}/{screen}")
      tab.click(button)
      expect_nothing_cut_off(tab, button)
    }

    tab.click(css("[role=option], [role=menuitemcheckbox], label", showing: "W"))
    tab.press("escape")
    expect_nothing_cut_off(tab, "a narrowed cutting list")

    tab.visit("{project}/crew")
    tab.type("Person", "www")
    expect tab.count(role(:option, "")) >= 2
    expect_nothing_cut_off(tab, "people to add")

    tab.visit("{project}/beams/{card(shop, 1).plan.beam_ids[0]}/edit")
    tab.type("Name", "X1")
    tab.click("Save")
    expect tab.has_text(css("form"), "can't be renamed")
    expect_nothing_cut_off(tab, "a refusal")

    phone = shop.elke.open_tab("/")
    phone.resize(390, 800)
    phone.hover("Your account")
    wait(2s)
    expect phone.is_visible(role(:tooltip)) and not phone.overflows_horizontally(role(:tooltip))
  })
}
