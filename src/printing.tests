// What a printed cutting list says of its own age.
import test_tabs { BrowserTab, css }
import server/scenarios { wait }
import ./main { play }
import ./people { invited }
import ./requests
import ./workshop { Workshop, mornings_requests, seen }

with scenarios, test_tabs

// `minute` is when it says that it was last known to be current, counted from midnight.
data Paper { holes: Int, minute: Int?, has_warning: Bool }

// Prints as the browser's menu does.
fn print(tab: BrowserTab) -> Paper {
  tab.set_printing(true)
  words = tab.screen()
  paper = Paper {
    holes: tab.count(css("tbody a")),
    minute: minute_in(words),
    has_warning: words.contains("This list may be out of date."),
  }

  tab.set_printing(false)
  paper
}

// A scene starts on that day, just after 9:00.
fn minute_in(words: Str) -> Int? {
  (hour, rest) = (try words.cut_text("Last known to be current: Mar 1, 2027, ").1).cut(':')
  60 * (try hour.to_int()) + (try (try rest).first_bytes(2).to_int())
}

fn all_approved() -> Workshop {
  shop = mornings_requests()
  for number in 1..=3 { shop.lead.send(Server.requests.approve(seen(shop, number))) }
  shop
}

test "paper says when the list was last known to be current, and warns if that's long ago" {
  set_time_limit(3m)
  play(() => {
    (shop, (other_lead, _)) = (all_approved(), invited("ann", :lead))
    tab = shop.lead.open_tab("/projects/{shop.id}/cutting")
    expect print(tab) == Paper { holes: 10, minute: 9 * 60, has_warning: false }
    wait(30m + 30s)
    expect print(tab) == Paper { holes: 10, minute: 9 * 60 + 30, has_warning: false }
    expect not tab.screen().contains("Last known")

    tab.set_network(:offline)
    other_lead.send(Server.requests.take_back(seen(shop, 3)))
    wait(30m)
    expect tab.screen().contains("couldn't be brought up to date")
    if each(false, true) {
      tab.click("Dismiss")
      tab.click("Print")
    }

    expect print(tab) == Paper { holes: 10, minute: 9 * 60 + 30, has_warning: true }

    tab.set_network(:ok)
    wait(10s)
    expect print(tab) == Paper { holes: 8, minute: 10 * 60, has_warning: false }
  })
}
