// What a printed cutting list says of its own age.
import test_server
import test_tabs { BrowserTab, css }
import server/scenarios { kill, start, wait }
import ./main { play }
import ./people { invited }
import ./requests
import ./screens { open_cutting_list }
import ./workshop { Workshop, approve, mornings_requests, seen, take_back }

with scenarios, test_tabs

// `minute` is when it says that it was last known to be current, counted from midnight.
data Paper { holes: Int, minute: Int?, has_warning: Bool }

// Prints as the browser's menu does.
fn print(tab: BrowserTab) -> Paper {
  tab.set_printing(true)
  words = tab.screen()
  paper = Paper {
    holes: tab.count(css("tbody a")),
    minute: minute_in(words),
    has_warning: words.contains("This list may be out of date."),
  }

  tab.set_printing(false)
  paper
}

// A scene starts on that day, just after 9:00.
fn minute_in(words: Str) -> Int? {
  (hour, rest) = (try words.cut_text("Last known to be current: Mar 1, 2027, ").1).cut(':')
  60 * (try hour.to_int()) + (try (try rest).first_bytes(2).to_int())
}

fn all_approved() -> Workshop {
  shop = mornings_requests()
  for number in 1..=3 { approve(shop, number) }
  shop
}

test "a printed cutting list says when it was last known to be current, and warns if that's long ago" {
  set_time_limit(5m)
  play(() => {
    (shop, (other_lead, _)) = (all_approved(), invited("ann", :lead))
    tab = open_cutting_list(shop)
    expect print(tab) == Paper { holes: 10, minute: 9 * 60, has_warning: false }
    wait(30m + 30s)
    expect print(tab) == Paper { holes: 10, minute: 9 * 60 + 30, has_warning: false }
    expect not tab.screen().contains("Last known")

    tab.set_network(:offline)
    other_lead.send(Server.requests.take_back(seen(shop, 3)))
    wait(30m)
    expect tab.screen().contains("couldn't be brought up to date")
    tab.click("Dismiss")

    // The button prints the page as it stands, so the warning has to be in it already.
    expect tab.count(css("body:has(.list-age strong)")) == 1
    tab.click("Print")
    expect print(tab) == Paper { holes: 10, minute: 9 * 60 + 30, has_warning: true }

    tab.set_network(:ok)
    wait(10s)
    expect print(tab) == Paper { holes: 8, minute: 10 * 60, has_warning: false }
  })
}

// The ways in which a list can stop hearing of changes.
type Gap = offline | silent_line | server_down | hidden_tab | back_while_offline

fn minute_now() -> Int { Clock.now().ms() / 60_000 % (24 * 60) }

test "however a cutting list falls behind, paper never makes it look newer than it is" {
  set_time_limit(10m)
  play(() => {
    (shop, gap, length) = (all_approved(), each(Gap.all), each(80s, 130s))
    tab = open_cutting_list(shop)
    wait(3m + 45s)
    began = minute_now()
    match gap {
      :offline => tab.set_network(:offline)
      :silent_line => tab.set_network(:lost_reply(test_server.every_time), only: "/_calls/")
      :server_down => {}
      :hidden_tab => tab.hide()
      :back_while_offline => tab.click("Crew")
    }

    if gap is :server_down { kill() } else { take_back(shop, 3) }

    wait(length)
    if gap is :back_while_offline {
      tab.set_network(:offline)
      tab.back()
      wait(5s)
    }

    paper = print(tab)
    expect paper.minute == began and paper.has_warning == (length > 2m)

    tab.set_network(:ok)
    tab.show()
    if gap is :server_down { start([]) }
    wait(10s)
    again = print(tab)
    expect again.holes == if gap is :server_down { 10 } else { 8 }
    expect again.minute is some(minute) and minute >= minute_now() - 1 and not again.has_warning
  })
}

test "a cutting list that's opened during an outage doesn't count as new" {
  set_time_limit(3m)
  play(() => {
    shop = all_approved()
    tab = shop.lead.open_tab("/projects/{shop.id}/beams")
    tab.set_network(:offline)
    take_back(shop, 3)
    wait(3m)
    tab.click("Cutting list")
    wait(15s)
    expect print(tab) == Paper { holes: 10, minute: 9 * 60, has_warning: true }
  })
}

test "going back during an outage doesn't bring an older cutting list under a newer one's time" {
  set_time_limit(3m)
  play(() => {
    (shop, first) = (all_approved(), each("cutting", "beams"))
    tab = shop.lead.open_tab("/projects/{shop.id}/{first}")
    tab.click("Crew")
    take_back(shop, 3)
    wait(3m)
    tab.click("Cutting list")
    tab.set_network(:offline)
    for _ in 0..2 {
      tab.back()
      wait(10s)
    }

    tab.click("Cutting list")
    wait(10s)
    expect print(tab) == Paper { holes: 8, minute: 9 * 60 + 3, has_warning: false }
  })
}
