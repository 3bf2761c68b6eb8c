// The call behind Approve all.
import calls { Seen }
import server/scenarios
import ../share/fit { opening }
import ./main { play }
import ./requests { Version }
import ./workshop {
  Workshop, another_project, ask, change_beam, mornings_requests, seen, stair_opening, statuses,
  steps_of, take_back,
}

with scenarios

fn approve_all(shop: Workshop, shown: [Seen<Version>]) -> List<Int> {
  shop.lead.send(Server.requests.approve_all(shop.id, shown.map(it => it.value))).approved
}

test "Approve all's call approves just the requests that it names, each in one step" {
  play(() => {
    shop = mornings_requests()
    expect approve_all(shop, []).is_empty()
    expect approve_all(shop, [1, 3, 1].map(number => seen(shop, number))) == [1, 3]
    expect statuses(shop) == [:approved, :waiting, :approved]
    expect steps_of(shop, 1) == [(:send, "paul"), (:approve, "Workshop lead")]
  })
}

test "Approve all leaves one of several rivals just if an earlier one took its place" {
  play(() => {
    shop = stair_opening()
    shown = [1000, 1100, 1200, 1200, 3000].map(
      position => seen(shop, ask(shop, shop.elke, opening(position, 20), ["B1"]))
    )
    expect approve_all(shop, shown) == [1, 3, 5]
    expect statuses(shop) == [:approved, :waiting, :approved, :waiting, :approved]
    expect steps_of(shop, 2) == [(:send, "elke")]
  })
}

test "Approve all leaves a request that has taken a step or stopped passing, and takes the others" {
  play(() => {
    shop = mornings_requests()
    shown = [1, 2, 3].map(number => seen(shop, number))
    match each("moved", "withdrawn", "declined", "taken back", "too large") {
      "moved" => shop.paul.send(Server.requests.move(shown[0], 2600))
      "withdrawn" => shop.paul.send(Server.requests.withdraw(shown[0]))
      "declined" => shop.lead.send(Server.requests.decline(shown[0], "There's a knot."))
      "taken back" => {
        shop.lead.send(Server.requests.approve(shown[0]))
        take_back(shop, 1)
      }
      else => change_beam(shop, "B3", beam => { beam.limits.max_diameter = 40 })
    }

    before = steps_of(shop, 1)
    expect approve_all(shop, shown) == [2, 3] and steps_of(shop, 1) == before
  })
}

test "Approve all takes neither another project's request, nor this one's with the same number" {
  play(() => {
    shop = mornings_requests()
    school = another_project(shop, 1)
    elsewhere = seen(school, ask(school, shop.paul, opening(1000, 20), ["B1"]))
    unknown = Seen.of(Version { project_id: shop.id, number: 4, revision: 1 })
    expect approve_all(shop, [elsewhere, unknown, seen(shop, 2)]) == [2]
    expect statuses(shop) == [:waiting, :approved, :waiting] and statuses(school) == [:waiting]
  })
}

test "an installer who sends Approve all's call is refused" {
  play(() => {
    shop = mornings_requests()
    call = Server.requests.approve_all(shop.id, [1, 2, 3].map(number => seen(shop, number).value))
    expect shop.paul.send(call) fails e and e.kind is :forbidden
    expect statuses(shop) == [:waiting, :waiting, :waiting]
  })
}
