// Plays long runs of random steps against the server and against a slow model that shares no code
// with it. This covers what feeds the proved checks, such as which holes a beam is found to have.
import random
import server/scenarios
import ../share/fit { opening }
import ./board
import ./main { play }
import ./requests
import ./workshop { Workshop, open_workshop, plan, seen }

type Stage = waiting | approved | cut | gone

data Wish {
  position: Int,
  diameter: Int,
  beams: List<Text>,
  stage: Stage = :waiting,
  is_withdrawn: Bool = false,
}

// The limits are those of `fit.joist`. Halves are exact in floating point.
fn is_free(wishes: [Wish], wish: Wish, position: Int) -> Bool {
  (left, right) = edges(position, wish.diameter)
  if wish.diameter > 80 or left < 300.0 or right > 3700.0 { return false }
  for other in wishes {
    if other.stage is :waiting | :gone or not other.beams.any(it => wish.beams.has(it)) { continue }
    (other_left, other_right) = edges(other.position, other.diameter)
    if left < other_right + 200.0 and other_left < right + 200.0 { return false }
  }

  true
}

fn edges(position: Int, diameter: Int) -> (F64, F64) {
  (F64(position) - F64(diameter) / 2.0, F64(position) + F64(diameter) / 2.0)
}

fn nearest_free(wishes: [Wish], wish: Wish) -> Int? {
  for distance in 0..4000 {
    for position in [wish.position - distance, wish.position + distance] {
      if is_free(wishes, wish, position) { return position }
    }
  }

  none
}

fn send_wish(shop: Workshop, edit wishes: List<Wish>, wish: Wish) {
  wanted = plan(shop, opening(wish.position, wish.diameter), wish.beams.map(it => it[..]))
  is_refused = shop.paul.send(Server.requests.send(shop.id, wanted)) fails _
  expect is_refused != is_free(wishes, wish, wish.position)
  if not is_refused { wishes.push(wish) }
}

fn advance(shop: Workshop, edit wishes: List<Wish>, index: Int) {
  version = seen(shop, index + 1)
  if wishes[index].stage is :approved {
    shop.lead.send(Server.requests.mark_cut(version))
    wishes[index].stage = :cut
  } else if wishes[index].stage is :waiting {
    is_refused = shop.lead.send(Server.requests.approve(version)) fails _
    expect is_refused != is_free(wishes, wishes[index], wishes[index].position)
    if not is_refused { wishes[index].stage = :approved }
  }
}

fn withdraw_wish(shop: Workshop, edit wish: Wish, number: Int) {
  if wish.is_withdrawn { return }
  shop.paul.send(Server.requests.withdraw(seen(shop, number)))
  wish.is_withdrawn = true
  if wish.stage is not :cut { wish.stage = :gone }
}

fn compare_offers(shop: Workshop, wishes: [Wish]) {
  for index, card in shop.lead.send(Server.board.cards(shop.id)) {
    wish = wishes[index]
    match card.verdict {
      some(:passes(_)) => expect is_free(wishes, wish, wish.position)
      some(:blocked(_, offer)) =>
        expect offer == nearest_free(wishes, wish) and offer != wish.position
      none => expect wish.stage is not :waiting
    }
  }
}

test "the server accepts, refuses and offers just what the model does" with scenarios {
  set_time_limit(2m)
  seed = each(1..=4)
  play(() => {
    shop = open_workshop()
    var rng = random.new(seed), wishes = List<Wish>()
    for _ in 0..50 {
      beams: List<Text> = ["B{1 + rng.below(3)}", "B{1 + rng.below(3)}"]
      send_wish(shop, edit wishes, Wish {
        position: 1 + rng.below(4000),
        diameter: 1 + rng.below(85),
        beams,
      })

      if wishes.is_empty() { continue }

      advance(shop, edit wishes, rng.below(wishes.size))
      index = rng.below(4 * wishes.size)
      if index < wishes.size { withdraw_wish(shop, edit wishes[index], index + 1) }
      compare_offers(shop, wishes)
    }
  })
}
