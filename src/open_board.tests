// Plays random steps before and after the lead opens the board, and then reads what the cards and
// Approve all's question say of each request's past.
import calls { Edit }
import random
import test_tabs { BrowserTab, css }
import server/scenarios { wait }
import ../share/fit { opening }
import ../share/lifecycle { Status }
import ./main { play }
import ./requests
import ./screens { findings, open_board }
import ./workshop { Workshop, approve, ask, card, decline, move, open_workshop, seen, take_back }

with scenarios, test_tabs

// What has become of one of Elke's requests. Each has its own stretch of B1, so they all pass.
data Story {
  number: Int,
  position: Int,
  status: Status = :waiting,
  reasons: List<Text> = [],
  has_changed: Bool = false,
}

type Morning { shop: Workshop, rng: random.Rng, stories: List<Story> = [] }

const most_requests = 6

fn Morning.send(edit self) {
  position = 500 * (@stories.size + 1)
  number = ask(@shop, @shop.elke, opening(position, 20), ["B1"])
  @stories.push(Story { number, position })
}

fn Morning.take_step(edit self) {
  (index, choice) = (@rng.below(@stories.size + 1), @rng.below(6))
  if index == @stories.size {
    if index < most_requests { @send() }
    return
  }

  edit story = @stories[index]
  match (story.status, choice) {
    (:approved, _) => {
      take_back(@shop, story.number)
      story.status = :waiting
    }
    (:waiting, 0) => {
      approve(@shop, story.number)
      story.status = :approved
    }
    (:waiting, 1..=2) => {
      reason = "Knot {story.number}.{story.reasons.size}"
      decline(@shop, story.number, reason)
      story.reasons.push(reason)
      story.status = :declined
    }
    else => {
      // It's sent again from one of two places, so it's often unchanged, or changed back.
      position = 500 * story.number + 10 * @rng.below(2)
      if choice < 4 {
        move(@shop, @shop.elke, story.number, position)
      } else {
        (version, was) = (seen(@shop, story.number), card(@shop, story.number).plan)
        _ = @shop.elke.send(
          Server.requests.revise(version, Edit.of(was, was.moved_to(position, none)))
        )
      }

      if position != story.position { story.has_changed = true }
      (story.position, story.status) = (position, :waiting)
    }
  }
}

// The numbers in the question's sentence that ends so.
fn named(tab: BrowserTab, ending: Str) -> List<Int> {
  sentences =
    tab.texts(css("dialog p")).flat_map(text => text.split('.').list().map(it => Text(it)))
  sentence = sentences.first_where(it => it.ends_with(ending)) else return []
  sentence.replace(",", "").words().list().filter_map(word => word.strip_prefix("#")?.to_int())
}

test "the lead is told what has happened to each request that's waiting" (seed: u32) {
  set_time_limit(3m)
  play(() => {
    var morning = Morning { shop: open_workshop(), rng: random.new(seed) }
    for _ in 0..3 { morning.send() }
    for _ in 0..6 { morning.take_step() }
    for edit story in morning.stories { story.has_changed = false }

    search = ["", "Plumbing"][morning.rng.below(2)]
    tab = open_board(morning.shop, morning.shop.lead, query: "?search={search}")
    for _ in 0..4 {
      // The board hears of each step, or of three at once.
      is_hidden = morning.rng.below(2) == 0
      if is_hidden { tab.hide() }
      for _ in 0..3 {
        morning.take_step()
        wait(5s)
      }

      if is_hidden { tab.show() }
    }

    tab.type("Search", "")
    wait(1m)
    waiting = morning.stories.filter(story => story.status is :waiting)
    if waiting.is_empty() { return }
    for story in waiting {
      expect findings(tab, story.number).get(1)
        == story.reasons.last().map(reason => "It was declined before: {reason}")
    }

    tab.click("Approve all ({waiting.size})")
    expect named(tab, "declined before")
      == waiting.filter(story => not story.reasons.is_empty()).map(story => story.number)
    expect named(tab, "changed while this board was open")
      == waiting.filter(story => story.has_changed).map(story => story.number)
  })
}
