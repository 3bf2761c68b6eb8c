// Phrases about requests that several screens share.
import locale
import messages { ListType }
import ../../share/mentions { most_named }
import ../../src/board { Card }

pub fn measures(card: Card) -> Text {
  along = "Ø {card.plan.hole.width} at {card.plan.hole.position} mm"
  depth = card.plan.depth else return along
  fall = depth.fall else return "{along}, depth {depth.upstream} mm"
  toward = "{fall.toward.name} across{aside(card.downstream)}"
  "{along}, depth {depth.upstream} mm, falling {fall.per_meter} mm/m toward {toward}"
}

pub fn aside(words: Text?) -> Text { words.map(it => " ({it})") else "" }

// What a button says of the offer that it takes up.
pub fn spot(position: Int, depth: Int?) -> Text {
  "{position} mm{depth.map(it => " at depth {it} mm") else ""}"
}

// As in "#1, #2, and #3". `has_more` says that there are others, whose numbers aren't given.
pub fn list_requests(
  numbers: [Int],
  has_more: Bool = false,
  list_type: ListType = :conjunction,
) -> Text {
  var names = numbers[..min(numbers.size, most_named)].map(number => "#{number}")
  if has_more or numbers.size > most_named { names.push("others") }
  locale.list(names, list_type: list_type)
}
