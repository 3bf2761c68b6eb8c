// Finds the requests that hold no place, but that a run would clash with. Any number of them can
// want one spot, so only the first few are looked for.
import ../share/fit
import ../share/lifecycle { Status }
import ../share/mentions { most_named }
import ../share/timber { Beam, Opening }
import ./state { Request }

// The lowest numbers of the requests that were found, and whether there are others.
pub data Rivals { numbers: List<Int> = [], has_more: Bool = false }

// Some requests' runs, by beam id and then in order of number.
pub type Runs { by_beam: Map<Text, List<(Int, Opening)>> }

// In older data, a request that was withdrawn after its approval holds no place, though it may have
// been drilled.
pub data Unplaced { waiting: Runs, maybe_drilled: Runs }

pub fn Unplaced.new(requests: [(Int, Request)]) -> Unplaced {
  Unplaced {
    waiting: runs_of(requests, :waiting),
    maybe_drilled: runs_of(requests, :withdrawn_after_approval),
  }
}

fn runs_of(requests: [(Int, Request)], status: Status) -> Runs {
  var by_beam = Map<Text, List<(Int, Opening)>>()
  for (number, request) in requests {
    if request.status != status { continue }
    for beam_id in Set.of(request.plan.beam_ids) {
      by_beam.get_or_insert(beam_id, []).push((number, request.plan.hole))
    }
  }

  Runs { by_beam }
}

pub fn Runs.rivals_of(self, number: Int, run: Opening, beams: [Beam]) -> Rivals {
  var found = Set<Int>()
  for beam in beams {
    others = @by_beam.get(beam.id) else continue
    var count = 0
    for (other_number, other) in others {
      if other_number == number or fit.are_apart(run, other, beam.spec.limits.spacing) { continue }
      found.add(other_number)
      count += 1
      if count > most_named { break }
    }
  }

  var numbers = List<Int>()
  for other_number in found { numbers.push(other_number) }
  numbers.sort()
  numbers.truncate(most_named)
  Rivals { numbers, has_more: found.size > most_named }
}
