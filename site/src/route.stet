// The umbrellas that a copy has been reflected in. Every copy is drawn from a Route.
import ./plane { Circle }
import ./warp { Warp }

// `turns` has the umbrellas' positions in the layout, in the order of the reflections. The program
// keeps only their number and their ends, so a long route costs no more than a short one.
pub type Route {
  pub readonly turns: ProofOnly<List<Int>>,
  pub readonly depth: Int,
  pub readonly first: Int?,
  last: Int?,
  pub readonly warp: Warp,
}
  claim @depth == @turns.size and @first == @turns.first() and @last == @turns.last()
  // No copy is reflected in the same umbrella twice in a row.
  claim every i in 1..@turns.size { @turns[i - 1] != @turns[i] }

// Whether the route's warp is made of the mirrors at its turns, in order.
pub spec fn Route.follows(self, rims: [Circle]) -> Bool { is_made_of(@warp, @turns, rims) }

// Rounding makes the grouping matter, so any grouping will do.
spec fn is_made_of(warp: Warp, turns: [Int], rims: [Circle]) -> Bool {
  if turns.is_empty() { return identical(warp, Warp.unchanged) }
  if turns.size == 1 {
    return 0 <= turns[0] < rims.size and identical(warp, Warp.mirror(rims[turns[0]]))
  }

  any cut in 1..turns.size {
    any first: Warp {
      any second: Warp {
        is_made_of(first, turns[..cut], rims)
          and is_made_of(second, turns[cut..], rims)
          and identical(warp, first.then(second))
      }
    }
  }
}

// The grouping to use is the one that's cut where the two routes meet.
proof fn runs_join(first: Route, second: Route, rims: [Circle]) {
  require first.follows(rims) and second.follows(rims)
  claim is_made_of(first.warp.then(second.warp), first.turns + second.turns, rims)

  turns = first.turns + second.turns
  cut = first.turns.size
  prove turns[..cut] == first.turns and turns[cut..] == second.turns
}

// The route of the stroke itself, which has no reflections.
pub fn Route.direct() -> Route {
  claim result.turns.is_empty() and result.warp is :unchanged

  Route { turns: proof_only([]), depth: 0, first: none, last: none, warp: :unchanged }
}

pub fn Route.through(rims: [Circle], umbrella: Int) -> Route {
  require 0 <= umbrella < rims.size
  claim result.turns == [umbrella] and result.follows(rims)

  warp = Warp.mirror(rims[umbrella])
  Route { turns: proof_only([umbrella]), depth: 1, first: umbrella, last: umbrella, warp }
}

// This route and then the next. It's none just when the next begins where this one ends.
pub fn Route.then(self, next: Route) -> Route? {
  claim (result is none) == (not @turns.is_empty() and @turns.last() == next.turns.first())
  claim if result is some(joined) { joined.turns == @turns + next.turns }
  claim if result is some(joined) {
    every rims: List<Circle> {
      if @follows(rims) and next.follows(rims) { joined.follows(rims) }
    }
  }

  if @depth > 0 and @last == next.first { return none }
  prove every rims: List<Circle> {
    if @follows(rims) and next.follows(rims) {
      is_made_of(@warp.then(next.warp), @turns + next.turns, rims)
    }
  } by {
    if @follows(rims) and next.follows(rims) { runs_join(self, next, rims) }
  }

  Route {
    turns: proof_only(@turns + next.turns),
    depth: @depth + next.depth,
    first: if @depth > 0 { @first } else { next.first },
    last: if next.depth > 0 { next.last } else { @last },
    warp: @warp.then(next.warp),
  }
}
