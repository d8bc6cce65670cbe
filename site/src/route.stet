// The umbrellas that a copy has been reflected in. Every copy is drawn from a Route.
import ./plane { Circle }
import ./warp { Warp }

// `turns` has the umbrellas' positions in the layout, in the order of the reflections.
pub type Route { pub readonly turns: List<Int>, pub readonly warp: Warp }
  // No copy is reflected in the same umbrella twice in a row.
  claim every i in 1..@turns.size { @turns[i - 1] != @turns[i] }

// The route of the stroke itself, which has no reflections.
pub fn Route.direct() -> Route {
  claim result.turns.is_empty()

  Route { turns: [], warp: :unchanged }
}

pub fn Route.through(rims: [Circle], umbrella: Int) -> Route {
  require 0 <= umbrella < rims.size
  claim result.turns == [umbrella]

  Route { turns: [umbrella], warp: Warp.mirror(rims[umbrella]) }
}

// This route and then the next. It's none just when the next begins where this one ends.
pub fn Route.then(self, next: Route) -> Route? {
  claim (result is none) == (not @turns.is_empty() and @turns.last() == next.turns.first())
  claim if result is some(joined) { joined.turns == @turns + next.turns }

  if not @turns.is_empty() and @turns.last() == next.turns.first() { return none }
  Route { turns: @turns + next.turns, warp: @warp.then(next.warp) }
}
