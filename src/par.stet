// How few moves can win, by `propose` and `circle` alone.
import ./arrangement { Arrangement }
import ./circles { open_circles }
import ./cupboard { Cupboard }
import ./demands { Demand, is_solution, wins }
import ./search { lists_every_peace }
import ./sides { Side }

// Searches outward from the empty cupboard, one move at a time.
pub fn fewest_moves(cupboard: Cupboard, demands: [Demand], peaces: [Arrangement]) -> Int {
  proved require lists_every_peace(cupboard, peaces)
  proved require any peace in peaces { is_solution(cupboard, demands, peace) }

  var moves = 0, newest: List<Arrangement> = [Arrangement()], unreached = copy peaces
  while not newest.any(reached => wins(cupboard, demands, reached)) {
    next = newest.flat_map(reached => destinations(cupboard, peaces, reached))
    newest = unreached.filter(peace => next.has(peace))
    unreached.retain(peace => not next.has(peace))
    moves += 1
  }

  moves
}

fn destinations(cupboard: Cupboard, peaces: [Arrangement], from: Arrangement) -> List<Arrangement> {
  proved require lists_every_peace(cupboard, peaces), peaces.size > 0

  proposed = Side.all.map(side => side.best_peace(cupboard, peaces))
  if not cupboard.is_peaceful(from) { return proposed }
  proposed + open_circles(cupboard, peaces, from).map(circle => from.after(circle))
}
