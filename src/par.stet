// How few moves can win, by `propose` and `circle` alone.
part proofs/par

import ./arrangement { Arrangement }
import ./circles { equal_neighbors, is_open, open_circles }
import ./cupboard { Cupboard, equals_stand_alike }
import ./demands { Demand, is_solution, wins }
import ./kitchenware { Pair }
import ./search { lists_every_peace }
import ./sides { Side }

// One `propose` or `circle` leads from the first to the second.
pub spec fn can_steer(cupboard: Cupboard, from: Arrangement, to: Arrangement) -> Bool {
  opaque

  (any side: Side { side.likes_best(cupboard, to) })
    or (cupboard.is_stable(from)
      and any circle: List<Pair> { is_open(cupboard, from, circle) and from.becomes(circle, to) })
}

// It can be reached from the empty cupboard by that many of those moves, or fewer.
spec fn is_within(cupboard: Cupboard, moves: Int, to: Arrangement) -> Bool {
  if moves <= 0 { return moves == 0 and to.pairs.is_empty() }
  is_within(cupboard, moves - 1, to) or any from: Arrangement {
    is_within(cupboard, moves - 1, from) and can_steer(cupboard, from, to)
  }
}

spec fn can_win_within(cupboard: Cupboard, demands: [Demand], moves: Int) -> Bool {
  any win: Arrangement {
    is_solution(cupboard, demands, win) and is_within(cupboard, moves, win)
  }
}

pub spec fn is_par(cupboard: Cupboard, demands: [Demand], moves: Int) -> Bool {
  opaque

  can_win_within(cupboard, demands, moves) and not can_win_within(cupboard, demands, moves - 1)
}

// Searches outward from the empty cupboard, one move at a time.
pub fn fewest_moves(cupboard: Cupboard, demands: [Demand], peaces: [Arrangement]) -> Int {
  proved require lists_every_peace(cupboard, peaces)
  proved require any peace in peaces { is_solution(cupboard, demands, peace) }
  claim is_par(cupboard, demands, result)

  var moves = 0, newest: List<Arrangement> = [Arrangement()], unreached = copy peaces
  while not newest.any(reached => wins(cupboard, demands, reached)) {
    // No fewer moves can win.
    invariant moves >= 0 and not can_win_within(cupboard, demands, moves - 1)

    // This many moves can reach each of the newest.
    invariant every reached in newest { is_within(cupboard, moves, reached) }

    // Whatever takes just this many is among them.
    invariant has_the_farthest(cupboard, moves, newest)
    invariant has_all_beyond(cupboard, moves, unreached)

    proof no_win_yet(cupboard, demands, moves, newest)
    next = newest.flat_map(reached => destinations(cupboard, peaces, reached))

    // Joining the lists loses no destination.
    prove every from in newest { has_all_from(cupboard, from, next) } by {
      holds_the_same_ones(cupboard, from, destinations(cupboard, peaces, from), next)
    }

    proof one_move_further(cupboard, moves, newest, next)
    proof splits_in_two(unreached, next)
    newest = unreached.filter(peace => next.has(peace))
    unreached.retain(peace => not next.has(peace))
    moves += 1
  }

  moves
}

fn destinations(cupboard: Cupboard, peaces: [Arrangement], from: Arrangement) -> List<Arrangement> {
  proved require lists_every_peace(cupboard, peaces), peaces.size > 0
  claim every to: Arrangement { result.has(to) == can_steer(cupboard, from, to) }

  proposed = Side.all.map(side => side.best_peace(cupboard, peaces))
  prove every to: Arrangement {
    proposed.has(to) == any side: Side { side.likes_best(cupboard, to) }
  }

  if not cupboard.is_peaceful(from) { return proposed }
  listed = open_circles(cupboard, peaces, from)
  neighbors = listed.map(circle => from.after(circle))
  proof each_has_one_outcome(from, listed, neighbors)
  proposed + neighbors
}
