// The next step from any arrangement toward a win.
part good_hints, proofs/hints, proofs/tape

import ./arrangement { Arrangement, following, only_the_circle_moves }
import ./circles {
  begins_with_first_lid, between_is_nearer, circle_to_a_neighbor_is_open, first_circle, is_circle,
  is_neighbor, is_open, lies_between, one_circle_reaches_a_neighbor, some_neighbor_is_on_the_way,
}
import ./cupboard { Cupboard, elopes_by_gain, equals_stand_alike, has_no_ties }
import ./demands { is_solution }
import ./kitchenware { Lid, Pair }
import ./puzzle { Puzzle }
import ./sides {
  Side, keeps_partnered, pick_is_peaceful, pick_moves_the_lids, same_things_are_single,
}

pub type Step =
  | nudge(Pair)         // a step toward peace
  | circle(List<Pair>)  // the new pairs, in which each lid has taken the next one's container

pub data Hint {
  step: Step,
  tape: Arrangement,  // what was taped down when the step was chosen
  lid_to_peel: Lid?,  // If its tape was in the step's way, the player is told only to peel it.
}

pub fn Step.pairs(self) -> List<Pair> {
  match self {
    :nudge(pair) => [pair]
    :circle(pairs) => pairs
  }
}

// Chooses a nudge or a circle that moves no taped lid that some one best win keeps. Other tape may
// be in its way. `tape` has just the taped lids, each on its container.
pub fn next_step(puzzle: Puzzle, present: Arrangement, tape: Arrangement) -> Step? {
  proved require every held in present.pairs { puzzle.cupboard.fits(held) }
  proved require every held in tape.pairs { present.pairs.has(held) }
  claim never panics
  claim terminates
  claim (result is none) == is_solution(puzzle.cupboard, puzzle.demands, present)
  claim if result is some(step) {
    step.suits(puzzle, present) and step.helps(puzzle, present, tape)
  }

  if puzzle.is_won_by(present) { return none }
  if not puzzle.cupboard.is_peaceful(present) {
    return :nudge(step_toward_peace(puzzle, present, tape))
  }

  :circle(step_toward_win(puzzle, present, tape))
}

// The wins that keep the most taped lids.
fn best_wins(puzzle: Puzzle, tape: Arrangement) -> List<Arrangement> {
  claim never panics
  claim lists_just(result, puzzle.peaces, peace => is_best_win(puzzle, tape, peace))

  wins = puzzle.peaces.filter(peace => puzzle.is_won_by(peace))
  fewest = wins.map(win => new_pairs(win, tape).size).min() else panic("a puzzle can be won")
  prove fewest == fewest_peels(puzzle, tape)
  wins.filter(win => new_pairs(win, tape).size == fewest)
}

// The peaces that keep every taped lid that some one best win keeps.
fn peaces_to_aim_for(puzzle: Puzzle, tape: Arrangement) -> List<Arrangement> {
  claim never panics
  claim lists_just(result, puzzle.peaces, peace => keeps_good_tape(puzzle, tape, peace))

  wins = best_wins(puzzle, tape)
  prove every peace in puzzle.peaces {
    wins.any(win => keeps_as_much(tape, peace, win)) == keeps_good_tape(puzzle, tape, peace)
  }

  puzzle.peaces.filter(peace => wins.any(win => keeps_as_much(tape, peace, win)))
}

fn keeps_as_much(tape: Arrangement, peace: Arrangement, win: Arrangement) -> Bool {
  tape.pairs.all(pair => peace.pairs.has(pair) or not win.pairs.has(pair))
}

// Aims for the nearest of those peaces. In a tie it avoids a winning one, so as not to give the
// answer away.
fn step_toward_peace(puzzle: Puzzle, present: Arrangement, tape: Arrangement) -> Pair {
  proved require every held in present.pairs { puzzle.cupboard.fits(held) }
  proved require every held in tape.pairs { present.pairs.has(held) }
  proved require not puzzle.cupboard.is_stable(present)
  claim never panics
  claim puzzle.cupboard.fits(result) and not present.pairs.has(result)
  claim nudge_helps(puzzle, present, tape, result)

  proof a_best_win_keeps_good_tape(puzzle, tape)
  nearest = peaces_to_aim_for(puzzle, tape)
      .min_by(peace => (new_pairs(present, peace).size, puzzle.is_won_by(peace)))
    else panic("a best win is such a peace")
  proof peace_has_a_new_pair(puzzle.cupboard, present, nearest)
  pair = new_pairs(present, nearest).first() else panic("no pair that fits can be added to a peace")

  prove missing_pairs(present, nearest) == pairs_to_peace(puzzle, present, tape)
  proof pair_of_the_nearest_peace_helps(puzzle, present, tape, pair, nearest)
  pair
}

fn new_pairs(from: Arrangement, to: Arrangement) -> List<Pair> {
  claim result.size == missing_pairs(from, to)
  claim every pair: Pair {
    result.has(pair) == (to.pairs.has(pair) and not from.pairs.has(pair))
  }

  to.pairs.difference(from.pairs).keys()
}

// Returns the gentlest circle that gets closer to the nearest best win. In the theory of stable
// matchings that's a rotation, and proofs/rotations.stet shows that there is one.
fn step_toward_win(puzzle: Puzzle, present: Arrangement, tape: Arrangement) -> List<Pair> {
  proved require every held in tape.pairs { present.pairs.has(held) }
  proved require puzzle.cupboard.is_stable(present)
  proved require not is_solution(puzzle.cupboard, puzzle.demands, present)
  claim never panics
  claim is_circle(present, result) and every pair in result { puzzle.cupboard.fits(pair) }
  claim circle_helps(puzzle, present, tape, result)
  claim is_open(puzzle.cupboard, present, result)

  cupboard = puzzle.cupboard
  goal = best_wins(puzzle, tape).min_by(win => distance(cupboard, present, win))
    else panic("a puzzle can be won")
  helpful = circles_toward(puzzle, present, goal)
  gentlest = helpful.min_by(circle => upheaval(cupboard, present, circle))
    else panic("some rotation leads toward the goal")
  proof gentlest_circle_is_open(puzzle, present, helpful, gentlest, goal)
  proof circle_toward_the_nearest_win_helps(puzzle, present, tape, gentlest, goal)
  gentlest
}

// How many places a circle moves its lids, in all.
fn upheaval(cupboard: Cupboard, present: Arrangement, circle: [Pair]) -> Int {
  claim never panics
  claim result == cupboard.gap(present, present.imagined_after(circle))

  next = present.after(circle)
  proof equals_stand_alike(cupboard, next, present.imagined_after(circle), present)
  distance(cupboard, present, next)
}

fn circles_toward(puzzle: Puzzle, present: Arrangement, goal: Arrangement) -> List<List<Pair>> {
  proved require puzzle.cupboard.is_stable(present)
  proved require not is_solution(puzzle.cupboard, puzzle.demands, present)
  proved require is_solution(puzzle.cupboard, puzzle.demands, goal)

  claim never panics
  claim result.size > 0
  claim every circle in result {
    is_circle(present, circle) and is_toward(puzzle.cupboard, present, circle, goal)
  }

  claim every circle in result { begins_with_first_lid(circle) }
  claim reaches_each_nearer_neighbor(puzzle, present, result, goal)

  prove every peace in puzzle.peaces {
    keeps_partnered(present, peace) and keeps_partnered(peace, present)
  } by {
    same_things_are_single(puzzle.cupboard, present, peace)
    same_things_are_single(puzzle.cupboard, peace, present)
  }

  circles = puzzle.peaces.filter_map(peace => first_circle(present, peace))
  proof some_neighbor_is_nearer_the_win(puzzle, present, goal)
  prove every peace in puzzle.peaces {
    if is_nearer_neighbor(puzzle.cupboard, present, peace, goal) {
      any circle in circles {
        present.becomes(circle, peace) and is_toward(puzzle.cupboard, present, circle, goal)
      }
    }
  } by {
    neighbor_has_a_new_pair(puzzle.cupboard, present, peace)
    prove any circle in circles { is_part_of(present, circle, peace) }
    prove every circle in circles {
      if is_part_of(present, circle, peace) {
        present.becomes(circle, peace) and is_toward(puzzle.cupboard, present, circle, goal)
      }
    } by {
      circle_of_a_neighbor_is_toward(puzzle.cupboard, present, circle, peace, goal)
    }
  }

  circles.filter(circle => leads_toward(puzzle.cupboard, present, circle, goal))
}

fn leads_toward(
  cupboard: Cupboard,
  present: Arrangement,
  circle: [Pair],
  goal: Arrangement,
) -> Bool {
  claim never panics
  claim terminates
  claim result == is_toward(cupboard, present, circle, goal)

  next = present.after(circle)
  prove every same: Arrangement {
    if present.becomes(circle, same) and cupboard.is_stable(next) {
      cupboard.is_stable(same) and cupboard.gap(same, goal) == cupboard.gap(next, goal)
    }
  } by {
    equals_stand_alike(cupboard, next, same, goal)
  }

  cupboard.is_peaceful(next) and distance(cupboard, next, goal) < distance(cupboard, present, goal)
}

fn distance(cupboard: Cupboard, from: Arrangement, to: Arrangement) -> Int {
  claim result == cupboard.gap(from, to)
  claim never panics

  proof pigeonhole_in_range(cupboard.lids.keys(), lid => Int(lid), 0, Lid.all.size)
  later = cupboard.regrets(to)
  var total = 0
  for at, regret in cupboard.regrets(from) {
    invariant total <= at * (1 << 56)

    total += (later[at] - regret).abs()
  }

  total
}
