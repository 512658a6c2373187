// The next step from any arrangement toward a win.
part good_hints, proofs/hints, proofs/tape

import ./arrangement { Arrangement, following, only_the_circle_moves }
import ./circles {
  between_is_nearer, is_between, is_circle, is_open, lies_between, open_circle_keeps_the_peace,
  open_circles, some_circle_is_on_the_way,
}
import ./cupboard { Cupboard, elopes_by_gain, equals_stand_alike, has_no_ties }
import ./demands { is_solution }
import ./kitchenware { Lid, Pair }
import ./puzzle { Puzzle }
import ./sides { same_things_are_single }

pub type Step =
  | nudge(Pair)                      // a step toward peace
  | circle(List<Pair>, number: Int)  // an open circle, and its number in the list

pub data Hint {
  step: Step,
  tape: Arrangement,  // what was taped down when the step was chosen
  lid_to_peel: Lid?,  // If its tape was in the step's way, the player is told only to peel it.
}

pub fn Step.pairs(self) -> List<Pair> {
  match self {
    :nudge(pair) => [pair]
    :circle(pairs, _) => pairs
  }
}

// Chooses a nudge or a circle that moves no taped lid that some one best win keeps. Other tape may
// be in its way. `tape` has just the taped lids, each on its container.
pub fn next_step(puzzle: Puzzle, present: Arrangement, tape: Arrangement) -> Step? {
  proved require every held in present.pairs { puzzle.cupboard.fits(held) }
  proved require every held in tape.pairs { present.pairs.has(held) }
  claim never panics
  claim terminates
  claim (result is none) == is_solution(puzzle.cupboard, puzzle.demands, present)
  claim if result is some(step) {
    step.suits(puzzle, present) and step.helps(puzzle, present, tape)
  }

  if puzzle.is_won_by(present) { return none }
  if not puzzle.cupboard.is_peaceful(present) { return step_toward_peace(puzzle, present, tape) }

  step_toward_win(puzzle, present, tape)
}

// The wins that keep the most taped lids.
fn best_wins(puzzle: Puzzle, tape: Arrangement) -> List<Arrangement> {
  claim never panics
  claim lists_just(result, puzzle.peaces, peace => is_best_win(puzzle, tape, peace))

  wins = puzzle.peaces.filter(peace => puzzle.is_won_by(peace))
  fewest = wins.map(win => count_peels(tape, win)).min() else panic("a puzzle can be won")
  prove fewest == fewest_peels(puzzle, tape)
  wins.filter(win => count_peels(tape, win) == fewest)
}

fn count_peels(tape: Arrangement, win: Arrangement) -> Int {
  claim result == peels_to_reach(tape, win)

  tape.pairs.count(pair => not win.pairs.has(pair))
}

// The peaces that keep every taped lid that some one best win keeps.
fn peaces_to_aim_for(puzzle: Puzzle, tape: Arrangement) -> List<Arrangement> {
  claim never panics
  claim lists_just(result, puzzle.peaces, peace => keeps_tape_of_a_best_win(puzzle, tape, peace))

  wins = best_wins(puzzle, tape)
  prove every peace in puzzle.peaces {
    wins.any(win => keeps_as_much(tape, peace, win))
      == keeps_tape_of_a_best_win(puzzle, tape, peace)
  }

  puzzle.peaces.filter(peace => wins.any(win => keeps_as_much(tape, peace, win)))
}

fn keeps_as_much(tape: Arrangement, peace: Arrangement, win: Arrangement) -> Bool {
  tape.pairs.all(pair => peace.pairs.has(pair) or not win.pairs.has(pair))
}

// Aims for the nearest of those peaces. In a tie it avoids a winning one, so as not to give the
// answer away.
fn step_toward_peace(puzzle: Puzzle, present: Arrangement, tape: Arrangement) -> Step {
  proved require every held in present.pairs { puzzle.cupboard.fits(held) }
  proved require every held in tape.pairs { present.pairs.has(held) }
  proved require not puzzle.cupboard.is_stable(present)
  claim never panics
  claim result.suits(puzzle, present) and result.helps(puzzle, present, tape)

  proof some_peace_can_be_aimed_for(puzzle, tape)
  nearest = peaces_to_aim_for(puzzle, tape)
      .min_by(peace => (new_pairs(present, peace).size, puzzle.is_won_by(peace)))
    else panic("a best win is such a peace")
  proof peace_has_a_new_pair(puzzle.cupboard, present, nearest)
  pair = new_pairs(present, nearest).first() else panic("no pair that fits can be added to a peace")

  prove missing_pairs(present, nearest) == pairs_to_peace(puzzle, present, tape)
  proof pair_of_the_nearest_peace_helps(puzzle, present, tape, pair, nearest)
  :nudge(pair)
}

fn new_pairs(from: Arrangement, to: Arrangement) -> List<Pair> {
  claim result.size == missing_pairs(from, to)
  claim every pair: Pair {
    result.has(pair) == (to.pairs.has(pair) and not from.pairs.has(pair))
  }

  to.pairs.difference(from.pairs).keys()
}

// Of the listed circles that are on the way to the nearest best win, chooses the gentlest, which
// moves its lids the fewest places. proofs/circles.stet shows that there is one.
fn step_toward_win(puzzle: Puzzle, present: Arrangement, tape: Arrangement) -> Step {
  proved require every held in tape.pairs { present.pairs.has(held) }
  proved require puzzle.cupboard.is_stable(present)
  proved require not is_solution(puzzle.cupboard, puzzle.demands, present)
  claim never panics
  claim result.suits(puzzle, present) and result.helps(puzzle, present, tape)

  cupboard = puzzle.cupboard
  goal = best_wins(puzzle, tape).min_by(win => distance(cupboard, present, win))
    else panic("a puzzle can be won")
  proof only_a_win_equals_a_win(puzzle, present, goal)
  listed = open_circles(cupboard, puzzle.peaces, present)
  proof some_circle_is_on_the_way(cupboard, puzzle.peaces, present, listed, goal)
  helpful = listed.filter(circle => leads_toward(cupboard, present, circle, goal))

  prove helpful.size > 0
  prove every circle in helpful { is_open(cupboard, present, circle) }

  // A tie goes by the order of the peaces that the circles lead to, and not by the list's.
  gentlest = helpful.min_by(circle => {
    next = present.after(circle)
    proof open_circle_keeps_the_peace(cupboard, present, circle)
    prove puzzle.peaces.has(next)
    order = puzzle.peaces.find(next) else panic("an open circle leads to a peace")
    (distance(cupboard, present, next), order)
  }) else panic("some circle leads toward the goal")

  proof circle_toward_the_nearest_win_helps(puzzle, present, tape, gentlest, goal)
  at = listed.find(gentlest) else panic("it came from the list")
  :circle(gentlest, number: at + 1)
}

fn leads_toward(
  cupboard: Cupboard,
  present: Arrangement,
  circle: [Pair],
  goal: Arrangement,
) -> Bool {
  claim never panics
  claim result == lies_between(cupboard, present, present.imagined_after(circle), goal)

  next = present.after(circle)
  proof equals_stand_alike(cupboard, next, present.imagined_after(circle), goal)
  is_between(cupboard, present, next, goal)
}

fn distance(cupboard: Cupboard, from: Arrangement, to: Arrangement) -> Int {
  claim result == cupboard.gap(from, to)
  claim never panics

  proof pigeonhole_in_range(cupboard.lids.keys(), lid => Int(lid), 0, Lid.all.size)
  later = cupboard.regrets(to)
  var total = 0
  for at, regret in cupboard.regrets(from) {
    invariant total <= at * (1 << 56)

    total += (later[at] - regret).abs()
  }

  total
}
