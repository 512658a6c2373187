// One puzzle in play: the player's moves and tape, and the hints that they've seen.
part hints_win, move_specs, proofs/hints_win

import ./arrangement { Arrangement, swapped, following }
import ./circles { is_open, open_circle_keeps_the_peace, open_circles }
import ./cupboard { Cupboard }
import ./demands { is_solution }
import ./hints { Hint, fewest_peels, next_step, peels_to_reach, places_to_win }
import ./kitchenware { Container, Lid, Pair }
import ./par { can_steer }
import ./puzzle { Puzzle }
import ./sides { Side }

pub type Refusal =
  | no_such_lid(Lid)
  | no_such_container(Container)
  | misfit(Pair)
  | loose_lid(Lid)
  | repeated_lid(Lid)
  | taped_lid(Lid)
  | nothing_to_undo
  | no_hint_to_follow
  | no_peace
  | no_such_circle

spec fn all_fit(cupboard: Cupboard, arrangement: Arrangement) -> Bool {
  every pair in arrangement.pairs { cupboard.fits(pair) }
}

pub type Game {
  pub readonly puzzle: Puzzle,
  pub readonly present: Arrangement = Arrangement(),
  pub readonly past: List<Arrangement> = [],
  pub readonly taped: Arrangement = Arrangement(),  // each taped lid, on its container
  pub readonly hint: Hint? = none,                  // shown since the last move
  pub readonly hints_taken: Int = 0,
  pub readonly moves_made: Int = 0,
}
  // A lid only ever sits on a container that it fits.
  claim all_fit(@puzzle.cupboard, @present)
  claim every earlier in @past { all_fit(@puzzle.cupboard, earlier) }
  // Only a lid that's on a container is ever taped.
  claim every pair in @taped.pairs { @present.pairs.has(pair) }
  // A lid never leaves its container while it's taped.
  claim every method {
    every pair in (old @taped).pairs { @present.pairs.has(pair) }
  }
  // A hint is never left over from another arrangement.
  claim if @hint is some(shown) { shown.helps(@puzzle, @present) }

pub fn Game.new(take puzzle: Puzzle) -> Game {
  claim result.is_fresh() and identical(result.puzzle, old puzzle)

  Game { puzzle }
}

pub fn Game.is_won(self) -> Bool {
  claim result == is_solution(@puzzle.cupboard, @puzzle.demands, @present)

  @puzzle.is_won_by(@present)
}

// Joins all of the pairs in one move, or none of them.
pub fn Game.put(edit self, pairs: [Pair]) {
  claim succeeds == (old self).can_put(pairs)
  claim if succeeds { @has_put(old self, pairs) } else { identical(self, old self) }

  for pair in pairs { check_fit(@puzzle.cupboard, pair) }
  @move_to(@present.after(pairs))
}

fn check_fit(cupboard: Cupboard, pair: Pair) {
  if not cupboard.lids.has(pair.lid) { fail Refusal.no_such_lid(pair.lid) }
  if not cupboard.containers.has(pair.container) { fail Refusal.no_such_container(pair.container) }
  if not cupboard.fits(pair) { fail Refusal.misfit(pair) }
}

// Each lid takes the next one's container, and the last takes the first's.
pub fn Game.swap(edit self, lids: [Lid]) {
  claim succeeds == (old self).can_swap(lids)
  claim if succeeds { @has_swapped(old self, lids) } else { identical(self, old self) }

  var circle = List<Pair>()
  for done, lid in lids {
    invariant circle.size == done
    invariant every at in 0..done {
      circle[at].lid == lids[at] and @present.pairs.has(circle[at])
    }

    invariant every at in 0..done { not lids[..at].has(lids[at]) }

    prove following(if done == 0 { lids.size - 1 } else { done - 1 }, lids.size) == done
    pair = @pair_of(lid)
    if circle.has(pair) { fail Refusal.repeated_lid(lid) }
    circle.push(pair)
  }

  pairs = swapped(circle)
  proof arrangement.only_the_circle_moves(@present, pairs)
  prove every pair: Pair {
    lids.has(pair.lid) or @present.has_after(pairs, pair) == @present.pairs.has(pair)
  }

  @put(pairs)
}

pub fn Game.lift(edit self, lid: Lid) {
  claim succeeds == (old self).can_lift(lid)
  claim if succeeds { @has_lifted(old self, lid) } else { identical(self, old self) }

  _ = @pair_of(lid)
  var next = copy @present
  next.lift(lid)
  @move_to(next)
}

pub fn Game.tape(edit self, lid: Lid) {
  claim succeeds == (old self).is_on_something(lid)
  claim if succeeds { @has_taped(old self, lid) } else { identical(self, old self) }

  @taped.put(@pair_of(lid))
}

pub fn Game.peel(edit self, lid: Lid) {
  claim succeeds == (old self).is_on_something(lid)
  claim if succeeds { @has_peeled(old self, lid) } else { identical(self, old self) }

  _ = @pair_of(lid)
  @taped.lift(lid)
}

pub fn Game.clear(edit self) {
  claim succeeds and @has_cleared(old self)

  @move_to(@taped)
}

pub fn Game.propose(edit self, side: Side) {
  claim succeeds == (old self).can_propose(side)
  claim if succeeds { @has_proposed(old self, side) } else { identical(self, old self) }
  claim if succeeds { can_steer(@puzzle.cupboard, old @present, @present) }

  @move_to(side.best_peace(@puzzle.cupboard, @puzzle.peaces))
}

pub fn Game.circles(self) -> List<List<Pair>> {
  claim succeeds == @puzzle.cupboard.is_stable(@present)

  // Every open circle is listed once, and nothing else.
  claim if succeeds { result.all_distinct(circle => circle) }
  claim if succeeds {
    every circle: List<Pair> {
      result.has(circle) == is_open(@puzzle.cupboard, @present, circle)
    }
  }

  claim if @hint?.step is some(:circle(shown, _)) { succeeds and result.has(shown) }

  if not @puzzle.cupboard.is_peaceful(@present) { fail Refusal.no_peace }
  open_circles(@puzzle.cupboard, @puzzle.peaces, @present)
}

// The circles are numbered from 1.
pub fn Game.take_circle(edit self, asked: Int?) {
  claim succeeds == (old self).can_take_circle(asked)
  claim if succeeds { @has_taken_circle(old self, asked) } else { identical(self, old self) }
  claim if succeeds { can_steer(@puzzle.cupboard, old @present, @present) }

  listed = @circles()
  number = asked else fail Refusal.no_such_circle
  if not 1 <= number <= listed.size { fail Refusal.no_such_circle }
  proof open_circle_keeps_the_peace(@puzzle.cupboard, @present, listed[number - 1])
  @put(listed[number - 1])
}

pub fn Game.undo(edit self) {
  claim succeeds == (old self).can_undo()
  claim if succeeds { @has_undone(old self) } else { identical(self, old self) }

  @check_tape(@past.last() else fail Refusal.nothing_to_undo)
  @present = @past.remove(@past.size - 1)
  @hint = none
}

// Each hint goes by the tape as it is then. Asking again before the next move doesn't count as
// another hint.
pub fn Game.ask_for_hint(edit self) {
  claim @has_hinted(old self)

  // If some win keeps all of the tape, the player is never told to peel.
  claim every win: Arrangement {
    if is_solution(@puzzle.cupboard, @puzzle.demands, win) and @tape_allows(win) {
      @hint?.lid_to_peel is none
    }
  }

  // This only saves time: with the same lids and tape, the search would find the same hint.
  if @hint is some(shown) and shown.tape == @taped {
    proof hints.peeling_is_needed_to_win(@puzzle, shown.tape)
    return
  }

  hint = @choose_hint() else return
  proof hints.peeling_is_needed_to_win(@puzzle, @taped)
  if @hint is none {
    @hints_taken = @hints_taken.checked_add(1) else too_many_hints()
  }

  @hint = hint
}

fn Game.choose_hint(self) -> Hint? {
  claim (result is none) == is_solution(@puzzle.cupboard, @puzzle.demands, @present)
  claim if result is some(hint) {
    identical(hint.tape, @taped) and hint.helps(@puzzle, @present)
  }

  // The step is the same whether or not tape is in its way.
  claim result?.step == next_step(@puzzle, @present, @taped)

  step = try next_step(@puzzle, @present, @taped)
  next = @present.after(step.pairs())
  proof hints.peeling_helps(@puzzle, @taped, next)
  Hint { step, tape: @taped, lid_to_peel: @tape_in_the_way(next) }
}

fn too_many_hints() -> never { panic("nobody takes 2^63 hints") }

pub fn Game.follow_hint(edit self) {
  claim succeeds == (old self).can_follow()
  claim if succeeds { @has_followed(old self) } else { identical(self, old self) }

  hint = @hint else fail Refusal.no_hint_to_follow
  match hint.lid_to_peel {
    none => @put(hint.step.pairs())
    some(lid) if @is_taped(lid) => @peel(lid)
    some(_) => fail Refusal.no_hint_to_follow  // It's been done already.
  }
}

fn Game.is_taped(self, lid: Lid) -> Bool {
  claim result == any pair in @taped.pairs { pair.lid == lid }

  @taped.container_of(lid) is not none
}

fn Game.pair_of(self, lid: Lid) -> Pair {
  if not @puzzle.cupboard.lids.has(lid) { fail Refusal.no_such_lid(lid) }
  Pair { lid, container: @present.container_of(lid) else fail Refusal.loose_lid(lid) }
}

// Returns the alphabetically first taped lid that `next` doesn't leave on its container.
fn Game.tape_in_the_way(self, next: Arrangement) -> Lid? {
  claim (result is none) == @tape_allows(next)
  claim if result is some(lid) {
    any pair in @taped.pairs { pair.lid == lid and not next.pairs.has(pair) }
  }

  Lid.all.first_where(lid => @is_taped(lid) and next.container_of(lid) != @taped.container_of(lid))
}

fn Game.check_tape(self, next: Arrangement) {
  if @tape_in_the_way(next) is some(lid) { fail Refusal.taped_lid(lid) }
}

fn Game.move_to(edit self, take next: Arrangement) {
  proved require all_fit(@puzzle.cupboard, next)
  claim succeeds == (old self).tape_allows(old next)
  claim if succeeds { @present == old next and @is_one_move_from(old self) }
  claim if fails { identical(self, old self) }

  @check_tape(next)
  if next == @present { return }
  @past.push(replace(edit @present, next))
  @hint = none
  @moves_made = @moves_made.checked_add(1) else too_many_moves()
}

fn too_many_moves() -> never { panic("nobody makes 2^63 moves") }
