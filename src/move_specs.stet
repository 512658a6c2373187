// What the game's and the session's claims say of each move: when it's allowed, and what it does.
// None of this runs. The moves themselves are in game.stet.
part of game

pub spec fn Game.is_fresh(self) -> Bool {
  @present.pairs.is_empty()
    and @past.is_empty()
    and @taped.pairs.is_empty()
    and @hint is none
    and @hints_taken == 0
    and @moves_made == 0
}

// Whatever the move was, it counts one and is one step for `undo`, unless it changed nothing.
spec fn Game.is_one_move_from(self, before: Game) -> Bool {
  if @present == before.present { return identical(self, before) }
  identical(@puzzle, before.puzzle)
    and identical(@past, before.past + [before.present])
    and identical(@taped, before.taped)
    and @hint is none
    and @hints_taken == before.hints_taken
    and @moves_made == before.moves_made + 1
}

spec fn Game.tape_allows(self, next: Arrangement) -> Bool {
  every pair in @taped.pairs { next.pairs.has(pair) }
}

// Several pairs are judged by where they end up.
spec fn Game.tape_allows_joining(self, joined: [Pair]) -> Bool {
  every pair in @taped.pairs { @present.has_after(joined, pair) }
}

pub spec fn Game.can_put(self, pairs: [Pair]) -> Bool {
  @tape_allows_joining(pairs) and every pair in pairs { @puzzle.cupboard.fits(pair) }
}

pub spec fn Game.has_put(self, before: Game, pairs: [Pair]) -> Bool {
  @is_one_move_from(before) and before.present.becomes(pairs, @present)
}

pub spec fn Game.can_swap(self, lids: [Lid]) -> Bool {
  every at in 0..lids.size {
    not lids[..at].has(lids[at])
      and (lids.size == 1 or not @is_taped(lids[at]))
      and @present.container_of(lids[following(at, lids.size)]) is some(container)
      and @puzzle.cupboard.fits(Pair { lid: lids[at], container })
  }
}

pub spec fn Game.has_swapped(self, before: Game, lids: [Lid]) -> Bool {
  @is_one_move_from(before)
    and (every at in 0..lids.size {
      @present.container_of(lids[at]) == before.present.container_of(lids[following(at, lids.size)])
    })
    and every pair: Pair {
      lids.has(pair.lid) or @present.pairs.has(pair) == before.present.pairs.has(pair)
    }
}

pub spec fn Game.is_on_something(self, lid: Lid) -> Bool {
  any pair in @present.pairs { pair.lid == lid }
}

pub spec fn Game.can_lift(self, lid: Lid) -> Bool { @is_on_something(lid) and not @is_taped(lid) }

pub spec fn Game.has_lifted(self, before: Game, lid: Lid) -> Bool {
  @is_one_move_from(before) and every pair: Pair {
    @present.pairs.has(pair) == (before.present.pairs.has(pair) and pair.lid != lid)
  }
}

// Tape is all that changes, so it's neither a move nor a step for `undo`.
pub spec fn Game.has_taped(self, before: Game, lid: Lid) -> Bool {
  @differs_only_in_tape(before) and every pair: Pair {
    @taped.pairs.has(pair)
      == (before.taped.pairs.has(pair) or (pair.lid == lid and @present.pairs.has(pair)))
  }
}

pub spec fn Game.has_peeled(self, before: Game, lid: Lid) -> Bool {
  @differs_only_in_tape(before)
    and @taped.pairs.size == before.taped.pairs.size - Int(before.is_taped(lid))
    and every pair: Pair {
      @taped.pairs.has(pair) == (before.taped.pairs.has(pair) and pair.lid != lid)
    }
}

spec fn Game.differs_only_in_tape(self, before: Game) -> Bool {
  identical((@puzzle, @present, @past), (before.puzzle, before.present, before.past))
    and identical(@hint, before.hint)
    and @hints_taken == before.hints_taken
    and @moves_made == before.moves_made
}

pub spec fn Game.has_cleared(self, before: Game) -> Bool {
  @is_one_move_from(before) and @present == before.taped
}

pub spec fn Game.can_propose(self, side: Side) -> Bool {
  every best: Arrangement {
    not side.likes_best(@puzzle.cupboard, best) or @tape_allows(best)
  }
}

pub spec fn Game.has_proposed(self, before: Game, side: Side) -> Bool {
  @is_one_move_from(before) and side.likes_best(@puzzle.cupboard, @present)
}

pub spec fn Game.can_take_circle(self, asked: Int?) -> Bool {
  @circles() returns listed
    and asked is some(number)
    and 1 <= number <= listed.size
    and @tape_allows_joining(listed[number - 1])
}

pub spec fn Game.has_taken_circle(self, before: Game, asked: Int?) -> Bool {
  before.circles() returns listed
    and asked is some(number)
    and 1 <= number <= listed.size
    and @has_put(before, listed[number - 1])
    and @puzzle.cupboard.is_stable(@present)
}

pub spec fn Game.can_undo(self) -> Bool { @past.last() is some(earlier) and @tape_allows(earlier) }

pub spec fn Game.has_undone(self, before: Game) -> Bool {
  identical(@puzzle, before.puzzle)
    and identical(@past + [@present], before.past)
    and identical(@taped, before.taped)
    and @hint is none
    and @hints_taken == before.hints_taken
    and @moves_made == before.moves_made
}

// A hint moves nothing, goes by the present tape, can be followed, and counts only if it's the
// first since the last move.
pub spec fn Game.has_hinted(self, before: Game) -> Bool {
  identical((@puzzle, @present, @past), (before.puzzle, before.present, before.past))
    and identical(@taped, before.taped)
    and (@hint is none) == is_solution(@puzzle.cupboard, @puzzle.demands, @present)
    and (@hint is none or (@can_follow() and @hint?.tape == @taped))
    and @hints_taken == before.hints_taken + Int(before.hint is none and @hint is not none)
    and @moves_made == before.moves_made
}

pub spec fn Game.can_follow(self) -> Bool {
  shown = @hint else return false
  if shown.lid_to_peel is some(lid) { return @is_taped(lid) }
  match shown.step {
    :nudge(pair) => @tape_allows_joining([pair])
    :circle(pairs, _) => @tape_allows_joining(pairs)
  }
}

pub spec fn Game.has_followed(self, before: Game) -> Bool {
  shown = before.hint else return false
  if shown.lid_to_peel is some(lid) { return @has_peeled(before, lid) }
  match shown.step {
    :nudge(pair) => @has_put(before, [pair])
    :circle(pairs, _) => @has_put(before, pairs)
  }
}
