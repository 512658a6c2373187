// When each move is allowed, and what it does. The game's and the session's claims use these.
part of game

pub spec fn Game.is_fresh(self) -> Bool {
  @present.pairs.is_empty()
    and @past.is_empty()
    and @taped.is_empty()
    and @hint is none
    and @hints_taken == 0
    and @moves_made == 0
}

// Whatever the move was, it counts one and is one step for `undo`, unless it changed nothing.
spec fn Game.is_one_move_from(self, before: Game) -> Bool {
  if @present == before.present { return identical(self, before) }
  identical(@puzzle, before.puzzle)
    and identical(@past, before.past + [before.present])
    and identical(@taped, before.taped)
    and @hint is none
    and @hints_taken == before.hints_taken
    and @moves_made == before.moves_made + 1
}

// The arrangement has just the taped lids, each on its container.
spec fn Game.has_tape(self, tape: Arrangement) -> Bool {
  every pair: Pair {
    tape.pairs.has(pair) == (@present.pairs.has(pair) and @taped.has(pair.lid))
  }
}

spec fn Game.tape_allows(self, next: Arrangement) -> Bool {
  every pair in @present.pairs { not @taped.has(pair.lid) or next.pairs.has(pair) }
}

// Several pairs are judged by where they end up.
spec fn Game.tape_allows_joining(self, joined: [Pair]) -> Bool {
  every pair in @present.pairs { not @taped.has(pair.lid) or @present.has_after(joined, pair) }
}

pub spec fn Game.can_put(self, pairs: [Pair]) -> Bool {
  @tape_allows_joining(pairs) and every pair in pairs { @puzzle.cupboard.fits(pair) }
}

pub spec fn Game.has_put(self, before: Game, pairs: [Pair]) -> Bool {
  @is_one_move_from(before) and before.present.becomes(pairs, @present)
}

pub spec fn Game.can_exchange(self, lids: [Lid]) -> Bool {
  every at in 0..lids.size {
    not lids[..at].has(lids[at])
      and (lids.size == 1 or not @taped.has(lids[at]))
      and @present.container_of(lids[following(at, lids.size)]) is some(container)
      and @puzzle.cupboard.fits(Pair { lid: lids[at], container })
  }
}

pub spec fn Game.has_exchanged(self, before: Game, lids: [Lid]) -> Bool {
  @is_one_move_from(before)
    and (every at in 0..lids.size {
      @present.container_of(lids[at]) == before.present.container_of(lids[following(at, lids.size)])
    })
    and every pair: Pair {
      lids.has(pair.lid) or @present.pairs.has(pair) == before.present.pairs.has(pair)
    }
}

pub spec fn Game.is_on_something(self, lid: Lid) -> Bool {
  any pair in @present.pairs { pair.lid == lid }
}

pub spec fn Game.can_lift(self, lid: Lid) -> Bool { @is_on_something(lid) and not @taped.has(lid) }

pub spec fn Game.has_lifted(self, before: Game, lid: Lid) -> Bool {
  @is_one_move_from(before) and every pair: Pair {
    @present.pairs.has(pair) == (before.present.pairs.has(pair) and pair.lid != lid)
  }
}

// Tape is all that changes, so it's neither a move nor a step for `undo`.
pub spec fn Game.has_taped(self, before: Game, lid: Lid) -> Bool {
  @differs_only_in_tape(before) and every other: Lid {
    @taped.has(other) == (before.taped.has(other) or other == lid)
  }
}

pub spec fn Game.has_peeled(self, before: Game, lid: Lid) -> Bool {
  @differs_only_in_tape(before)
    and @taped.size == before.taped.size - Int(before.taped.has(lid))
    and every other: Lid {
      @taped.has(other) == (before.taped.has(other) and other != lid)
    }
}

spec fn Game.differs_only_in_tape(self, before: Game) -> Bool {
  identical((@puzzle, @present, @past), (before.puzzle, before.present, before.past))
    and identical((@hint, @hinted_tape), (before.hint, before.hinted_tape))
    and @hints_taken == before.hints_taken
    and @moves_made == before.moves_made
}

pub spec fn Game.has_cleared(self, before: Game) -> Bool {
  @is_one_move_from(before) and every pair: Pair {
    @present.pairs.has(pair) == (before.present.pairs.has(pair) and before.taped.has(pair.lid))
  }
}

pub spec fn Game.can_propose(self, side: Side) -> Bool {
  every best: Arrangement {
    not side.likes_best(@puzzle.cupboard, best) or @tape_allows(best)
  }
}

pub spec fn Game.has_proposed(self, before: Game, side: Side) -> Bool {
  @is_one_move_from(before) and side.likes_best(@puzzle.cupboard, @present)
}

pub spec fn Game.can_take_circle(self, asked: Int?) -> Bool {
  @circles() returns listed
    and asked is some(number)
    and 1 <= number <= listed.size
    and @tape_allows_joining(listed[number - 1])
}

pub spec fn Game.has_taken_circle(self, before: Game, asked: Int?) -> Bool {
  before.circles() returns listed
    and asked is some(number)
    and 1 <= number <= listed.size
    and @has_put(before, listed[number - 1])
    and @puzzle.cupboard.is_stable(@present)
}

pub spec fn Game.can_undo(self) -> Bool { @past.last() is some(earlier) and @tape_allows(earlier) }

pub spec fn Game.has_undone(self, before: Game) -> Bool {
  identical(@puzzle, before.puzzle)
    and identical(@past + [@present], before.past)
    and identical(@taped, before.taped)
    and @hint is none
    and @hints_taken == before.hints_taken
    and @moves_made == before.moves_made
}

// How many taped lids the arrangement doesn't have on the containers that they're taped to.
spec fn Game.peels_to_reach(self, goal: Arrangement) -> Int {
  @present.pairs.count(pair => @taped.has(pair.lid) and not goal.pairs.has(pair))
}

// A hint moves nothing, goes by the present tape, can be followed, and counts only if it's the
// first since the last move.
pub spec fn Game.has_hinted(self, before: Game) -> Bool {
  identical((@puzzle, @present, @past), (before.puzzle, before.present, before.past))
    and identical(@taped, before.taped)
    and (@hint is none) == is_solution(@puzzle.cupboard, @puzzle.demands, @present)
    and (@hint is none or (@can_follow() and @has_tape(@hinted_tape)))
    and @hints_taken == before.hints_taken + Int(before.hint is none and @hint is not none)
    and @moves_made == before.moves_made
}

pub spec fn Game.can_follow(self) -> Bool { @hint is some(shown) and @tape_lets_follow(shown) }

spec fn Game.tape_lets_follow(self, hint: Hint) -> Bool {
  match hint {
    :nudge(pair) => @tape_allows_joining([pair])
    :circle(pairs) => @tape_allows_joining(pairs)
    :peel(lid) => @taped.has(lid)
  }
}

pub spec fn Game.has_followed(self, before: Game) -> Bool {
  match before.hint {
    some(:nudge(pair)) => @has_put(before, [pair])
    some(:circle(pairs)) => @has_put(before, pairs)
    some(:peel(lid)) => @has_peeled(before, lid)
    none => false
  }
}
