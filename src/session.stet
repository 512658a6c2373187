// A sitting at the cupboards: answers each command, and deals the next puzzle.
import ./commands { Command }
import ./game { Game }
import ./levels { Level }
import ./puzzle { Puzzle }
import ./view

pub type Session { level: Level, seed: Int, game: Game, pub readonly is_over: Bool = false }
  // The level and the seed in the heading deal the puzzle that's being played.
  claim identical(@game.puzzle, Puzzle.deal(@level, @seed))

pub fn Session.new(level: Level, seed: Int) -> Session {
  Session { level, seed, game: Game(Puzzle.deal(level, seed)) }
}

pub fn Session.welcome(self) -> Text { view.welcome(@screen()) }

spec fn Session.allows(self, command: Command) -> Bool {
  match command {
    :put(pairs) => @game.can_put(pairs)
    :swap(lids) => @game.can_swap(lids)
    :lift(lid) => @game.can_lift(lid)
    :tape(lid) | :peel(lid) => @game.is_on_something(lid)
    :propose(side) => @game.can_propose(side)
    :circles => @game.puzzle.cupboard.is_stable(@game.present)
    :circle(number) => @game.can_take_circle(number)
    :undo => @game.can_undo()
    :follow => @game.can_follow()
    :clear | :hint | :look | :deal(_) | :next_level | :help | :quit => true
  }
}

// The seed is the first later one that deals another puzzle than the one that was left.
spec fn Session.is_first_other_deal(self, before: Session) -> Bool {
  steps = @seed -% before.seed
  steps >= 1 and not @game.puzzle.repeats(before.game.puzzle) and every step in 1..steps {
    Puzzle.deal(@level, before.seed +% step).repeats(before.game.puzzle)
  }
}

// Only a deal changes the level or the seed, and only `quit` ends the sitting.
spec fn Session.is_where_asked(self, before: Session, command: Command) -> Bool {
  is_next_deal = @is_first_other_deal(before) and not @is_over
  match command {
    :deal(asked) => is_next_deal and @level == (asked else before.level)
    :next_level => is_next_deal and Int(@level) == min(Int(before.level) + 1, Level.all.size - 1)
    else => (@level, @seed) == (before.level, before.seed)
      and @is_over == (before.is_over or command is :quit)
  }
}

spec fn Session.has_obeyed(self, before: Session, command: Command) -> Bool {
  @is_where_asked(before, command) and match command {
    :put(pairs) => @game.has_put(before.game, pairs)
    :swap(lids) => @game.has_swapped(before.game, lids)
    :lift(lid) => @game.has_lifted(before.game, lid)
    :tape(lid) => @game.has_taped(before.game, lid)
    :peel(lid) => @game.has_peeled(before.game, lid)
    :clear => @game.has_cleared(before.game)
    :propose(side) => @game.has_proposed(before.game, side)
    :circle(number) => @game.has_taken_circle(before.game, number)
    :undo => @game.has_undone(before.game)
    :hint => @game.has_hinted(before.game)
    :follow => @game.has_followed(before.game)
    :deal(_) | :next_level => @game.is_fresh()
    :circles | :look | :help | :quit => identical(@game, before.game)
  }
}

pub fn Session.answer(edit self, line: Str) -> Text {
  // The move that was read is the move that's made. Any other line changes nothing.
  claim if commands.parse(line) returns command {
    if (old self).allows(command) {
      @has_obeyed(old self, command)
    } else {
      identical(self, old self)
    }
  }

  claim if commands.parse(line) fails { identical(self, old self) }

  // Only a line that says `quit` or `exit` ends the sitting.
  claim if @is_over { old @is_over or commands.says_to_quit(line) }

  // Short of a new deal, no line at all moves a lid that was taped.
  claim @seed != old @seed
    or every pair in (old @game).taped.pairs { @game.present.pairs.has(pair) }

  command = commands.parse(line) catch mistake { return view.mistake_text(mistake) }
  @obey(command) catch refusal { view.refusal_text(refusal) }
}

fn Session.obey(edit self, command: Command) -> Text {
  claim succeeds == (old self).allows(command)
  claim if succeeds { @has_obeyed(old self, command) } else { identical(self, old self) }

  match command {
    :put(pairs) => @game.put(pairs)
    :swap(lids) => @game.swap(lids)
    :lift(lid) => @game.lift(lid)
    :tape(lid) => @game.tape(lid)
    :peel(lid) => @game.peel(lid)
    :clear => @game.clear()
    :propose(side) => @game.propose(side)
    :circles => return view.circle_list(@game)
    :circle(number) => @game.take_circle(number)
    :undo => @game.undo()
    :hint => {
      @game.ask_for_hint()
      return view.hint_text(@game)
    }
    :follow => @game.follow_hint()
    :look => {}
    :deal(level) => @deal(level else @level)
    :next_level => @deal(@level.next() else @level)
    :help => return view.help
    :quit => {
      @is_over = true
      return view.farewell(@game)
    }
  }

  @screen()
}

// Two seeds can deal the same puzzle. The largest seed is followed by the smallest.
fn Session.deal(edit self, level: Level) {
  claim @level == level and @is_first_other_deal(old self) and @game.is_fresh() and not @is_over

  var steps = 1
  loop {
    // Only repeats have been skipped.
    invariant steps >= 1
      and every step in 1..steps { Puzzle.deal(level, @seed +% step).repeats(@game.puzzle) }

    next = Session(level, @seed +% steps)
    if not next.game.puzzle.is_same_as(@game.puzzle) {
      self = next
      return
    }

    steps += 1
  }
}

fn Session.screen(self) -> Text { view.screen(@level, @seed, @game) }
