// The referee's own record of the moves that were typed, which each screen has to match.
import ../session { Session }
import ./judging { judge }
import ./screens { Board, Couple, Row, read_board }

pub type Move =
  | put(List<Couple>)
  | swap(List<Text>)
  | lift(Text)
  | tape(Text)
  | peel(Text)
  | clear
  | undo
  | follow

pub fn Move.typed(self) -> Text {
  match self {
    :put(couples) => couples.map(couple => "{couple.lid} {couple.container}").join(", ")
    :swap(lids) => "swap {lids.join(" ")}"
    :lift(lid) => "lift {lid}"
    :tape(lid) => "tape {lid}"
    :peel(lid) => "peel {lid}"
    :clear => "clear"
    :undo => "undo"
    :follow => "follow"
  }
}

// What a hint said to join or to peel, and what was taped at the time.
pub data Advice { move: Move, taped: Set<Text> }

// What the game should look like, going by the help's words and by what has been typed.
pub data Record {
  opening: Board,  // the first screen
  couples: Set<Couple> = Set(),
  past: List<Set<Couple>> = [],
  taped: Set<Text> = Set(),
  advice: List<Advice> = [],  // every hint since the last move, the latest last
  hints: Int = 0,
  moves: Int = 0,
}

fn Record.container_of(self, lid: Str) -> Text? {
  (try @couples.keys().first_where(couple => couple.lid == lid)).container
}

// Returns the couples after a move, or none if it should be refused even without tape.
pub fn Record.outcome(self, move: Move) -> Set<Couple>? {
  match move {
    :put(joined) => {
      var next = copy @couples
      for new in joined {
        if not @opening.lids.any(lid => lid.name == new.lid and lid.ranking.has(new.container)) {
          return none
        }

        next.retain(couple => couple.lid != new.lid and couple.container != new.container)
        next.add(new)
      }

      next
    }
    :swap(lids) => {
      if Set.of(lids).size < lids.size { return none }
      var joined = List<Couple>()
      for at, lid in lids {
        joined.push(Couple { lid, container: try @container_of(lids.get(at + 1) else lids[0]) })
      }

      @outcome(:put(joined))
    }
    :lift(lid) => {
      _ = try @container_of(lid)
      @couples.filter(couple => couple.lid != lid)
    }
    :tape(lid) | :peel(lid) => {
      _ = try @container_of(lid)
      @couples
    }
    :clear => @couples.filter(couple => @taped.has(couple.lid))
    :undo => @past.last()
    :follow => @outcome(try @advised())
  }
}

// What `follow` should do.
fn Record.advised(self) -> Move? {
  move = (try @advice.last()).move
  if move is :peel(lid) and not @taped.has(lid) { none } else { move }
}

// The alphabetically first taped lid that would be off its container.
pub fn Record.torn_lid(self, next: Set<Couple>) -> Text? {
  @couples.difference(next).map(couple => couple.lid).filter(lid => @taped.has(lid)).min()
}

// The rows as they would be printed with these couples.
pub fn Record.rows_with(self, couples: Set<Couple>) -> List<Row> {
  var rows = @opening.rows()
  for edit row in rows {
    for couple in couples {
      if row.name == couple.lid { row.partner = couple.container }
      if row.name == couple.container { row.partner = couple.lid }
    }
  }

  rows
}

pub fn Record.move_to(edit self, next: Set<Couple>) {
  if next == @couples { return }
  @past.push(@couples)
  @couples = next
  @advice.clear()
  @moves += 1
}

// Until the lids move, only the first hint counts, and the same tape gets the same hint.
pub fn Record.note_hint(edit self, move: Move) {
  expect @advice.all(earlier => earlier.taped != @taped or earlier.move == move)
  if @advice.is_empty() { @hints += 1 }
  @advice.push(Advice { move, taped: @taped })
}

pub fn Record.compare(self, screen: Str) {
  judge(screen)
  board = read_board(screen)
  expect board.fixed_words() == @opening.fixed_words()
  expect board.couples() == @couples
  expect screen.count("TAPED") == Int(not @taped.is_empty())
  expect @taped.is_empty()
    or screen.contains("\nTAPED DOWN: {@taped.keys().sorted().join(", ")}\nTHE COOK")
  expect board.heading.ends_with(") == moves {@moves}, par {@opening.par()}")
  if screen.contains("YOU WIN") {
    expect screen.contains("\nThat took {@moves} {if @moves == 1 { "move" } else { "moves" }}: ")
    expect screen.contains(match (@moves - @opening.par()).sign() {
      0 => ": par.\n"
      1 => ": {@moves - @opening.par()} over par.\n"
      else => ": {@opening.par() - @moves} under par.\n"
    })

    expect screen.contains(match @hints {
      0 => "with no hints!"
      1 => "with 1 hint!"
      else => "with {@hints} hints!"
    })
  }
}

// Types a move, and expects just that move to be made, or nothing at all if it's refused.
pub fn Record.play(edit self, edit session: Session, move: Move) {
  answer = session.answer(move.typed())
  next = @outcome(move) else {
    judge(answer)
    expect answer.lines().size == 1
    expect not answer.contains("taped")
    @compare(session.answer("look"))
    return
  }

  if @is_stopped_by_tape(edit session, next, answer) { return }
  match if move is :follow and @advised() is some(advised) { advised } else { move } {
    :tape(lid) => @taped.add(lid)
    :peel(lid) => @taped.swap_remove(lid)
    :undo => {
      _ = @past.pop()
      @couples = next
      @advice.clear()
    }
    else => @move_to(next)
  }

  @compare(answer)
}

// If tape should refuse a move to these couples, expects that it did.
pub fn Record.is_stopped_by_tape(
  self,
  edit session: Session,
  next: Set<Couple>,
  answer: Str,
) -> Bool {
  lid = @torn_lid(next) else return false
  expect answer == "The {lid} lid is taped down."
  @compare(session.answer("look"))
  true
}

// The same game with all of its tape peeled, to see what the tape is holding back.
pub fn Record.without_tape(self, session: Session) -> (Record, Session) {
  var record = copy self, peeled = copy session
  for lid in @taped { record.play(edit peeled, :peel(lid)) }
  (record, peeled)
}
