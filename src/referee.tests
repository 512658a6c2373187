// Plays whole sessions, and judges each screen as a player would: from its printed rankings and
// demands alone, by the words of the spec. It also keeps its own record of the moves that were
// typed, which each screen has to match. The judging uses none of the game's code.
import random { Rng }
import ./referee/judging { is_obeyed, judge }
import ./referee/screens { Board, Couple, Row, named, read_board, section }
import ./levels { Level }
import ./session { Session }

type Move =
  | put(List<Couple>)
  | swap(List<Text>)
  | lift(Text)
  | tape(Text)
  | peel(Text)
  | clear
  | undo
  | follow

fn Move.typed(self) -> Text {
  match self {
    :put(couples) => couples.map(couple => "{couple.lid} {couple.container}").join(", ")
    :swap(lids) => "swap {lids.join(" ")}"
    :lift(lid) => "lift {lid}"
    :tape(lid) => "tape {lid}"
    :peel(lid) => "peel {lid}"
    :clear => "clear"
    :undo => "undo"
    :follow => "follow"
  }
}

// What a hint said to join or to peel, and what was taped at the time.
data Advice { move: Move, taped: Set<Text> }

// What the game should look like, going by the help's words and by what has been typed.
data Record {
  opening: Board,  // the first screen
  couples: Set<Couple> = Set(),
  past: List<Set<Couple>> = [],
  taped: Set<Text> = Set(),
  advice: List<Advice> = [],  // every hint since the last move, the latest last
  hints: Int = 0,
  moves: Int = 0,
}

fn Record.container_of(self, lid: Str) -> Text? {
  (try @couples.keys().first_where(couple => couple.lid == lid)).container
}

// Returns the couples after a move, or none if it should be refused even without tape.
fn Record.outcome(self, move: Move) -> Set<Couple>? {
  match move {
    :put(joined) => {
      var next = copy @couples
      for new in joined {
        if not @opening.lids.any(lid => lid.name == new.lid and lid.ranking.has(new.container)) {
          return none
        }

        next.retain(couple => couple.lid != new.lid and couple.container != new.container)
        next.add(new)
      }

      next
    }
    :swap(lids) => {
      if Set.of(lids).size < lids.size { return none }
      var joined = List<Couple>()
      for at, lid in lids {
        joined.push(Couple { lid, container: try @container_of(lids.get(at + 1) else lids[0]) })
      }

      @outcome(:put(joined))
    }
    :lift(lid) => {
      _ = try @container_of(lid)
      @couples.filter(couple => couple.lid != lid)
    }
    :tape(lid) | :peel(lid) => {
      _ = try @container_of(lid)
      @couples
    }
    :clear => @couples.filter(couple => @taped.has(couple.lid))
    :undo => @past.last()
    :follow => @outcome(try @advised())
  }
}

// What `follow` should do.
fn Record.advised(self) -> Move? {
  move = (try @advice.last()).move
  if move is :peel(lid) and not @taped.has(lid) { none } else { move }
}

// The alphabetically first taped lid that would be off its container.
fn Record.torn_lid(self, next: Set<Couple>) -> Text? {
  @couples.difference(next).map(couple => couple.lid).filter(lid => @taped.has(lid)).min()
}

// The same game with all of its tape peeled, to see what the tape is holding back.
fn Record.without_tape(self, session: Session) -> (Record, Session) {
  var record = copy self, peeled = copy session
  for lid in @taped { record.play(edit peeled, :peel(lid)) }
  (record, peeled)
}

fn Record.compare(self, screen: Str) {
  judge(screen)
  board = read_board(screen)
  expect board.fixed_words() == @opening.fixed_words()
  expect board.couples() == @couples
  expect screen.count("TAPED") == Int(not @taped.is_empty())
  expect @taped.is_empty()
    or screen.contains("\nTAPED DOWN: {@taped.keys().sorted().join(", ")}\nTHE COOK")
  expect board.heading.ends_with(") == moves {@moves}, par {@opening.par()}")
  if screen.contains("YOU WIN") {
    expect screen.contains("\nThat took {@moves} {if @moves == 1 { "move" } else { "moves" }}: ")
    expect screen.contains(match (@moves - @opening.par()).sign() {
      0 => ": par.\n"
      1 => ": {@moves - @opening.par()} over par.\n"
      else => ": {@opening.par() - @moves} under par.\n"
    })

    expect screen.contains(match @hints {
      0 => "with no hints!"
      1 => "with 1 hint!"
      else => "with {@hints} hints!"
    })
  }
}

// Types a move, and expects just that move to be made, or nothing at all if it's refused.
fn Record.play(edit self, edit session: Session, move: Move) {
  answer = session.answer(move.typed())
  next = @outcome(move) else {
    judge(answer)
    expect answer.lines().size == 1
    expect not answer.contains("taped")
    @compare(session.answer("look"))
    return
  }

  if @is_stopped_by_tape(edit session, next, answer) { return }
  match if move is :follow and @advised() is some(advised) { advised } else { move } {
    :tape(lid) => @taped.add(lid)
    :peel(lid) => @taped.swap_remove(lid)
    :undo => {
      _ = @past.pop()
      @couples = next
      @advice.clear()
    }
    else => @move_to(next)
  }

  @compare(answer)
}

// If tape should refuse a move to these couples, expects that it did.
fn Record.is_stopped_by_tape(self, edit session: Session, next: Set<Couple>, answer: Str) -> Bool {
  lid = @torn_lid(next) else return false
  expect answer == "The {lid} lid is taped down."
  @compare(session.answer("look"))
  true
}

fn Record.move_to(edit self, next: Set<Couple>) {
  if next == @couples { return }
  @past.push(@couples)
  @couples = next
  @advice.clear()
  @moves += 1
}

fn is_effect(line: Str) -> Bool { line.starts_with("meets: ") or line.starts_with("breaks: ") }

// The rows as they would be printed with these couples.
fn Record.rows_with(self, couples: Set<Couple>) -> List<Row> {
  var rows = @opening.rows()
  for edit row in rows {
    for couple in couples {
      if row.name == couple.lid { row.partner = couple.container }
      if row.name == couple.container { row.partner = couple.lid }
    }
  }

  rows
}

// The lines that belong under a circle.
fn Record.effects(self, circle: [Couple]) -> List<Text> {
  before = @rows_with(@couples)
  after = @rows_with(@outcome(:put(circle)) else panic("the circle doesn't fit"))
  var lines = List<Text>()
  for line in @opening.demands {
    demand = line[4..].cut('.').0
    match (is_obeyed(before, demand), is_obeyed(after, demand)) {
      (false, true) => lines.push("meets: {demand}.")
      (true, false) => lines.push("breaks: {demand}.")
      else => {}
    }
  }

  lines
}

// Judges the words of a circle, and returns the couples that it would make.
fn read_circle(hint: Str, screen: Str) -> List<Couple> {
  rows = read_board(screen).rows()
  section(hint, "HINT").filter(line => not is_effect(line)).map(line => {
    [lid, "takes", "the", container, _, "from", holder] =
      line.words().list() else panic("unknown exchange: {line}")
    expect named(rows, container).partner == holder
    expect named(rows, lid).wants(named(rows, container)) == hint.contains("The lids move up")
    expect named(rows, container).wants(named(rows, lid)) == hint.contains("The containers move up")
    Couple { lid, container }
  })
}

// Judges the words of a list of circles, and returns the couples that each would make.
fn Record.read_list(self, list: Str) -> List<List<Couple>> {
  judge(list)
  rows = @rows_with(@couples)
  lines = section(list.replace(",\n     ", ", "), "CIRCLES")
  var circles = List<List<Couple>>(), at = 0
  while at < lines.size {
    circle = lines[at + 1].split(',').map(exchange => {
      [lid, "to", container] = exchange.words().list() else panic("unknown exchange: {exchange}")
      side = if named(rows, lid).wants(named(rows, container)) { "lids" } else { "containers" }
      expect lines[at] == "{circles.size + 1}. The {side} move up:"
      Couple { lid, container }
    })

    effects = @effects(circle)
    expect lines[at + 2..].first_items(effects.size) == effects
    circles.push(circle)
    at += 2 + effects.size
  }

  circles
}

// Takes one of the listed circles, or proposes.
fn Record.steer(edit self, edit session: Session, edit rng: Rng) {
  circles = @read_list(session.answer("circles"))
  expect circles.is_empty() == session.answer("look").contains("ELOPING")
  at = rng.between(0, circles.size)
  var answer = session.answer("circle {at + 1}")
  next = if circles.get(at) is some(circle) {
    @outcome(:put(circle)) else panic("the circle doesn't fit")
  } else {
    expect answer.starts_with(if circles.is_empty() { "Make peace" } else { "Name a circle" })
    proposal = if rng.chance(0.5) { "propose lids" } else { "propose containers" }
    var peeled = @without_tape(session).1
    answer = session.answer(proposal)
    read_board(peeled.answer(proposal)).couples()
  }

  if @is_stopped_by_tape(edit session, next, answer) { return }
  @move_to(next)
  @compare(answer)
  expect not answer.contains("ELOPING")
}

// Asks for a hint and judges it. Returns the move that it spells out, or none after a win.
fn Record.ask(edit self, edit session: Session) -> Move? {
  screen = session.answer("look")
  hint = session.answer("hint")
  judge(hint)
  expect session.answer("look") == screen
  expect hint.starts_with("You've already won") == screen.contains("YOU WIN")
  if screen.contains("YOU WIN") { return none }
  if hint.contains("peel") { return @read_peeling(session, hint) }

  var advice = List<Couple>(), move = Move.follow
  if screen.contains("PEACE") {
    advice = read_circle(hint, screen)
    expect advice.size >= 2
    expect section(hint, "HINT")[advice.size..] == @effects(advice)
    listed = @read_list(session.answer("circles"))
    expect listed.find_where(circle => circle == advice) is some(at)
      and hint.lines()[0].ends_with("(circle {at + 1})")
    move = :swap(advice.map(couple => couple.lid))
  } else {
    [_, "make", "peace", "first.", "Try", "the", lid, "lid", "on", "the", container, ..] =
      hint.words().list() else panic("unknown hint: {hint}")
    advice = [Couple { lid, container }]
    move = :put(advice)
  }

  // What it says to type does what it describes, and that's a real move.
  expect hint.ends_with("Type \"follow\", or \"{move.typed()}\".")
  expect @outcome(move) is some(next)
    and next != @couples
    and @outcome(:put(advice)) == next
    and @torn_lid(next) is none
  @note_hint(:put(advice))
  move
}

// A hint may only ask to peel the first lid that's in the way of the step that the peeling leads
// to.
fn Record.read_peeling(edit self, session: Session, hint: Str) -> Move {
  var record = copy self, peeled = copy session
  while peeled.answer("hint").cut_text("\"peel ").1 is some(rest) {
    lid = rest.cut('"').0
    expect record.taped.has(lid)
    record.play(edit peeled, :peel(lid))
  }

  step = record.ask(edit peeled) else panic("peeling won the game")
  next = @outcome(step) else panic("the hint doesn't fit")
  lid = @torn_lid(next) else panic("no tape is in the way")
  expect hint.contains(" the {lid} lid") and hint.ends_with("Type \"follow\", or \"peel {lid}\".")
  @note_hint(:peel(lid))
  :peel(lid)
}

// Until the lids move, only the first hint counts, and the same tape gets the same hint.
fn Record.note_hint(edit self, move: Move) {
  expect @advice.all(earlier => earlier.taped != @taped or earlier.move == move)
  if @advice.is_empty() { @hints += 1 }
  @advice.push(Advice { move, taped: @taped })
}

// Takes each hint, by `follow` or by the move that it spells out, until the screen shows a win.
fn Record.win_by_hints(edit self, edit session: Session, edit rng: Rng) {
  for _ in 0..100 {
    move = @ask(edit session) else break
    @play(edit session, if rng.chance(0.5) { move } else { :follow })
    if move is :swap(_) { expect not session.answer("look").contains("ELOPING") }
  }

  expect session.answer("look").contains("YOU WIN")
}

// Most of these fit. The rest name things that may not, or may not be in the cupboard.
fn random_couple(lids: [Row], edit rng: Rng) -> Couple {
  lid = lids[rng.below(lids.size)]
  container = lid.ranking[rng.below(lid.ranking.size)]
  match rng.below(12) {
    0 => Couple { lid: lid.name, container: "tea" }
    1 => Couple { lid: "iron", container }
    else => Couple { lid: lid.name, container }
  }
}

fn random_move(lids: [Row], edit rng: Rng) -> Move {
  couples = List.filled_by(rng.between(2, 3), _ => random_couple(lids, edit rng))
  match rng.below(20) {
    0..=5 => :put(couples[..1])
    6..=8 => :put(couples)
    9..=11 => :swap(couples.map(couple => couple.lid))
    12 | 13 => :lift(couples[0].lid)
    14..=16 => :undo
    17 | 18 => :follow
    else => :clear
  }
}

fn play_at_random(level: Level, seed: Int, uses_tape: Bool = false) {
  var session = Session(level, seed), rng = random.new(seed)
  var record = Record { opening: read_board(session.answer("look")) }
  lids = record.opening.lids
  for _ in 0..3 {
    for _ in 0..30 {
      while rng.chance(0.15) { _ = record.ask(edit session) }
      if rng.chance(0.1) {
        judge(session.answer(if rng.chance(0.5) { "help" } else { "lift" }))
      }

      while uses_tape and rng.chance(0.3) {
        lid = random_couple(lids, edit rng).lid
        record.play(edit session, if rng.chance(0.5) { :tape(lid) } else { :peel(lid) })
      }

      while rng.chance(0.25) { record.steer(edit session, edit rng) }
      record.play(edit session, random_move(lids, edit rng))
    }

    record.win_by_hints(edit session, edit rng)
  }

  record.play(edit session, :clear)
  for _ in 0..=record.past.size { record.play(edit session, :undo) }
}

test "every screen is right, through random play and then hints" {
  set_time_limit(120s)
  play_at_random(each(Level.all), each(0..10))
}

test "every screen is right, whatever the deal" (level: Level, seed: Int) {
  set_time_limit(120s)
  play_at_random(level, seed)
}

test "every screen is right with tape on, and the hints still win" {
  set_time_limit(120s)
  play_at_random(each(Level.all), each(0..10), uses_tape: true)
}

test "every screen is right in a cupboard whose circles are wrapped" {
  play_at_random(:grandmother, 2152)
}

test "any lines at all get an answer" (lines: List<Text>) {
  var session = Session(:student, 1)
  for line in lines {
    answer = session.answer(line)
    expect not answer.is_blank()
    judge(answer)
  }
}
