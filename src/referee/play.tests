// Plays whole sessions at random, under the referee that the rest of this folder makes up. The
// referee goes by what's typed and printed, and judges with none of the game's code.
import random { Rng }
import ../levels { Level }
import ../session { Session }
import ./hints { ask, read_list }
import ./judging { judge }
import ./record { Move, Record }
import ./screens { Couple, Row, read_board }

// Takes one of the listed circles, or proposes.
fn steer(edit record: Record, edit session: Session, edit rng: Rng) {
  circles = read_list(record, session.answer("circles"))
  expect circles.is_empty() == session.answer("look").contains("ELOPING")
  at = rng.between(0, circles.size)
  var answer = session.answer("circle {at + 1}")
  next = if circles.get(at) is some(circle) {
    record.outcome(:put(circle)) else panic("the circle doesn't fit")
  } else {
    expect answer.starts_with(if circles.is_empty() { "Make peace" } else { "Name a circle" })
    proposal = if rng.chance(0.5) { "propose lids" } else { "propose containers" }
    var peeled = record.without_tape(session).1
    answer = session.answer(proposal)
    read_board(peeled.answer(proposal)).couples()
  }

  if record.is_stopped_by_tape(edit session, next, answer) { return }
  record.move_to(next)
  record.compare(answer)
  expect not answer.contains("ELOPING")
}

// Takes each hint, by `follow` or by the move that it spells out, until the screen shows a win.
fn win_by_hints(edit record: Record, edit session: Session, edit rng: Rng) {
  for _ in 0..100 {
    move = ask(edit record, edit session) else break
    record.play(edit session, if rng.chance(0.5) { move } else { :follow })
    if move is :swap(_) { expect not session.answer("look").contains("ELOPING") }
  }

  expect session.answer("look").contains("YOU WIN")
}

// Most of these fit. The rest name things that may not, or may not be in the cupboard.
fn random_couple(lids: [Row], edit rng: Rng) -> Couple {
  lid = lids[rng.below(lids.size)]
  container = lid.ranking[rng.below(lid.ranking.size)]
  match rng.below(12) {
    0 => Couple { lid: lid.name, container: "tea" }
    1 => Couple { lid: "iron", container }
    else => Couple { lid: lid.name, container }
  }
}

fn random_move(lids: [Row], edit rng: Rng) -> Move {
  couples = List.filled_by(rng.between(2, 3), _ => random_couple(lids, edit rng))
  match rng.below(20) {
    0..=5 => :put(couples[..1])
    6..=8 => :put(couples)
    9..=11 => :swap(couples.map(couple => couple.lid))
    12 | 13 => :lift(couples[0].lid)
    14..=16 => :undo
    17 | 18 => :follow
    else => :clear
  }
}

fn play_at_random(level: Level, seed: Int, uses_tape: Bool = false) {
  var session = Session(level, seed), rng = random.new(seed)
  var record = Record { opening: read_board(session.answer("look")) }
  lids = record.opening.lids
  for _ in 0..3 {
    for _ in 0..30 {
      while rng.chance(0.15) { _ = ask(edit record, edit session) }
      if rng.chance(0.1) {
        judge(session.answer(if rng.chance(0.5) { "help" } else { "lift" }))
      }

      while uses_tape and rng.chance(0.3) {
        lid = random_couple(lids, edit rng).lid
        record.play(edit session, if rng.chance(0.5) { :tape(lid) } else { :peel(lid) })
      }

      while rng.chance(0.25) { steer(edit record, edit session, edit rng) }
      record.play(edit session, random_move(lids, edit rng))
    }

    win_by_hints(edit record, edit session, edit rng)
  }

  record.play(edit session, :clear)
  for _ in 0..=record.past.size { record.play(edit session, :undo) }
}

test "every screen is right, through random play and then hints" {
  set_time_limit(120s)
  play_at_random(each(Level.all), each(0..10))
}

test "every screen is right, whatever the deal" (level: Level, seed: Int) {
  set_time_limit(120s)
  play_at_random(level, seed)
}

test "every screen is right with tape on, and the hints still win" {
  set_time_limit(120s)
  play_at_random(each(Level.all), each(0..10), uses_tape: true)
}

test "every screen is right in a cupboard whose circles are wrapped" {
  play_at_random(:grandmother, 2152)
}

test "any lines at all get an answer" (lines: List<Text>) {
  var session = Session(:student, 1)
  for line in lines {
    answer = session.answer(line)
    expect not answer.is_blank()
    judge(answer)
  }
}
