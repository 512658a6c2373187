// Judges the words of each hint, and of each list of circles, against the record.
import ../session { Session }
import ./judging { is_obeyed, judge }
import ./record { Move, Record }
import ./screens { Couple, named, read_board, section }

fn is_effect(line: Str) -> Bool { line.starts_with("meets: ") or line.starts_with("breaks: ") }

// The lines that belong under a circle.
fn effects(record: Record, circle: [Couple]) -> List<Text> {
  before = record.rows_with(record.couples)
  after = record.rows_with(record.outcome(:put(circle)) else panic("the circle doesn't fit"))
  var lines = List<Text>()
  for line in record.opening.demands {
    demand = line[4..].cut('.').0
    match (is_obeyed(before, demand), is_obeyed(after, demand)) {
      (false, true) => lines.push("meets: {demand}.")
      (true, false) => lines.push("breaks: {demand}.")
      else => {}
    }
  }

  lines
}

// Judges the words of a circle, and returns the couples that it would make.
fn read_circle(hint: Str, screen: Str) -> List<Couple> {
  rows = read_board(screen).rows()
  section(hint, "HINT").filter(line => not is_effect(line)).map(line => {
    [lid, "takes", "the", container, _, "from", holder] =
      line.words().list() else panic("unknown exchange: {line}")
    expect named(rows, container).partner == holder
    expect named(rows, lid).wants(named(rows, container)) == hint.contains("The lids move up")
    expect named(rows, container).wants(named(rows, lid)) == hint.contains("The containers move up")
    Couple { lid, container }
  })
}

// Judges the words of a list of circles, and returns the couples that each would make.
pub fn read_list(record: Record, list: Str) -> List<List<Couple>> {
  judge(list)
  rows = record.rows_with(record.couples)
  lines = section(list.replace(",\n     ", ", "), "CIRCLES")
  var circles = List<List<Couple>>(), at = 0
  while at < lines.size {
    circle = lines[at + 1].split(',').map(exchange => {
      [lid, "to", container] = exchange.words().list() else panic("unknown exchange: {exchange}")
      side = if named(rows, lid).wants(named(rows, container)) { "lids" } else { "containers" }
      expect lines[at] == "{circles.size + 1}. The {side} move up:"
      Couple { lid, container }
    })

    expected = effects(record, circle)
    expect lines[at + 2..].first_items(expected.size) == expected
    circles.push(circle)
    at += 2 + expected.size
  }

  circles
}

// Asks for a hint and judges it. Returns the move that it spells out, or none after a win.
pub fn ask(edit record: Record, edit session: Session) -> Move? {
  screen = session.answer("look")
  hint = session.answer("hint")
  judge(hint)
  expect session.answer("look") == screen
  expect hint.starts_with("You've already won") == screen.contains("YOU WIN")
  if screen.contains("YOU WIN") { return none }
  if hint.contains("peel") { return read_peeling(edit record, session, hint) }

  var advice = List<Couple>(), move = Move.follow
  if screen.contains("PEACE") {
    advice = read_circle(hint, screen)
    expect advice.size >= 2
    expect section(hint, "HINT")[advice.size..] == effects(record, advice)
    listed = read_list(record, session.answer("circles"))
    expect listed.find_where(circle => circle == advice) is some(at)
      and hint.lines()[0].ends_with("(circle {at + 1})")
    move = :swap(advice.map(couple => couple.lid))
  } else {
    [_, "make", "peace", "first.", "Try", "the", lid, "lid", "on", "the", container, ..] =
      hint.words().list() else panic("unknown hint: {hint}")
    advice = [Couple { lid, container }]
    move = :put(advice)
  }

  // What it says to type does what it describes, and that's a real move.
  expect hint.ends_with("Type \"follow\", or \"{move.typed()}\".")
  expect record.outcome(move) is some(next)
    and next != record.couples
    and record.outcome(:put(advice)) == next
    and record.torn_lid(next) is none
  record.note_hint(:put(advice))
  move
}

// A hint may only ask to peel the first lid that's in the way of the step that the peeling leads
// to.
fn read_peeling(edit record: Record, session: Session, hint: Str) -> Move {
  var ahead = copy record, peeled = copy session
  while peeled.answer("hint").cut_text("\"peel ").1 is some(rest) {
    lid = rest.cut('"').0
    expect ahead.taped.has(lid)
    ahead.play(edit peeled, :peel(lid))
  }

  step = ask(edit ahead, edit peeled) else panic("peeling won the game")
  next = record.outcome(step) else panic("the hint doesn't fit")
  lid = record.torn_lid(next) else panic("no tape is in the way")
  expect hint.contains(" the {lid} lid") and hint.ends_with("Type \"follow\", or \"peel {lid}\".")
  record.note_hint(:peel(lid))
  :peel(lid)
}
