// Plays whole sessions, and judges each screen as a player would: from its printed rankings and
// demands alone, by the words of the spec. The judging uses none of the game's code.
import random
import ./levels { Level }
import ./session { Session }

data Row { name: Text, line: Text, ranking: List<Text>, partner: Text? }

fn section(screen: Str, heading: Str) -> List<Text> {
  var lines = List<Text>(), is_inside = false
  for line in screen.lines() {
    if not line.starts_with(" ") {
      is_inside = line.starts_with(heading)
    } else if is_inside {
      lines.push(line.trim())
    }
  }

  lines
}

fn read_row(line: Str) -> Row {
  cells = line.split_text("  ").list()
  choices = cells[cells.size - 1].words().list()
  expect choices.count(choice => choice.starts_with("[")) <= 1
  var row = Row { name: line.cut(' ').0, line, ranking: [], partner: none }
  for choice in choices {
    row.ranking.push(choice.trim_chars(ascii_set("[]")))
    if choice.starts_with("[") { row.partner = row.ranking.last() }
  }

  row
}

// How many choices it likes more than its present situation.
fn Row.envy(self) -> Int {
  @ranking.find_where(choice => @partner == choice) else @ranking.size
}

fn Row.wants(self, other: Row) -> Bool { @ranking[..@envy()].has(other.name) }

fn named(rows: [Row], name: Str) -> Row {
  rows.first_where(row => row.name == name) else panic("{name} isn't on the screen")
}

fn is_obeyed(rows: [Row], demand: Str) -> Bool {
  words = demand.cut('.').0.words().list()
  subject = named(rows, words[2])
  match words[4..] {
    ["covered", "by", "something", quality] =>
      subject.partner is some(lid) and named(rows, lid).line.contains(quality)
    ["off", "the", container, _] => subject.partner != container
    ["its", "first", "choice"] => subject.partner is not none and subject.envy() == 0
    ["one", "of", "its", "top", top] =>
      subject.partner is not none and subject.envy() < (top.to_int() else panic("not a number"))
    else => panic("unknown demand: {demand}")
  }
}

fn reported_elopements(screen: Str) -> List<Text> {
  var reported = List<Text>()
  for line in section(screen, "ELOPING") {
    lovers = line.cut_text(" with ").1 else panic("nobody to elope with")
    for lover in lovers.words() {
      if lover != "or" {
        reported.push("{line.cut(' ').0} {lover.trim_chars(ascii_set(",."))}")
      }
    }
  }

  reported
}

fn judge(screen: Str) {
  expect screen.lines().all(line => line.size <= 80)
  if not screen.starts_with("== Level") { return }
  lids = section(screen, "LIDS").map(read_row)
  containers = section(screen, "CONTAINERS").map(read_row)
  rows = lids + containers

  var eloping = List<Text>()
  for lid in lids {
    for container in containers {
      expect (lid.partner == container.name) == (container.partner == lid.name)
      if lid.wants(container) and container.wants(lid) {
        eloping.push("{lid.name} {container.name}")
      }
    }
  }

  if rows.all(row => row.partner is none) {
    expect screen.contains("ELOPING: everyone is single")
  } else {
    expect reported_elopements(screen) == eloping
  }

  demands = section(screen, "THE COOK")
  for demand in demands {
    expect demand.starts_with("[x]") == is_obeyed(rows, demand[4..])
  }

  is_satisfied = demands.all(demand => demand.starts_with("[x]"))
  expect screen.contains("YOU WIN") == (eloping.is_empty() and is_satisfied)
  expect screen.contains("PEACE") == (eloping.is_empty() and not is_satisfied)
}

// Types the move that each hint spells out, until the screen says that it has won.
fn win_by_hints(edit session: Session) {
  for _ in 0..100 {
    hint = session.answer("hint")
    judge(hint)
    if hint.starts_with("You've already won") { break }
    screen = session.answer(hint.split('"').list()[3])
    judge(screen)
    if hint.contains("circle") { expect not screen.contains("ELOPING") }
  }

  expect session.answer("look").contains("YOU WIN")
}

test "every screen is right, through random play and then hints" {
  set_time_limit(120s)
  seed = each(0..10)
  var session = Session(each(Level.all), seed), rng = random.new(seed)
  lids = section(session.answer("look"), "LIDS").map(read_row)
  for _ in 0..3 {
    for _ in 0..30 {
      [lid, other] = rng.sample(lids, 2) else panic("a cupboard has two lids")
      pairing = "{lid.name} {lid.ranking[rng.below(lid.ranking.size)]}"
      others: List<Text> = [
        "swap {lid.name} {other.name}",
        "lift {lid.name}",
        "{lid.name} tea",
        "undo",
        "hint",
        "follow",
      ]
      judge(session.answer(if rng.chance(0.5) { pairing } else { others[rng.below(others.size)] }))
    }

    win_by_hints(edit session)
  }

  judge(session.answer("clear"))
}

test "any lines at all get an answer" (lines: List<Text>) {
  var session = Session(:student, 1)
  for line in lines {
    answer = session.answer(line)
    expect not answer.is_blank()
    judge(answer)
  }
}
