// Judges one screen from its printed rankings and demands alone, by the words of the spec.
import ./screens { Row, named, read_board, reported_elopements }

pub fn is_obeyed(rows: [Row], demand: Str) -> Bool {
  words = demand.cut('.').0.words().list()
  subject = named(rows, words[2])
  match words[4..] {
    ["covered", "by", "something", quality] =>
      subject.partner is some(lid) and named(rows, lid).line.contains(quality)
    ["off", "the", container, _] => subject.partner != container
    ["its", "first", "choice"] => subject.partner is not none and subject.envy() == 0
    ["one", "of", "its", "top", top] =>
      subject.partner is not none and subject.envy() < (top.to_int() else panic("not a number"))
    else => panic("unknown demand: {demand}")
  }
}

// A heading is never wrapped. The longest, with a seed of 20 characters, has room for only two
// digits of moves.
fn fits_the_screen(line: Str) -> Bool {
  if line.cut_text("== moves ").1 is some(score) {
    return line.size - max(score.cut(',').0.size - 2, 0) <= 80
  }

  line.size <= 80
}

pub fn judge(screen: Str) {
  expect screen.lines().all(fits_the_screen)
  if not screen.starts_with("== Level") { return }
  board = read_board(screen)
  rows = board.rows()

  var eloping = List<Text>()
  for lid in board.lids {
    for container in board.containers {
      expect (lid.partner == container.name) == (container.partner == lid.name)
      if lid.wants(container) and container.wants(lid) {
        eloping.push("{lid.name} {container.name}")
      }
    }
  }

  if rows.all(row => row.partner is none) {
    expect screen.contains("ELOPING: everyone is single")
  } else {
    expect reported_elopements(screen) == eloping
  }

  for demand in board.demands {
    expect demand.starts_with("[x]") == is_obeyed(rows, demand[4..])
  }

  is_satisfied = board.demands.all(demand => demand.starts_with("[x]"))
  expect screen.contains("YOU WIN") == (eloping.is_empty() and is_satisfied)
  expect screen.contains("PEACE") == (eloping.is_empty() and not is_satisfied)
}
