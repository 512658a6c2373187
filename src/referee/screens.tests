// Reads what the game printed, as a player would.

pub data Couple { lid: Text, container: Text }

pub data Row { name: Text, line: Text, ranking: List<Text>, partner: Text? }

pub fn section(screen: Str, heading: Str) -> List<Text> {
  var lines = List<Text>(), is_inside = false
  for line in screen.lines() {
    if not line.starts_with(" ") {
      is_inside = line.starts_with(heading)
    } else if is_inside {
      lines.push(line.trim())
    }
  }

  lines
}

fn read_row(line: Str) -> Row {
  cells = line.split_text("  ").list()
  choices = cells[cells.size - 1].words().list()
  expect choices.count(choice => choice.starts_with("[")) <= 1
  var row = Row { name: line.cut(' ').0, line, ranking: [], partner: none }
  for choice in choices {
    row.ranking.push(choice.trim_chars(ascii_set("[]")))
    if choice.starts_with("[") { row.partner = row.ranking.last() }
  }

  row
}

// How many choices it likes more than its present situation.
pub fn Row.envy(self) -> Int {
  @ranking.find_where(choice => @partner == choice) else @ranking.size
}

pub fn Row.wants(self, other: Row) -> Bool { @ranking[..@envy()].has(other.name) }

pub fn named(rows: [Row], name: Str) -> Row {
  rows.first_where(row => row.name == name) else panic("{name} isn't on the screen")
}

// A screen that shows the cupboard.
pub data Board { heading: Text, lids: List<Row>, containers: List<Row>, demands: List<Text> }

pub fn read_board(screen: Str) -> Board {
  Board {
    heading: screen.lines()[0],
    lids: section(screen, "LIDS").map(read_row),
    containers: section(screen, "CONTAINERS").map(read_row),
    demands: section(screen, "THE COOK"),
  }
}

pub fn Board.rows(self) -> List<Row> { @lids + @containers }

pub fn Board.par(self) -> Int {
  @heading.cut_last(' ').1?.to_int() else panic("the heading has no par")
}

pub fn Board.couples(self) -> Set<Couple> {
  Set.of(@lids.filter_map(lid => Couple { lid: lid.name, container: try lid.partner }))
}

// The heading, the rankings and the demands, which no move may change.
pub fn Board.fixed_words(self) -> List<Text> {
  var words = @demands.map(demand => "{demand[4..]}")
  words.push(@heading.cut_text(" moves ").0)
  for row in @rows() {
    for word in row.line.words() { words.push(word.trim_chars(ascii_set("[]"))) }
  }

  words
}

pub fn reported_elopements(screen: Str) -> List<Text> {
  var reported = List<Text>()
  for line in section(screen, "ELOPING") {
    lovers = line.cut_text(" with ").1 else panic("nobody to elope with")
    for lover in lovers.words() {
      if lover != "or" {
        reported.push("{line.cut(' ').0} {lover.trim_chars(ascii_set(",."))}")
      }
    }
  }

  reported
}
