// This folder has whole sittings, in the owner's words, with a file for each feature. A line that
// starts with ">" is typed. A screen's two tables are cut down to the lids' partners, from the top.
import ../levels { Level }
import ../session { Session }

fn shortened(answer: Str) -> Text {
  (top, some(bottom)) = answer.cut_text("THE COOK DEMANDS\n") else return answer
  partners = top.cut_text("CONTAINERS").0.words().filter(word => word.starts_with("["))
  tape = top[(top.find_bytes("TAPED DOWN") else top.size)..]
  "{top.lines()[0]}\nLIDS{partners.map(partner => " {partner}").join("")}\n{tape}{bottom}"
}

pub fn expect_transcript(level: Level, transcript: Str, seed: Int = 1) {
  var session = Session(level, seed)
  prompts = transcript.lines().filter(line => line.starts_with(">"))
  answered = prompts.map(line => "{line}\n{shortened(session.answer(line[1..].trim_prefix(" ")))}")
  expect answered.join("\n") == transcript
}
