// The example in README.md, with its screens in full.
import ../session { Session }

const readme: [u8] = embed "../../README.md"

test "the game in README.md runs as shown, from the start to a win" {
  page = readme.utf8_lossy()
  expect page.contains("\ntmp/main --level 1 --seed 1\n")
  blocks = page.split_text("```text\n").list()
  shown = blocks[1..].map(block => block.cut_text("\n```").0).join("\n")

  var session = Session(:student, 1)
  typed = shown.lines().filter_map(line => line.strip_prefix("> "))
  expect typed.map(line => "> {line}\n{session.answer(line)}").join("\n") == shown
  expect shown.contains("so peel its tape off first") and shown.contains("YOU WIN")
}
