# Reviews

## 2027-01-08, after the ticket on tape
**No bug found.**

### For the owner to decide
Hints can tell you to peel a lid that's taped in the right place. NOTES.md has this as its open question, and it could mislead a player who was rightly sure of a lid.
- At `--level 1 --seed 1`, type `e r, b l`, `tape b` and `hint`. It says "the next step would move the bamboo lid, so peel its tape off first", though bamboo is on the lunch box in the only win. Following the hints moves it to the soup tub and back, and wins 2 over par. `e s, i r` would have won at par, with the tape on. Here the hints aim for the nearest peace, which doesn't win.
- It happens in a peace too. At `--level 2 --seed 2`, type `foil soup`, `tape foil`, `b p, g l, h n` and `hint`. It asks for foil to be peeled, though `swap g h` keeps the peace and wins with the tape on.

Should hints prefer a way that leaves the tape on, when there is one?

### What was tried
- About 2,000 random sittings (480,000 lines) at all six levels, against a separate model with its own search for peaces, circles and par. They mixed every move with tape, `undo`, hints and deals, and each ended by following the hints to a win. The boards, refusals, circles, hints and counts all agreed.
- Tape with other rules: a taped lid that leaves and comes back on one line, `undo` after `clear`, several taped lids in the way, tape put on or peeled between a hint and `follow`, and winning with tape on.
- The 13 cases in ticket.jsonl and turns.jsonl, which match byte for byte. The 7 in examples.jsonl no longer do, and turns.jsonl replaces them.
- Wrapping, in every peace of level 6, seed 2152. Also 5,000 deals at each level: all ended, and no line passed 80 columns. Level 6 took about 13 ms a deal.
- Odd lines (capitals, CR LF, NUL, missing or extra names, huge and signed numbers), wrong options, the largest seed, a full or closed output, and the game piped into itself.
- A 40 MB line (4 s), and 200,000 moves that were then all undone (14 s).
