# Reviews

## 2027-01-08, after the ticket on tape
**No bug found.**

### For the owner to decide
Hints can tell you to peel a lid that's taped in the right place. NOTES.md has this as its open question, and it could mislead a player who was rightly sure of a lid.
- At `--level 1 --seed 1`, type `e r, b l`, `tape b` and `hint`. It says "the next step would move the bamboo lid, so peel its tape off first", though bamboo is on the lunch box in the only win. Following the hints moves it to the soup tub and back, and wins 2 over par. `e s, i r` would have won at par, with the tape on. Here the hints aim for the nearest peace, which doesn't win.
- It happens in a peace too. At `--level 2 --seed 2`, type `foil soup`, `tape foil`, `b p, g l, h n` and `hint`. It asks for foil to be peeled, though `swap g h` keeps the peace and wins with the tape on.

Should hints prefer a way that leaves the tape on, when there is one?

### What was tried
- About 2,000 random sittings (480,000 lines) at all six levels, against a separate model with its own search for peaces, circles and par. They mixed every move with tape, `undo`, hints and deals, and each ended by following the hints to a win. The boards, refusals, circles, hints and counts all agreed.
- Tape with other rules: a taped lid that leaves and comes back on one line, `undo` after `clear`, several taped lids in the way, tape put on or peeled between a hint and `follow`, and winning with tape on.
- The 13 cases in ticket.jsonl and turns.jsonl, which match byte for byte. The 7 in examples.jsonl no longer do, and turns.jsonl replaces them.
- Wrapping, in every peace of level 6, seed 2152. Also 5,000 deals at each level: all ended, and no line passed 80 columns. Level 6 took about 13 ms a deal.
- Odd lines (capitals, CR LF, NUL, missing or extra names, huge and signed numbers), wrong options, the largest seed, a full or closed output, and the game piped into itself.
- A 40 MB line (4 s), and 200,000 moves that were then all undone (14 s).

## 2027-01-08, a second look, where the first didn't
**No bug found.**

### For the owner to decide
Both are small. The question above, on hints and tape, is still open.
- `q` and `exit` end the game at once, as `quit` does, and `?` shows the help. Neither the help, README.md nor NOTES.md mentions them. Single letters are how moves are typed, so a stray `q` loses a game without warning: at `--level 1 --seed 1`, type `b s` and then `q`. Should they be written down, or should `q` go?
- At level 1, `new` can deal the very cupboard that was just played, though the help says "another cupboard". Try `new` at `--level 1 --seed 11064`. It happens for 9 of the 100,000 seeds that the game picks from, and for none at levels 2 to 6. It keeps the rule in NOTES.md, which only promises the next seed. Is that rare enough to leave?

### What was tried
- Every seed that the game can pick for itself, 0 to 99,999, at all six levels. Each deal ended, had its level's numbers of lids, containers and different demands, and fitted in 80 columns. The slowest took 0.1 s, and par ran from 2 to 9.
- 600 random sittings, about half with huge or negative seeds, against builds from before the tickets on par and on tape. Deals, moves, refusals and the choice of hints were the same, apart from the words and the wrapping that those tickets added.
- Typing what a hint suggests in place of `follow`, 7,000 times, with tape about. The screens were the same.
- Every start of every lid's name with every start of every container's, in both orders and in a sentence. Also a byte-order mark, tabs, a last line with no line feed, and numbers with junk after them.
- A real terminal: Ctrl-D on an empty line and in the middle of one, Ctrl-C, erasing, an arrow key, a paste, stopping and resuming, a hangup, and a terminal or pipe left non-blocking.
- A player who thinks for 13 minutes, at a terminal and through a pipe, and a reader of the output who stalls as long. Nothing timed out or was lost.
- A file of commands that's cut short, added to or replaced during the game, and one that's already partly read. Cutting it short exits with 2 and a message, as does closed input. Otherwise the game plays the file as it was at the start.
- Negative, signed and repeated `--seed`, the smallest seed dealt again from its heading, and the examples in README.md.
