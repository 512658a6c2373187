# Notes

## Open questions
- May a ranking have ties? The spec says "strictly prefer", but never mentions a tie. Rankings here have none, because with ties there may be no circle of exchanges between two peaceful arrangements.
- Does a container rank the lids that don't fit it? Here it doesn't, since they could never be its partner.
- What is a hint before there is peace? The spec only gives hints between peaceful arrangements. Until then, a hint here names one pair of the nearest peaceful arrangement.
- Should an empty cupboard list its elopements? The spec says to report any such pair. Here one line stands for them all, since the list would only repeat the rankings.
- Can a single elope, and can a win leave something over? The spec says both "their partners" and "their present situation". Here the answer to both is yes. The alternative is to deal as many lids as containers, and to want them all paired.

## Rules that must always hold
1. Nothing has more than one partner.
2. A lid only ever sits on a container that it fits.
3. A lid and a container are reported as eloping when both strictly prefer each other to their present situation, and only then.
4. Every cupboard that I'm dealt can be won.
5. Any peaceful arrangement that meets the cook's demands wins, and nothing else does.
6. A hint's circle of exchanges never breaks the peace.
7. If I keep following the hints, I win.

## Other rules
- Being single is worse than any partner that fits, so singles can elope. An arrangement may be peaceful with something left over, as at levels 3 to 5.
- While no lid is on anything, one line says that all who fit would elope, in place of listing them.
- A new pair leaves both old partners single.
- The pairs on one line are one move, made from left to right. If any is refused, none is made.
- A `swap` is refused unless its lids are all different, each is on a container, and each fits the next one's.
- A hint can be followed only until the lids next move.
- A move that changes nothing isn't a step for `undo`.
- A demand is for a kind of lid on a container, for a pair to be kept apart, or for something to get one of its top choices. Being single meets only the second kind.
- Every cupboard has a soup tub, and everything in it has at least two choices.
- Every demand matters: without it, some other peaceful arrangement would win. The peace that's best for the lids never wins, and nor does the one that's best for the containers.
- In a hint's circle, either all of the lids move up their rankings, or all of the containers do.
- A win says how many hints were taken. Asking twice without moving counts once, and `undo` doesn't give a hint back.
- The player may keep moving after a win, and may go to any level without one.
- `new` and `next` deal with the next seed, and can't be undone. At the last level, `next` stays there. A level and a seed always give the same cupboard.
- Commands ignore case, and a comma counts as a space. Any start of a name will do, a container's name is its first word, and either partner may come first. An empty line shows the cupboard.
- Among the names in a move, `put`, `the`, `lid`, `on`, `and` and any container's second word are skipped. Any other command is refused unless it's the whole line.
- Nothing is saved. The game exits with 0 at `quit` or the end of its input, and with 2 for a wrong option or unreadable input. If its output is lost, it plays on, and at the end says so and exits with 101. A closed pipe ends it at once, with 141.
