# Notes

## Open questions
- Does rule 13 cover input that can't be read, or output that has nowhere to go? I took it to be about what's typed, so those still end the game, as the last line below says.

## Rules that must always hold
1. Nothing has more than one partner.
2. A lid only ever sits on a container that it fits.
3. A lid and a container are reported as eloping when both strictly prefer each other to their present situation, and only then.
4. Every cupboard that I'm dealt can be won.
5. Any peaceful arrangement that meets the cook's demands wins, and nothing else does.
6. A hint's circle of exchanges never breaks the peace.
7. If I keep following the hints, I win, and they peel no more lids than a best win needs. So if some win keeps all of my tape, I'm never asked to peel.
8. `circles` lists every open circle once, and nothing else, and a hint's circle is always among them.
9. After a `propose` or a `circle` that isn't refused, nobody elopes.
10. I can always make par with `propose` and `circle` alone, and can never beat it that way.
11. A lid never leaves its container while it's taped.
12. Only a lid that's on a container is ever taped.
13. Only `quit`, `exit` or the end of my input ends the game.
14. `new` and `next` never deal the cupboard that I'm leaving.

## Other rules
- A ranking has no ties, and a container ranks only the lids that fit it.
- Being single is worse than any partner that fits, so singles can elope. An arrangement may be peaceful, and may win, with something left over, as at levels 3 to 5.
- While no lid is on anything, one line says that all who fit would elope, in place of listing them.
- A new pair leaves both old partners single.
- The pairs on one line are one move, made from left to right. If any is refused, none is made.
- A `swap` is refused unless its lids are all different, each is on a container, and each fits the next one's.
- `propose lids` and `propose containers` make, from any arrangement, the peace in which everything on that side has the best partner that it has in any peace.
- A circle is open if it leads to another peace, with no third peace between the two. A peace is between them if every lid ranks its container there between its two containers in them, ends included. Singles take no part.
- `circles` lists the open circles of any peace, even a win, and even those that tape would refuse. Each begins with its alphabetically first lid, and each lid takes the next one's container. Those in which the lids move up come first, then the others, each group alphabetically by first lid. They're numbered from 1.
- A listed circle that would pass 80 columns is wrapped after the last comma that fits, and goes on at the same indent. A heading stays on one line, however long.
- Under a circle, in the list or in a hint, come the demands that it would newly meet or newly break, in the cook's order, each by its first sentence.
- `circle 2` takes that circle of the present peace, whether or not they've been listed.
- Without peace, `circles`, and `circle` with a number, say to make peace first. Any other wrong line whose first word is `circle` or `propose` gets that command's advice, as does a number that isn't listed. A number is any run of digits, with or without a sign.
- `propose`, `circles` and `circle` don't count as hints.
- An arrangement keeps a taped lid if it has that lid on the container that it's taped to. A win is best if no other win keeps more taped lids.
- Before there's peace, a hint names one pair of the nearest peace among those that keep every taped lid that some one best win keeps. After that it shows a circle toward the nearest best win, with its number in the list.
- If tape would still refuse that pair or circle, and no sooner, the hint asks instead for the lid that the refusal would name to be peeled. `follow` peels it, or asks for a new hint if it's no longer taped.
- Each `hint` goes by the tape as it is then, so asking again after `tape` or `peel` may give another. `follow` does what the last one said.
- A hint can be followed only until the lids next move. It outlasts `tape` and `peel`, but tape that was put on after the hint refuses its move like any other.
- `tape amber` fixes that lid to its container, and `peel amber` frees it. Both name one lid as `lift` does, and are refused as it is for a wrong name or a loose lid. Otherwise they show the cupboard, even if nothing changed. Neither counts as a move, or is a step for `undo`.
- While any lids are taped, one line above the cook's demands lists them alphabetically. Tape doesn't stop a win, or a deal. Each deal starts with none.
- `clear` takes off only the lids that aren't taped.
- Any other move, or an `undo`, that would leave a taped lid off its container is refused whole, naming the alphabetically first such lid. Several pairs on a line are judged by where they end up. Every other refusal comes first.
- Every move that changes something counts one, whatever its command, even after a win. A move that changes nothing doesn't count, and isn't a step for `undo`. `undo` neither counts nor gives a move back. Each deal starts at 0.
- Par is the fewest moves that win from the empty cupboard by `propose` and `circle` alone, starting from whichever side is better. The heading shows the moves and par, and a win says how they compare. Pairing by hand can beat par.
- A demand is for a kind of lid on a container, for a pair to be kept apart, or for something to get one of its top choices. Being single meets only the second kind.
- Every cupboard has a soup tub, and everything in it has at least two choices.
- Every demand matters: without it, some other peaceful arrangement would win. The peace that's best for the lids never wins, and nor does the one that's best for the containers.
- In a hint's circle, either all of the lids move up their rankings, or all of the containers do.
- A win says how many hints were taken. Asking twice without moving counts once, even with a `tape` or a `peel` between, and `undo` doesn't give a hint back.
- The player may keep moving after a win, and may go to any level without one.
- `new` and `next` take the first later seed whose deal differs from the one being left, in its lids, containers, rankings or demands. The order of the demands makes no difference, and nor do earlier deals. They can't be undone. At the last level, `next` stays there. A level and a seed always give the same cupboard.
- The commands are those in the help, with `exit` for `quit` and `?` for `help`. No other word acts as one, so a lone `q` changes nothing, and gets the usual advice.
- Commands ignore case, and a comma counts as a space. Any start of a name will do, a side's too, a container's name is its first word, and either partner may come first. An empty line shows the cupboard.
- Among the names in a move, a `tape` or a `peel`, the words `put`, `the`, `lid`, `on`, `and` and any container's second word are skipped. Any other command is refused unless it's the whole line.
- Nothing is saved. The game exits with 0 at `quit`, `exit` or the end of its input, and with 2 for a wrong option or unreadable input. If its output is lost, it plays on, and at the end says so and exits with 101. A closed pipe ends it at once, with 141.
