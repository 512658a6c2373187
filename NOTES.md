# Notes

## Rules that must always hold
1. Nothing has more than one partner.
2. A lid only ever sits on a container that it fits.
3. A lid and a container are reported as eloping when both strictly prefer each other to their present situation, and only then.
4. Every cupboard that I'm dealt can be won.
5. Any peaceful arrangement that meets the cook's demands wins, and nothing else does.
6. After a `propose`, a `circle` or a hint's circle of exchanges that isn't refused, nobody elopes.
7. If I keep following the hints, I win, and they peel no more lids than a best win needs. So if some win keeps all of my tape, I'm never asked to peel.
8. `circles` lists every open circle once, and nothing else, and a hint's circle is always among them.
9. I can always make par with `propose` and `circle` alone, and can never beat it that way.
10. Only a lid that's on a container is ever taped, and it never leaves that container while it's taped.
11. Nothing that I type ends the game but `quit`, `exit` or the end of my input.
12. `new` and `next` never deal the cupboard that I'm leaving. They take the first later seed whose deal differs from it in its lids, containers, rankings or demands. The order of the demands makes no difference, and nor do earlier deals.

## Other rules

### Cupboards
- A ranking has no ties, and a container ranks only the lids that fit it.
- Being single is worse than any partner that fits, so singles can elope. An arrangement may be peaceful, and may win, with something left over, as at levels 3 to 5.
- A demand is for a kind of lid on a container, for a pair to be kept apart, or for something to get one of its top choices. Being single meets only the second kind.
- The player may keep moving after a win, and needn't win to leave a level. At the last level, `next` stays there. A deal can't be undone.

### Typing
- Commands ignore case, and a comma counts as a space. Any start of a name will do, a side's too, a container's name is its first word, and either partner may come first. An empty line shows the cupboard.
- Among the names in a move, a `tape` or a `peel`, the words `put`, `the`, `lid`, `on`, `and` and any container's second word are skipped. Any other command is refused unless it's the whole line. A word that's no command, such as a lone `q`, gets the usual advice.

### Moves
- The pairs on one line are one move, made from left to right. If any is refused, none is made.
- A `swap` is refused unless its lids are all different, each is on a container, and each fits the next one's.
- `propose` works from any arrangement.
- Moves go on counting after a win. A move that changes nothing doesn't count, and nor does `undo`.
- A win says how the moves compare with par. Pairing by hand can beat it.
- While no lid is on anything, one line says that all who fit would elope, in place of listing them.

### Circles
- A circle is open if it leads to another peace, with no third peace between the two. A peace is between them if every lid ranks its container there between its two containers in them, ends included. Singles take no part.
- `circles` lists the open circles of any peace, even a win, and even those that tape would refuse. Each begins with its alphabetically first lid, and each lid takes the next one's container. Those in which the lids move up come first, then the others, each group alphabetically by first lid. They're numbered from 1.
- A listed circle that would pass 80 columns is wrapped after the last comma that fits, and goes on at the same indent. A heading stays on one line, however long.
- Under a circle, in the list or in a hint, come the demands that it would newly meet or newly break, in the cook's order, each by its first sentence.
- `circle 2` takes that circle of the present peace, whether or not they've been listed.
- Without peace, `circles`, and `circle` with a number, say to make peace first. Any other wrong line whose first word is `circle` or `propose` gets that command's advice, as does a number that isn't listed. A number is any run of digits, with or without a sign.

### Tape
- `tape` and `peel` name one lid as `lift` does, and are refused as it is for a wrong name or a loose lid. Otherwise they show the cupboard, even if nothing changed.
- While any lids are taped, one line above the cook's demands lists them alphabetically. Each deal starts with none.
- A move or an `undo` that tape stops is refused whole, naming the alphabetically first taped lid that it would leave off its container. Several pairs on a line are judged by where they end up. Every other refusal comes first.

### Hints
- Before there's peace, a hint's pair is from the nearest peace among those that keep every taped lid that some one best win keeps. An arrangement keeps a taped lid if it has that lid on the container that it's taped to.
- In a peace, a hint shows the gentlest circle toward the nearest best win, which is the one that moves its lids the fewest places in their rankings. A tie goes by the order of the peaces that the circles lead to, and not by the list's. Peaces are in alphabetical order of the first lid's container, then the second's, and so on.
- A hint to peel names the lid that tape's refusal of that pair or circle would name. `follow` peels it, or asks for a new hint if it's no longer taped.
- `follow` does what the last hint said, until the lids next move. A hint outlasts `tape` and `peel`, but tape that was put on after it refuses its move like any other.
- A win says how many hints were taken. Only `hint` counts as one.

### Ending
- Nothing is saved. The exit code is 0, or 2 for a wrong option or unreadable input. If the game's output is lost, it plays on, and at the end says so and exits with 101. A closed pipe ends it at once, with 141.
