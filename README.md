# The Lids Want a Divorce

A matching puzzle for the terminal. Every lid has ranked the containers that it fits, and every container has ranked those lids. Pair them up so that no two would rather run off together, and so that the cook gets what the cook demands. There are six levels, from three lids to nine, and each deals as many cupboards as you like.

    stet build
    tmp/main                      # a fresh cupboard, at level 1
    tmp/main --level 1 --seed 1   # the cupboard below

Type `bamboo soup` to put a lid on a container. First letters will do, so `b r, e s, i l` gives this, with each partner in brackets:

    == Level 1: The Student Shelf (seed 1) == moves 1, par 2
    LIDS, and the containers that they fit, favorite first
      bamboo   airtight              soup lunch [rice]
      elastic  airtight, clear       rice [soup] lunch
      iron     leakproof, heatproof  [lunch] rice soup
    CONTAINERS, and the lids that fit them, favorite first
      lunch box  elastic bamboo [iron]
      rice pan   [bamboo] iron elastic
      soup tub   iron [elastic] bamboo
    THE COOK DEMANDS
      [ ] Keep the rice pan covered by something heatproof.
    ELOPING, since both would be happier
      bamboo would steam off with lunch.

`b s, e r` makes peace. So do `propose lids` and `propose containers`, which make the peace that's best for that side. But the cook isn't satisfied. After `propose lids`, `circles` lists the ways to a neighboring peace, and `circle 1` takes the first:

    CIRCLES that keep the peace
      1. The containers move up:
         bamboo to lunch, iron to rice, elastic to soup
         meets: Keep the rice pan covered by something heatproof.
    Take one by its number, as in "circle 1".

Par is the fewest moves that win from the empty cupboard by `propose` and `circle` alone. If you're stuck, `hint` chooses for you, and `follow` does what it says:

    HINT: a circle of exchanges (circle 1)
      bamboo   takes the lunch box  from iron
      iron     takes the rice pan   from elastic
      elastic  takes the soup tub   from bamboo
      meets: Keep the rice pan covered by something heatproof.
    The containers move up, the lids make do, and still nobody elopes.
    Type "follow", or "swap bamboo iron elastic".

When you're sure of a lid, `tape bamboo` fixes it to its container until `peel bamboo`. Neither costs a move. `clear` leaves a taped lid on, and any other move or `undo` that would shift it is refused. Hints head for a *best* win, which is one that keeps as many of your taped lids as any win does. If other tape is in a hint's way, the hint says so, and `follow` then only peels it:

    HINT: the next step would move the bamboo lid, so peel its tape off first.
    Type "follow", or "peel bamboo".

The other commands are `lift`, `clear`, `undo`, `look`, `next`, `new` and `quit`, and `help` explains them. You can also type `exit` for `quit`, and `?` for `help`.

## How sure it is
A peace is an arrangement in which nobody would elope.

**Proved,** for every cupboard and arrangement:

*The rules*
- Nothing has more than one partner, and a lid only ever sits on a container that it fits.
- A lid and a container are found to be eloping exactly when both strictly prefer each other to their present situation.
- An arrangement is judged a win exactly when it's a peace that meets all of the demands.

*Moves*
- The move that was read is the move that's made, and a line that's refused changes nothing. A pairing that fits is refused only if it would move a taped lid.
- Each move that changes something counts one. `undo` takes back just the last such move, and doesn't lower the count of moves or of hints.
- No line ends the game unless it's `quit` or `exit`, once it's been put in lower case and its commas made spaces.
- Only `new` and `next` change the cupboard. They deal the level asked for, and start both counts at 0. They take the first later seed whose deal differs from the one that you're leaving, in its lids, containers, rankings or demands. The game's level and seed are always those that dealt its cupboard.

*Tape*
- A lid never leaves its container while it's taped, and only a lid that's on a container is ever taped.
- `tape` and `peel` work on any lid that's on a container, and change nothing but its tape. Otherwise tape comes off only by `new` or `next`, or by following a hint to peel it.
- `clear` takes off just the lids that aren't taped. Tape refuses any other move, or an `undo`, exactly when a taped lid would end up off its container.

*Circles and par*
- The game finds every peace of a cupboard, once each.
- `propose` makes the peace in which everything on that side has the best partner that it has in any peace.
- In any peace, `circles` finds every circle that leads to a neighboring peace, once each, and nothing else. Two peaces are neighbors if no third lies between them in every lid's ranking.
- `circle` takes the circle with that number, and is refused only if there's no peace, no such number or tape in the way. After a `propose` or a `circle` that isn't refused, nobody elopes.
- From the empty cupboard, with no tape in the way, par can be made with `propose` and `circle` alone, and can't be beaten that way.

*Hints*
- There's always a hint until you've won, and it can be followed when it's given. Only the first since the lids last moved is counted.
- Each hint goes by the tape as it is when you ask.
- Before there's peace, a hint names a new pair that fits. After that, it's one of the circles that `circles` finds. Either the lids in it all move up their rankings and the containers down, or the other way around.
- If tape is in the way of that pair or circle, the hint is instead to peel a lid that it would move, and that some best win doesn't keep. If some win keeps all of your tape, you're never asked to peel.
- If you keep following the hints, and peel when they say so, you win, from any point in any game. No win could have been reached with fewer lids peeled.

Apart from the one about `quit` and `exit`, these proofs begin once a line has been read as a command. They all stop before the answer is put into words. They suppose that the game doesn't crash or run out of memory, and that you take fewer than 2^63 hints and 2^63 moves.

**Checked on every deal.** The dealer throws away cupboards until one passes, and it's proved that any which passes has all of these:
- It can be won, by just one or two arrangements.
- Every demand matters: without it, another peace would win.
- Neither the peace that's best for the lids nor the one that's best for the containers wins.
- It has a soup tub, and everything in it has at least two choices. Everything ranks just what it fits, once each.
- It has its level's number of demands, and at least its level's number of peaces.

**Only tested:**
- Commands are read rightly, and the screen says what was found. A referee plays whole games, and judges them from the printed text and its own record of what it typed.
- No word is a command unless this page gives it.
- The order of the circles, that each begins with its alphabetically first lid, which side is said to move up, the demands under each, the number in a hint, and wrapping a circle at 80 columns.
- Which of several helpful pairs or circles a hint chooses.
- The line that lists the taped lids, that a refusal or a hint names the alphabetically first one in the way, and that other refusals come before the tape's.
- No line crashes the game. That's proved only of choosing a hint and following it, and not of printing it.
- Dealing a cupboard, finding one that differs from the last and finding its par always finish, and the cupboard has as many lids and containers as the level says.
- A level and a seed always give the same cupboard.
- The options, exiting after `quit`, the exit codes, and that each answer arrives at once.
