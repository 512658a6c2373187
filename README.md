# The Lids Want a Divorce

A matching puzzle for the terminal. Every lid has ranked the containers that it fits, and every container has ranked those lids. Pair them up so that no two would rather run off together, and so that the cook gets what the cook demands. There are six levels, from three lids to nine, and each deals as many cupboards as you like.

    stet build
    tmp/main                      # a fresh cupboard, at level 1
    tmp/main --level 1 --seed 1   # the cupboard below

Type `bamboo soup` to put a lid on a container. First letters will do, so `b r, e s, i l` gives this, with each partner in brackets:

    == Level 1: The Student Shelf (seed 1) ==
    LIDS, and the containers that they fit, favorite first
      bamboo   airtight              soup lunch [rice]
      elastic  airtight, clear       rice [soup] lunch
      iron     leakproof, heatproof  [lunch] rice soup
    CONTAINERS, and the lids that fit them, favorite first
      lunch box  elastic bamboo [iron]
      rice pan   [bamboo] iron elastic
      soup tub   iron [elastic] bamboo
    THE COOK DEMANDS
      [ ] Keep the rice pan covered by something heatproof.
    ELOPING, since both would be happier
      bamboo would steam off with lunch.

`b s, e r` makes peace, but the cook isn't satisfied. From there, `hint` shows a way to another peace, and `follow` takes it:

    HINT: a circle of exchanges
      bamboo   takes the lunch box  from iron
      iron     takes the rice pan   from elastic
      elastic  takes the soup tub   from bamboo
    The containers move up, the lids make do, and still nobody elopes.
    Type "follow", or "swap bamboo iron elastic".

The other commands are `lift`, `clear`, `undo`, `look`, `next`, `new` and `quit`, and `help` explains them.

## How sure it is
**Proved,** for every cupboard and arrangement:
- Nothing has more than one partner.
- A lid only ever sits on a container that it fits, and a pairing that fits is never refused.
- A lid and a container are found to be eloping exactly when both strictly prefer each other to their present situation.
- An arrangement is judged a win exactly when it's peaceful and meets all of the demands.
- The move that was read is the move that's made, and a line that's refused changes nothing. `undo` takes back just the last move that changed something. Each new hint counts once.
- Only `quit` ends the sitting, and only `new` and `next` change the puzzle. They deal the level asked for with the next seed, and the game's level and seed are always those that deal its puzzle.
- The search finds every peaceful arrangement, once each.
- There's always a hint until you've won, and it can be followed. Before there's peace, it names a new pair that fits. After that, it's a circle of two or more lids that keeps the peace, and moves all of one side in it up their rankings and the other side down.
- If you keep following the hints, you win, from any point in any game.

These proofs begin once a line has been read as a command, and stop before the answer is put into words. They suppose that memory doesn't run out, and that you take fewer than 2^63 hints.

**Checked on every deal.** The dealer throws away cupboards until one passes, and it's proved that any which passes has all of these:
- It has one or two solutions.
- Every demand matters, and neither the peace that's best for the lids nor the one that's best for the containers wins.
- It has a soup tub, and everything in it has at least two choices. Everything ranks just what it fits, once each.
- It has its level's number of demands, and at least its level's number of peaceful arrangements.

**Only tested:**
- Commands are read rightly, and the screen says what was found. A referee plays whole games, and judges them from the printed text and its own record of what it typed.
- No line crashes the game. That's proved only of finding a hint and following it.
- Dealing ends, with as many lids and containers as the level says.
- A level and a seed always give the same cupboard.
- The options, exiting after `quit`, the exit codes, and that each answer arrives at once.
