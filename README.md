# The Lids Want a Divorce

A matching puzzle for the terminal. Every lid has ranked the containers that it fits, and every container has ranked those lids. Pair them up so that no two would rather run off together, and so that the cook gets what the cook demands. There are six levels, from three lids to nine, and each deals as many cupboards as you like.

    stet build
    tmp/main                      # a fresh cupboard, at level 1
    tmp/main --level 1 --seed 1   # the cupboard below

Type `bamboo soup` to put a lid on a container. First letters will do, so `b r, e s, i l` gives this, with each partner in brackets:

    == Level 1: The Student Shelf (seed 1) ==
    LIDS, and the containers that they fit, favorite first
      bamboo   airtight              soup lunch [rice]
      elastic  airtight, clear       rice [soup] lunch
      iron     leakproof, heatproof  [lunch] rice soup
    CONTAINERS, and the lids that fit them, favorite first
      lunch box  elastic bamboo [iron]
      rice pan   [bamboo] iron elastic
      soup tub   iron [elastic] bamboo
    THE COOK DEMANDS
      [ ] Keep the rice pan covered by something heatproof.
    ELOPING, since both would be happier
      bamboo would steam off with lunch.

`b s, e r` makes peace, but the cook isn't satisfied. From there, `hint` shows a way to another peace, and `follow` takes it:

    HINT: a circle of exchanges
      bamboo   takes the lunch box  from iron
      iron     takes the rice pan   from elastic
      elastic  takes the soup tub   from bamboo
    The containers move up, the lids make do, and still nobody elopes.
    Type "follow", or "swap bamboo iron elastic".

The other commands are `lift`, `clear`, `undo`, `look`, `next`, `new` and `quit`, and `help` explains them.

## How sure it is
**Proved,** for every cupboard and arrangement:
- Nothing has more than one partner.
- A lid only ever sits on a container that it fits, and a pairing that fits is never refused.
- A lid and a container are found to be eloping exactly when both strictly prefer each other to their present situation.
- An arrangement is judged a win exactly when it's peaceful and meets all of the demands.

**Checked as it runs,** with a proof that the check is never skipped:
- Each cupboard has a winning arrangement, before it's dealt.
- Each circle of exchanges leads from peace to peace, before it's shown.

**Only tested:**
- Commands are read rightly, and the screen says what was found. A referee plays whole games, and judges them from the printed text alone.
- Dealing always finds a cupboard, with one or two solutions.
- There's always a hint until you've won, and following the hints wins.
