# The Lids Want a Divorce

This is a matching puzzle for the terminal. Every lid in a cupboard has ranked the containers that it fits, and every container has ranked those lids. Your job is to pair them up.

A lid and a container *elope* if each would rather have the other than what it has now. An arrangement in which nobody would elope is called a *peace*. A cupboard has several peaces, and you win by finding one that also meets the cook's demands. There are six levels, from three lids to nine, and each deals as many cupboards as you like.

## A game from start to finish
Build the game, and start it with a level and a seed. Without those options, it deals a fresh cupboard at level 1.

```sh
stet build
tmp/main --level 1 --seed 1
```

It prints the help and the empty cupboard. Then type each line below that follows a `>`, in order.

You put a lid on a container by naming both, as in `bamboo rice`. First letters will do, and one line can make several pairs. Each partner is shown in brackets.

```text
> b r, e s, i l
== Level 1: The Student Shelf (seed 1) == moves 1, par 2
LIDS, and the containers that they fit, favorite first
  bamboo   airtight              soup lunch [rice]
  elastic  airtight, clear       rice [soup] lunch
  iron     leakproof, heatproof  [lunch] rice soup
CONTAINERS, and the lids that fit them, favorite first
  lunch box  elastic bamboo [iron]
  rice pan   [bamboo] iron elastic
  soup tub   iron [elastic] bamboo
THE COOK DEMANDS
  [ ] Keep the rice pan covered by something heatproof.
ELOPING, since both would be happier
  bamboo would steam off with lunch.
```

Bamboo likes the lunch box better than its rice pan, and the lunch box likes bamboo better than iron, so those two would elope. Another try makes peace, but doesn't satisfy the cook.

```text
> b s, e r
== Level 1: The Student Shelf (seed 1) == moves 2, par 2
LIDS, and the containers that they fit, favorite first
  bamboo   airtight              [soup] lunch rice
  elastic  airtight, clear       [rice] soup lunch
  iron     leakproof, heatproof  [lunch] rice soup
CONTAINERS, and the lids that fit them, favorite first
  lunch box  elastic bamboo [iron]
  rice pan   bamboo iron [elastic]
  soup tub   iron elastic [bamboo]
THE COOK DEMANDS
  [ ] Keep the rice pan covered by something heatproof.
PEACE: nobody would elope. But the cook is still tapping a spoon.
```

A *circle* of exchanges leads from one peace to another. You could take this one by typing `circle 1`.

```text
> circles
CIRCLES that keep the peace
  1. The containers move up:
     bamboo to lunch, iron to rice, elastic to soup
     meets: Keep the rice pan covered by something heatproof.
Take one by its number, as in "circle 1".
```

Suppose instead that you feel sure of bamboo, so you tape it down, and then ask for a hint. The tape turns out to be in the way, and `follow` peels it off.

```text
> tape bamboo
== Level 1: The Student Shelf (seed 1) == moves 2, par 2
LIDS, and the containers that they fit, favorite first
  bamboo   airtight              [soup] lunch rice
  elastic  airtight, clear       [rice] soup lunch
  iron     leakproof, heatproof  [lunch] rice soup
CONTAINERS, and the lids that fit them, favorite first
  lunch box  elastic bamboo [iron]
  rice pan   bamboo iron [elastic]
  soup tub   iron elastic [bamboo]
TAPED DOWN: bamboo
THE COOK DEMANDS
  [ ] Keep the rice pan covered by something heatproof.
PEACE: nobody would elope. But the cook is still tapping a spoon.
> hint
HINT: the next step would move the bamboo lid, so peel its tape off first.
Type "follow", or "peel bamboo".
> follow
== Level 1: The Student Shelf (seed 1) == moves 2, par 2
LIDS, and the containers that they fit, favorite first
  bamboo   airtight              [soup] lunch rice
  elastic  airtight, clear       [rice] soup lunch
  iron     leakproof, heatproof  [lunch] rice soup
CONTAINERS, and the lids that fit them, favorite first
  lunch box  elastic bamboo [iron]
  rice pan   bamboo iron [elastic]
  soup tub   iron elastic [bamboo]
THE COOK DEMANDS
  [ ] Keep the rice pan covered by something heatproof.
PEACE: nobody would elope. But the cook is still tapping a spoon.
```

The next hint shows the circle, and following it wins.

```text
> hint
HINT: a circle of exchanges (circle 1)
  bamboo   takes the lunch box  from iron
  iron     takes the rice pan   from elastic
  elastic  takes the soup tub   from bamboo
  meets: Keep the rice pan covered by something heatproof.
The containers move up, the lids make do, and still nobody elopes.
Type "follow", or "swap bamboo iron elastic".
> follow
== Level 1: The Student Shelf (seed 1) == moves 3, par 2
LIDS, and the containers that they fit, favorite first
  bamboo   airtight              soup [lunch] rice
  elastic  airtight, clear       rice [soup] lunch
  iron     leakproof, heatproof  lunch [rice] soup
CONTAINERS, and the lids that fit them, favorite first
  lunch box  elastic [bamboo] iron
  rice pan   bamboo [iron] elastic
  soup tub   iron [elastic] bamboo
THE COOK DEMANDS
  [x] Keep the rice pan covered by something heatproof.
YOU WIN, with 1 hint! Nobody wants a divorce, and dinner is served.
That took 3 moves: 1 over par.
Type "next" for The Newlyweds' Drawer.
```

## Commands
| Type | What it does |
|-|-|
| `amber soup` | It puts a lid on a container, and leaves their old partners single. |
| `swap amber cork foil` | Each lid takes the next one's container, and the last takes the first's. |
| `lift amber` | It takes a lid off. |
| `clear` | It takes off every lid that isn't taped. |
| `propose lids`, `propose containers` | It makes the peace that's best for that side. |
| `circles`, `circle 2` | The first lists the circles that lead to a neighboring peace, and the second takes one. |
| `tape amber`, `peel amber` | The first fixes a lid to its container, and the second frees it. |
| `hint`, `follow` | The first suggests a step, and the second does what it said. |
| `undo` | It takes back the last move. |
| `look` | It shows the cupboard again. |
| `next`, `new`, `new 3` | They deal another cupboard, at the next level, this one or the one that you name. |
| `help` or `?` | It explains the commands. |
| `quit` or `exit` | It ends the game. |

**Par** is the fewest moves that win from the empty cupboard by `propose` and `circle` alone, starting from whichever side is better.

**Tape** costs no move to put on or peel off. Any move or `undo` that would shift a taped lid is refused, but tape doesn't stop a win or a deal. Hints head for a *best win*, which is one that keeps as many of your taped lids as any win does.

## How sure it is
The game's main rules are proved, for every cupboard and arrangement. Reading what you type and wording the answers are, with one exception, only tested. `stet prove` checks the proofs, and `stet test --scripts` runs the tests.

### What is proved
**The rules are applied rightly.** Nothing has more than one partner, and a lid only sits on a container that it fits. A lid and a container are found to be eloping exactly when both strictly prefer each other to their present situation. An arrangement is judged a win exactly when it's a peace that meets all of the demands.

**A move does just what was asked.** A refused line changes nothing, and a pairing that fits is refused only for tape. Each move that changes something counts one. `undo` takes back just the last such move, and lowers neither the count of moves nor that of hints.

**You don't lose a game by accident.** No line ends it but `quit` or `exit`, whatever its capitals or commas. Only `new` and `next` change the cupboard. They deal the level that you asked for, from the first later seed whose deal differs, and start both counts at 0. The game's level and seed are always those that dealt its cupboard.

**Tape holds.** Only a lid that's on a container can be taped, and it stays there until it's peeled or you deal again. `tape` and `peel` work on any such lid, and change nothing but its tape. `clear` takes off just the other lids. Tape refuses any other move, or an `undo`, exactly when a taped lid would end up off its container.

**Circles and par are right.** The game finds every peace once. `propose` gives everything on that side the best partner that it has in any peace. `circles` finds each circle to a neighboring peace once, and nothing else, where neighbors have no third peace between them in every lid's ranking. `circle` takes the one that you name, unless there's no peace, no such number or tape in the way. After a `propose` or a `circle` that isn't refused, nobody elopes. From the empty cupboard, with no tape in the way, those two moves can make par and can't beat it.

**Hints help.** Until you've won there's always one, which goes by the tape as it is then, and can be followed at once. Only the first since the lids last moved is counted. Before there's peace, it names a new pair that fits. After that it's a listed circle, in which one side all move up their rankings and the other side down. If tape is in its way, it asks you instead to peel a lid that it would move, and that some best win doesn't keep.

**Following the hints wins,** from any point in any game, and no win could have been reached with fewer lids peeled. If some win keeps all of your tape, you're never asked to peel.

Apart from the one about `quit` and `exit`, these proofs begin once a line has been read as a command. They all stop before the answer is put into words. They suppose that the game doesn't crash or run out of memory, and that you take fewer than 2^63 hints and 2^63 moves.

### What is checked on every deal
The dealer throws cupboards away until one passes its checks, and it's proved that any which passes is a fair puzzle. It has one or two wins, and neither side's best peace is among them. Every demand matters, since another peace would win without it. It has its level's number of demands, at least its level's number of peaces, and a soup tub. Everything in it has at least two choices, and ranks just what it fits, once each.

### What is only tested
- Commands are read rightly, and no other word acts as one. The screen says what was found, with the circles' order, numbers and wording, and the first taped lid that's in the way. A refusal gives the right reason. For most of this, a referee plays whole games, and judges them from the printed text and its own record of what it typed.
- A hint chooses the right one of several helpful pairs or circles.
- No line crashes the game. That's proved only of finding the circles, and of choosing and following a hint.
- Dealing always finishes, including finding par and a deal that differs from the last. A cupboard has as many lids and containers as its level says, and a level and a seed always give the same one.
- The options and exit codes work, the program exits after `quit`, and each answer arrives at once.
- The game above runs as shown.

[NOTES.md](NOTES.md) has the rules that must always hold, and the finer points of play.
