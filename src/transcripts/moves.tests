// Sittings in which the lids are moved by hand, and the help that explains how.
import ../commands

test "the help explains par and each command" {
  expect commands.help == """
    Pair the lids with containers so that nobody elopes and the cook is satisfied.
    A lid and a container elope if each ranks the other ahead of its [partner].
    Anything that's single will take whatever fits. Something may be left over.
    Par is the fewest moves that win by "propose" and "circle" alone.

      amber soup     put a lid on a container, leaving their old partners single
      a s, c j       the same, by first letters, and several at once
      swap a c f     each lid takes the next one's container, in a circle
      lift amber     take a lid off
      tape amber     keep a lid where it is, until you "peel amber"
      clear          take all the lids off, unless they're taped
      propose lids   make the peace that's best for the lids, or for the containers
      circles        list the circles of exchanges that keep the peace
      circle 2       take one of them
      undo           take back a move
      hint           show a step toward peace, or from there, a circle of exchanges
      follow         do what the hint said
      look           show the cupboard again
      next           go on to the next level
      new, new 3     open another cupboard, at this level or any from 1 to 6
      help, quit
    """
}
