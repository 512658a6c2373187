// Sittings in which the lids are moved by hand, and the help that explains how.
import ../view
import ./replay { expect_transcript }

test "the help explains par and each command" {
  expect view.help == """
    Pair the lids with containers so that nobody elopes and the cook is satisfied.
    A lid and a container elope if each ranks the other ahead of its [partner].
    Anything that's single will take whatever fits. Something may be left over.
    Par is the fewest moves that win by "propose" and "circle" alone.

      amber soup     put a lid on a container, leaving their old partners single
      a s, c j       the same, by first letters, and several at once
      swap a c f     each lid takes the next one's container, in a circle
      lift amber     take a lid off
      tape amber     keep a lid where it is, until you "peel amber"
      clear          take all the lids off, unless they're taped
      propose lids   make the peace that's best for the lids, or for the containers
      circles        list the circles of exchanges that keep the peace
      circle 2       take one of them
      undo           take back a move
      hint           show a step toward peace, or from there, a circle of exchanges
      follow         do what the hint said
      look           show the cupboard again
      next           go on to the next level
      new, new 3     open another cupboard, at this level or any from 1 to 6
      help, quit
    """
}

test "a move can be a sentence, and an empty line shows the cupboard" {
  expect_transcript(:student, """
    > Put the bamboo lid on the soup tub
    == Level 1: The Student Shelf (seed 1) == moves 1, par 2
    LIDS [soup]
      [ ] Keep the rice pan covered by something heatproof.
    ELOPING, since both would be happier
      elastic would twang away with lunch, rice or soup.
      iron would clank off with lunch, rice or soup.
    > rice pan, ELA and i l
    == Level 1: The Student Shelf (seed 1) == moves 2, par 2
    LIDS [soup] [rice] [lunch]
      [ ] Keep the rice pan covered by something heatproof.
    PEACE: nobody would elope. But the cook is still tapping a spoon.
    > put the clear lid on the jar
    Name a lid and a container, as in "amber soup", or type "help".
    > b s e
    Name a lid and a container, as in "amber soup", or type "help".
    > lift the iron lid
    == Level 1: The Student Shelf (seed 1) == moves 3, par 2
    LIDS [soup] [rice]
      [ ] Keep the rice pan covered by something heatproof.
    ELOPING, since both would be happier
      iron would clank off with lunch, rice or soup.
    >
    == Level 1: The Student Shelf (seed 1) == moves 3, par 2
    LIDS [soup] [rice]
      [ ] Keep the rice pan covered by something heatproof.
    ELOPING, since both would be happier
      iron would clank off with lunch, rice or soup.
    > lunch iron
    == Level 1: The Student Shelf (seed 1) == moves 4, par 2
    LIDS [soup] [rice] [lunch]
      [ ] Keep the rice pan covered by something heatproof.
    PEACE: nobody would elope. But the cook is still tapping a spoon.
    > swap bamboo, iron and elastic
    == Level 1: The Student Shelf (seed 1) == moves 5, par 2
    LIDS [lunch] [soup] [rice]
      [x] Keep the rice pan covered by something heatproof.
    YOU WIN, with no hints! Nobody wants a divorce, and dinner is served.
    That took 5 moves: 3 over par.
    Type "next" for The Newlyweds' Drawer.
    """)
}

test "each wrong swap or pair is refused for its own reason" {
  expect_transcript(:office, """
    > propose lids
    == Level 3: The Office Kitchen (seed 1) == moves 1, par 3
    LIDS [tea] [mystery] [pie] [rice] [soup]
      [x] Keep the soup tub covered by something leakproof.
      [ ] Give the rice pan one of its top 2. It's been burned before.
    PEACE: nobody would elope. But the cook is still tapping a spoon.
    > swap amber
    Name two or more lids, as in "swap amber cork".
    > swap amber soup
    Name two or more lids, as in "swap amber cork".
    > swap a f a
    The amber lid can only be in a circle once.
    > swap amber cork
    There's no cork lid in this cupboard.
    > swap amber bamboo
    The bamboo lid isn't on anything.
    > amber soup, foil jam
    There's no jam jar in this cupboard.
    > bamboo soup
    == Level 3: The Office Kitchen (seed 1) == moves 2, par 3
    LIDS [tea] [soup] [mystery] [pie] [rice]
      [ ] Keep the soup tub covered by something leakproof.
      [ ] Give the rice pan one of its top 2. It's been burned before.
    ELOPING, since both would be happier
      iron would clank off with mystery, pie, rice or soup.
    > swap bamboo glass
    The bamboo lid doesn't fit the pie dish, however hard you press.
    > look
    == Level 3: The Office Kitchen (seed 1) == moves 2, par 3
    LIDS [tea] [soup] [mystery] [pie] [rice]
      [ ] Keep the soup tub covered by something leakproof.
      [ ] Give the rice pan one of its top 2. It's been burned before.
    ELOPING, since both would be happier
      iron would clank off with mystery, pie, rice or soup.
    """)
}

test "nine pairs on a line are one move" {
  expect_transcript(:grandmother, """
    > a r, b k, c p, d s, e j, f t, g m, h l, i n
    == Level 6: Grandmother's Pantry (seed 1) == moves 1, par 4
    LIDS [rice] [kimchi] [pie] [soup] [jam] [tea] [mystery] [lunch] [noodle]
      [x] Keep the noodle bowl covered by something heatproof.
      [x] Give the dented lid its first choice. It took a fall for us.
      [x] Keep the amber lid off the tea tin. It used to be colorless.
      [x] Keep the foil lid off the kimchi crock. Sparks flew, in the microwave.
    YOU WIN, with no hints! Nobody wants a divorce, and dinner is served.
    That took 1 move: 3 under par.
    That was the last level. Type "new" for another cupboard, or "quit".
    > lift a
    == Level 6: Grandmother's Pantry (seed 1) == moves 2, par 4
    LIDS [kimchi] [pie] [soup] [jam] [tea] [mystery] [lunch] [noodle]
      [x] Keep the noodle bowl covered by something heatproof.
      [x] Give the dented lid its first choice. It took a fall for us.
      [x] Keep the amber lid off the tea tin. It used to be colorless.
      [x] Keep the foil lid off the kimchi crock. Sparks flew, in the microwave.
    ELOPING, since both would be happier
      amber would run off with lunch, mystery, rice or soup.
      bamboo would steam off with rice.
      cork would pop out with rice.
    > undo
    == Level 6: Grandmother's Pantry (seed 1) == moves 2, par 4
    LIDS [rice] [kimchi] [pie] [soup] [jam] [tea] [mystery] [lunch] [noodle]
      [x] Keep the noodle bowl covered by something heatproof.
      [x] Give the dented lid its first choice. It took a fall for us.
      [x] Keep the amber lid off the tea tin. It used to be colorless.
      [x] Keep the foil lid off the kimchi crock. Sparks flew, in the microwave.
    YOU WIN, with no hints! Nobody wants a divorce, and dinner is served.
    That took 2 moves: 2 under par.
    That was the last level. Type "new" for another cupboard, or "quit".
    > exit
    You close the cupboard. Not a rattle.
    """)
}
