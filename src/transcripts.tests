// Whole sittings, in the owner's words. A line that starts with ">" is typed. A screen's two tables
// are cut down to the lids' partners, from the top.
import ./commands
import ./transcripts/replay { expect_transcript }

test "the help explains par and each command" {
  expect commands.help == """
    Pair the lids with containers so that nobody elopes and the cook is satisfied.
    A lid and a container elope if each ranks the other ahead of its [partner].
    Anything that's single will take whatever fits. Something may be left over.
    Par is the fewest moves that win by "propose" and "circle" alone.

      amber soup     put a lid on a container, leaving their old partners single
      a s, c j       the same, by first letters, and several at once
      swap a c f     each lid takes the next one's container, in a circle
      lift amber     take a lid off
      tape amber     keep a lid where it is, until you "peel amber"
      clear          take all the lids off, unless they're taped
      propose lids   make the peace that's best for the lids, or for the containers
      circles        list the circles of exchanges that keep the peace
      circle 2       take one of them
      undo           take back a move
      hint           show a step toward peace, or from there, a circle of exchanges
      follow         do what the hint said
      look           show the cupboard again
      next           go on to the next level
      new, new 3     open another cupboard, at this level or any from 1 to 6
      help, quit
    """
}

test "a hint has its number, and outlasts what moves nothing" {
  expect_transcript(:office, """
    > look
    == Level 3: The Office Kitchen (seed 1) == moves 0, par 3
    LIDS
      [ ] Keep the soup tub covered by something leakproof.
      [ ] Give the rice pan one of its top 2. It's been burned before.
    ELOPING: everyone is single, so any two that fit would run off together.
    > propose c
    == Level 3: The Office Kitchen (seed 1) == moves 1, par 3
    LIDS [pie] [soup] [tea] [mystery] [rice]
      [ ] Keep the soup tub covered by something leakproof.
      [x] Give the rice pan one of its top 2. It's been burned before.
    PEACE: nobody would elope. But the cook is still tapping a spoon.
    > hint
    HINT: a circle of exchanges (circle 1)
      amber   takes the mystery pot  from hinged
      hinged  takes the pie dish     from amber
    The lids move up, the containers make do, and still nobody elopes.
    Type "follow", or "swap amber hinged".
    > circles
    CIRCLES that keep the peace
      1. The lids move up:
         amber to mystery, hinged to pie
    Take one by its number, as in "circle 1".
    > propose c
    == Level 3: The Office Kitchen (seed 1) == moves 1, par 3
    LIDS [pie] [soup] [tea] [mystery] [rice]
      [ ] Keep the soup tub covered by something leakproof.
      [x] Give the rice pan one of its top 2. It's been burned before.
    PEACE: nobody would elope. But the cook is still tapping a spoon.
    > follow
    == Level 3: The Office Kitchen (seed 1) == moves 2, par 3
    LIDS [mystery] [soup] [tea] [pie] [rice]
      [ ] Keep the soup tub covered by something leakproof.
      [x] Give the rice pan one of its top 2. It's been burned before.
    PEACE: nobody would elope. But the cook is still tapping a spoon.
    > circle 2
    == Level 3: The Office Kitchen (seed 1) == moves 3, par 3
    LIDS [pie] [soup] [tea] [mystery] [rice]
      [ ] Keep the soup tub covered by something leakproof.
      [x] Give the rice pan one of its top 2. It's been burned before.
    PEACE: nobody would elope. But the cook is still tapping a spoon.
    > undo
    == Level 3: The Office Kitchen (seed 1) == moves 3, par 3
    LIDS [mystery] [soup] [tea] [pie] [rice]
      [ ] Keep the soup tub covered by something leakproof.
      [x] Give the rice pan one of its top 2. It's been burned before.
    PEACE: nobody would elope. But the cook is still tapping a spoon.
    > hint
    HINT: a circle of exchanges (circle 1)
      foil    takes the rice pan  from iron
      iron    takes the pie dish  from hinged
      hinged  takes the soup tub  from foil
      meets: Keep the soup tub covered by something leakproof.
    The lids move up, the containers make do, and still nobody elopes.
    Type "follow", or "swap foil iron hinged".
    > circle 1
    == Level 3: The Office Kitchen (seed 1) == moves 4, par 3
    LIDS [mystery] [rice] [tea] [soup] [pie]
      [x] Keep the soup tub covered by something leakproof.
      [x] Give the rice pan one of its top 2. It's been burned before.
    YOU WIN, with 2 hints! Nobody wants a divorce, and dinner is served.
    That took 4 moves: 1 over par.
    Type "next" for The Family Cupboard.
    > follow
    Ask for a "hint" first.
    """)
}

test "working it out by hand beats par, and the next deal starts at 0" {
  expect_transcript(:newlyweds, """
    > look
    == Level 2: The Newlyweds' Drawer (seed 1) == moves 0, par 2
    LIDS
      [ ] Keep the jam jar covered by something clear.
      [ ] Give the iron lid one of its top 3. It holds a heavy grudge.
    ELOPING: everyone is single, so any two that fit would run off together.
    > d n, e j, h s, i p
    == Level 2: The Newlyweds' Drawer (seed 1) == moves 1, par 2
    LIDS [noodle] [jam] [soup] [pie]
      [x] Keep the jam jar covered by something clear.
      [x] Give the iron lid one of its top 3. It holds a heavy grudge.
    YOU WIN, with no hints! Nobody wants a divorce, and dinner is served.
    That took 1 move: 1 under par.
    Type "next" for The Office Kitchen.
    > next
    == Level 3: The Office Kitchen (seed 2) == moves 0, par 4
    LIDS
      [ ] Keep the rice pan covered by something heatproof.
      [ ] Give the amber lid one of its top 3. It has served since 1974.
    ELOPING: everyone is single, so any two that fit would run off together.
    """)
}

test "a proposal ends a hint, and can be undone" {
  expect_transcript(:student, """
    > look
    == Level 1: The Student Shelf (seed 1) == moves 0, par 2
    LIDS
      [ ] Keep the rice pan covered by something heatproof.
    ELOPING: everyone is single, so any two that fit would run off together.
    > b r
    == Level 1: The Student Shelf (seed 1) == moves 1, par 2
    LIDS [rice]
      [ ] Keep the rice pan covered by something heatproof.
    ELOPING, since both would be happier
      bamboo would steam off with lunch or soup.
      elastic would twang away with lunch or soup.
      iron would clank off with lunch or soup.
    > hint
    HINT: make peace first. Try the elastic lid on the lunch box.
    Type "follow", or "elastic lunch".
    > propose l
    == Level 1: The Student Shelf (seed 1) == moves 2, par 2
    LIDS [soup] [rice] [lunch]
      [ ] Keep the rice pan covered by something heatproof.
    PEACE: nobody would elope. But the cook is still tapping a spoon.
    > follow
    Ask for a "hint" first.
    > undo
    == Level 1: The Student Shelf (seed 1) == moves 2, par 2
    LIDS [rice]
      [ ] Keep the rice pan covered by something heatproof.
    ELOPING, since both would be happier
      bamboo would steam off with lunch or soup.
      elastic would twang away with lunch or soup.
      iron would clank off with lunch or soup.
    > circles
    Make peace first, by hand or by "propose lids".
    """)
}

test "new skips a seed that would deal the same cupboard" {
  expect_transcript(
    :student,
    """
      > new
      == Level 1: The Student Shelf (seed 11066) == moves 0, par 2
      LIDS
        [ ] Keep the pie dish covered by something clear.
      ELOPING: everyone is single, so any two that fit would run off together.
      > new 2
      == Level 2: The Newlyweds' Drawer (seed 11067) == moves 0, par 2
      LIDS
        [ ] Keep the rice pan covered by something heatproof.
        [x] Keep the dented lid off the mystery pot. That's how it got the dent.
      ELOPING: everyone is single, so any two that fit would run off together.
      """,
    seed: 11064,
  )
}

test "before there's peace, hints go round a lid that's taped in the right place" {
  expect_transcript(:student, """
    > e r, b l
    == Level 1: The Student Shelf (seed 1) == moves 1, par 2
    LIDS [lunch] [rice]
      [ ] Keep the rice pan covered by something heatproof.
    ELOPING, since both would be happier
      bamboo would steam off with soup.
      iron would clank off with rice or soup.
    > tape b
    == Level 1: The Student Shelf (seed 1) == moves 1, par 2
    LIDS [lunch] [rice]
    TAPED DOWN: bamboo
      [ ] Keep the rice pan covered by something heatproof.
    ELOPING, since both would be happier
      bamboo would steam off with soup.
      iron would clank off with rice or soup.
    > hint
    HINT: make peace first. Try the elastic lid on the soup tub.
    Type "follow", or "elastic soup".
    > follow
    == Level 1: The Student Shelf (seed 1) == moves 2, par 2
    LIDS [lunch] [soup]
    TAPED DOWN: bamboo
      [ ] Keep the rice pan covered by something heatproof.
    ELOPING, since both would be happier
      elastic would twang away with rice.
      iron would clank off with rice or soup.
    > hint
    HINT: make peace first. Try the iron lid on the rice pan.
    Type "follow", or "iron rice".
    > follow
    == Level 1: The Student Shelf (seed 1) == moves 3, par 2
    LIDS [lunch] [soup] [rice]
    TAPED DOWN: bamboo
      [x] Keep the rice pan covered by something heatproof.
    YOU WIN, with 2 hints! Nobody wants a divorce, and dinner is served.
    That took 3 moves: 1 over par.
    Type "next" for The Newlyweds' Drawer.
    """)
}

test "in a peace, a hint heads for the win that keeps the tape" {
  expect_transcript(
    :newlyweds,
    """
      > foil soup
      == Level 2: The Newlyweds' Drawer (seed 2) == moves 1, par 2
      LIDS [soup]
        [ ] Keep the noodle bowl covered by something heatproof.
        [ ] Give the pie dish one of its top 3. It's had only crumbs.
      ELOPING, since both would be happier
        bamboo would steam off with lunch, noodle or pie.
        foil would rustle off with pie.
        glass would slip away with lunch, noodle, pie or soup.
        hinged would flap away with lunch, noodle, pie or soup.
      > tape foil
      == Level 2: The Newlyweds' Drawer (seed 2) == moves 1, par 2
      LIDS [soup]
      TAPED DOWN: foil
        [ ] Keep the noodle bowl covered by something heatproof.
        [ ] Give the pie dish one of its top 3. It's had only crumbs.
      ELOPING, since both would be happier
        bamboo would steam off with lunch, noodle or pie.
        foil would rustle off with pie.
        glass would slip away with lunch, noodle, pie or soup.
        hinged would flap away with lunch, noodle, pie or soup.
      > b p, g l, h n
      == Level 2: The Newlyweds' Drawer (seed 2) == moves 2, par 2
      LIDS [pie] [soup] [lunch] [noodle]
      TAPED DOWN: foil
        [ ] Keep the noodle bowl covered by something heatproof.
        [x] Give the pie dish one of its top 3. It's had only crumbs.
      PEACE: nobody would elope. But the cook is still tapping a spoon.
      > hint
      HINT: a circle of exchanges (circle 2)
        glass   takes the noodle bowl  from hinged
        hinged  takes the lunch box    from glass
        meets: Keep the noodle bowl covered by something heatproof.
      The lids move up, the containers make do, and still nobody elopes.
      Type "follow", or "swap glass hinged".
      > follow
      == Level 2: The Newlyweds' Drawer (seed 2) == moves 3, par 2
      LIDS [pie] [soup] [noodle] [lunch]
      TAPED DOWN: foil
        [x] Keep the noodle bowl covered by something heatproof.
        [x] Give the pie dish one of its top 3. It's had only crumbs.
      YOU WIN, with 1 hint! Nobody wants a divorce, and dinner is served.
      That took 3 moves: 1 over par.
      Type "next" for The Office Kitchen.
      """,
    seed: 2,
  )
}

test "hints take the longer way to a win that keeps the tape" {
  expect_transcript(
    :family,
    """
      > glass kimchi
      == Level 4: The Family Cupboard (seed 37) == moves 1, par 2
      LIDS [kimchi]
        [ ] Keep the soup tub covered by something leakproof.
        [x] Keep the foil lid off the kimchi crock. Sparks flew, in the microwave.
        [ ] Give the pie dish one of its top 3. It's had only crumbs.
      ELOPING, since both would be happier
        amber would run off with jam, kimchi, lunch, noodle, soup or tea.
        bamboo would steam off with jam, kimchi, noodle, pie, soup or tea.
        cork would pop out with jam, noodle, pie, soup or tea.
        dented would wobble off with jam, noodle, pie, soup or tea.
        foil would rustle off with kimchi, lunch, noodle, pie, soup or tea.
        glass would slip away with pie.
      > tape glass
      == Level 4: The Family Cupboard (seed 37) == moves 1, par 2
      LIDS [kimchi]
      TAPED DOWN: glass
        [ ] Keep the soup tub covered by something leakproof.
        [x] Keep the foil lid off the kimchi crock. Sparks flew, in the microwave.
        [ ] Give the pie dish one of its top 3. It's had only crumbs.
      ELOPING, since both would be happier
        amber would run off with jam, kimchi, lunch, noodle, soup or tea.
        bamboo would steam off with jam, kimchi, noodle, pie, soup or tea.
        cork would pop out with jam, noodle, pie, soup or tea.
        dented would wobble off with jam, noodle, pie, soup or tea.
        foil would rustle off with kimchi, lunch, noodle, pie, soup or tea.
        glass would slip away with pie.
      > hint
      HINT: make peace first. Try the amber lid on the jam jar.
      Type "follow", or "amber jam".
      > follow
      == Level 4: The Family Cupboard (seed 37) == moves 2, par 2
      LIDS [jam] [kimchi]
      TAPED DOWN: glass
        [ ] Keep the soup tub covered by something leakproof.
        [x] Keep the foil lid off the kimchi crock. Sparks flew, in the microwave.
        [ ] Give the pie dish one of its top 3. It's had only crumbs.
      ELOPING, since both would be happier
        amber would run off with soup.
        bamboo would steam off with jam, kimchi, noodle, pie, soup or tea.
        cork would pop out with noodle, pie, soup or tea.
        dented would wobble off with jam, noodle, pie, soup or tea.
        foil would rustle off with kimchi, lunch, noodle, pie, soup or tea.
        glass would slip away with pie.
      > hint
      HINT: make peace first. Try the bamboo lid on the noodle bowl.
      Type "follow", or "bamboo noodle".
      > follow
      == Level 4: The Family Cupboard (seed 37) == moves 3, par 2
      LIDS [jam] [noodle] [kimchi]
      TAPED DOWN: glass
        [ ] Keep the soup tub covered by something leakproof.
        [x] Keep the foil lid off the kimchi crock. Sparks flew, in the microwave.
        [ ] Give the pie dish one of its top 3. It's had only crumbs.
      ELOPING, since both would be happier
        amber would run off with soup.
        bamboo would steam off with pie, soup or tea.
        cork would pop out with pie, soup or tea.
        dented would wobble off with jam, pie, soup or tea.
        foil would rustle off with kimchi, lunch, pie, soup or tea.
        glass would slip away with pie.
      > hint
      HINT: make peace first. Try the cork lid on the pie dish.
      Type "follow", or "cork pie".
      > follow
      == Level 4: The Family Cupboard (seed 37) == moves 4, par 2
      LIDS [jam] [noodle] [pie] [kimchi]
      TAPED DOWN: glass
        [ ] Keep the soup tub covered by something leakproof.
        [x] Keep the foil lid off the kimchi crock. Sparks flew, in the microwave.
        [x] Give the pie dish one of its top 3. It's had only crumbs.
      ELOPING, since both would be happier
        amber would run off with soup.
        bamboo would steam off with soup or tea.
        cork would pop out with tea.
        dented would wobble off with jam, pie, soup or tea.
        foil would rustle off with kimchi, lunch, soup or tea.
      > hint
      HINT: make peace first. Try the dented lid on the soup tub.
      Type "follow", or "dented soup".
      > follow
      == Level 4: The Family Cupboard (seed 37) == moves 5, par 2
      LIDS [jam] [noodle] [pie] [soup] [kimchi]
      TAPED DOWN: glass
        [ ] Keep the soup tub covered by something leakproof.
        [x] Keep the foil lid off the kimchi crock. Sparks flew, in the microwave.
        [x] Give the pie dish one of its top 3. It's had only crumbs.
      ELOPING, since both would be happier
        bamboo would steam off with tea.
        cork would pop out with tea.
        dented would wobble off with tea.
        foil would rustle off with kimchi, lunch or tea.
      > hint
      HINT: make peace first. Try the foil lid on the tea tin.
      Type "follow", or "foil tea".
      > follow
      == Level 4: The Family Cupboard (seed 37) == moves 6, par 2
      LIDS [jam] [noodle] [pie] [soup] [tea] [kimchi]
      TAPED DOWN: glass
        [ ] Keep the soup tub covered by something leakproof.
        [x] Keep the foil lid off the kimchi crock. Sparks flew, in the microwave.
        [x] Give the pie dish one of its top 3. It's had only crumbs.
      PEACE: nobody would elope. But the cook is still tapping a spoon.
      > hint
      HINT: a circle of exchanges (circle 1)
        bamboo  takes the soup tub     from dented
        dented  takes the noodle bowl  from bamboo
      The lids move up, the containers make do, and still nobody elopes.
      Type "follow", or "swap bamboo dented".
      > follow
      == Level 4: The Family Cupboard (seed 37) == moves 7, par 2
      LIDS [jam] [soup] [pie] [noodle] [tea] [kimchi]
      TAPED DOWN: glass
        [ ] Keep the soup tub covered by something leakproof.
        [x] Keep the foil lid off the kimchi crock. Sparks flew, in the microwave.
        [x] Give the pie dish one of its top 3. It's had only crumbs.
      PEACE: nobody would elope. But the cook is still tapping a spoon.
      > hint
      HINT: a circle of exchanges (circle 1)
        bamboo  takes the pie dish  from cork
        cork    takes the tea tin   from foil
        foil    takes the soup tub  from bamboo
      The lids move up, the containers make do, and still nobody elopes.
      Type "follow", or "swap bamboo cork foil".
      > follow
      == Level 4: The Family Cupboard (seed 37) == moves 8, par 2
      LIDS [jam] [pie] [tea] [noodle] [soup] [kimchi]
      TAPED DOWN: glass
        [ ] Keep the soup tub covered by something leakproof.
        [x] Keep the foil lid off the kimchi crock. Sparks flew, in the microwave.
        [x] Give the pie dish one of its top 3. It's had only crumbs.
      PEACE: nobody would elope. But the cook is still tapping a spoon.
      > hint
      HINT: a circle of exchanges (circle 1)
        cork    takes the noodle bowl  from dented
        dented  takes the tea tin      from cork
      The lids move up, the containers make do, and still nobody elopes.
      Type "follow", or "swap cork dented".
      > follow
      == Level 4: The Family Cupboard (seed 37) == moves 9, par 2
      LIDS [jam] [pie] [noodle] [tea] [soup] [kimchi]
      TAPED DOWN: glass
        [ ] Keep the soup tub covered by something leakproof.
        [x] Keep the foil lid off the kimchi crock. Sparks flew, in the microwave.
        [x] Give the pie dish one of its top 3. It's had only crumbs.
      PEACE: nobody would elope. But the cook is still tapping a spoon.
      > hint
      HINT: a circle of exchanges (circle 1)
        amber  takes the soup tub     from foil
        foil   takes the noodle bowl  from cork
        cork   takes the jam jar      from amber
        meets: Keep the soup tub covered by something leakproof.
      The lids move up, the containers make do, and still nobody elopes.
      Type "follow", or "swap amber foil cork".
      > follow
      == Level 4: The Family Cupboard (seed 37) == moves 10, par 2
      LIDS [soup] [pie] [jam] [tea] [noodle] [kimchi]
      TAPED DOWN: glass
        [x] Keep the soup tub covered by something leakproof.
        [x] Keep the foil lid off the kimchi crock. Sparks flew, in the microwave.
        [x] Give the pie dish one of its top 3. It's had only crumbs.
      YOU WIN, with 9 hints! Nobody wants a divorce, and dinner is served.
      That took 10 moves: 8 over par.
      Type "next" for The Potluck Aftermath.
      """,
    seed: 37,
  )
}

test "a hint goes by the tape as it is then, and still counts once" {
  expect_transcript(:student, """
    > e r, b l
    == Level 1: The Student Shelf (seed 1) == moves 1, par 2
    LIDS [lunch] [rice]
      [ ] Keep the rice pan covered by something heatproof.
    ELOPING, since both would be happier
      bamboo would steam off with soup.
      iron would clank off with rice or soup.
    > hint
    HINT: make peace first. Try the bamboo lid on the soup tub.
    Type "follow", or "bamboo soup".
    > tape b
    == Level 1: The Student Shelf (seed 1) == moves 1, par 2
    LIDS [lunch] [rice]
    TAPED DOWN: bamboo
      [ ] Keep the rice pan covered by something heatproof.
    ELOPING, since both would be happier
      bamboo would steam off with soup.
      iron would clank off with rice or soup.
    > hint
    HINT: make peace first. Try the elastic lid on the soup tub.
    Type "follow", or "elastic soup".
    > peel b
    == Level 1: The Student Shelf (seed 1) == moves 1, par 2
    LIDS [lunch] [rice]
      [ ] Keep the rice pan covered by something heatproof.
    ELOPING, since both would be happier
      bamboo would steam off with soup.
      iron would clank off with rice or soup.
    > hint
    HINT: make peace first. Try the bamboo lid on the soup tub.
    Type "follow", or "bamboo soup".
    > follow
    == Level 1: The Student Shelf (seed 1) == moves 2, par 2
    LIDS [soup] [rice]
      [ ] Keep the rice pan covered by something heatproof.
    ELOPING, since both would be happier
      iron would clank off with lunch, rice or soup.
    > hint
    HINT: make peace first. Try the iron lid on the lunch box.
    Type "follow", or "iron lunch".
    > follow
    == Level 1: The Student Shelf (seed 1) == moves 3, par 2
    LIDS [soup] [rice] [lunch]
      [ ] Keep the rice pan covered by something heatproof.
    PEACE: nobody would elope. But the cook is still tapping a spoon.
    > hint
    HINT: a circle of exchanges (circle 1)
      bamboo   takes the lunch box  from iron
      iron     takes the rice pan   from elastic
      elastic  takes the soup tub   from bamboo
      meets: Keep the rice pan covered by something heatproof.
    The containers move up, the lids make do, and still nobody elopes.
    Type "follow", or "swap bamboo iron elastic".
    > follow
    == Level 1: The Student Shelf (seed 1) == moves 4, par 2
    LIDS [lunch] [soup] [rice]
      [x] Keep the rice pan covered by something heatproof.
    YOU WIN, with 3 hints! Nobody wants a divorce, and dinner is served.
    That took 4 moves: 2 over par.
    Type "next" for The Newlyweds' Drawer.
    """)
}

test "hints peel the wrong tape, and leave the right" {
  expect_transcript(:student, """
    > b l, e r
    == Level 1: The Student Shelf (seed 1) == moves 1, par 2
    LIDS [lunch] [rice]
      [ ] Keep the rice pan covered by something heatproof.
    ELOPING, since both would be happier
      bamboo would steam off with soup.
      iron would clank off with rice or soup.
    > tape b
    == Level 1: The Student Shelf (seed 1) == moves 1, par 2
    LIDS [lunch] [rice]
    TAPED DOWN: bamboo
      [ ] Keep the rice pan covered by something heatproof.
    ELOPING, since both would be happier
      bamboo would steam off with soup.
      iron would clank off with rice or soup.
    > tape e
    == Level 1: The Student Shelf (seed 1) == moves 1, par 2
    LIDS [lunch] [rice]
    TAPED DOWN: bamboo, elastic
      [ ] Keep the rice pan covered by something heatproof.
    ELOPING, since both would be happier
      bamboo would steam off with soup.
      iron would clank off with rice or soup.
    > hint
    HINT: the next step would move the elastic lid, so peel its tape off first.
    Type "follow", or "peel elastic".
    > follow
    == Level 1: The Student Shelf (seed 1) == moves 1, par 2
    LIDS [lunch] [rice]
    TAPED DOWN: bamboo
      [ ] Keep the rice pan covered by something heatproof.
    ELOPING, since both would be happier
      bamboo would steam off with soup.
      iron would clank off with rice or soup.
    > hint
    HINT: make peace first. Try the elastic lid on the soup tub.
    Type "follow", or "elastic soup".
    > follow
    == Level 1: The Student Shelf (seed 1) == moves 2, par 2
    LIDS [lunch] [soup]
    TAPED DOWN: bamboo
      [ ] Keep the rice pan covered by something heatproof.
    ELOPING, since both would be happier
      elastic would twang away with rice.
      iron would clank off with rice or soup.
    > hint
    HINT: make peace first. Try the iron lid on the rice pan.
    Type "follow", or "iron rice".
    > follow
    == Level 1: The Student Shelf (seed 1) == moves 3, par 2
    LIDS [lunch] [soup] [rice]
    TAPED DOWN: bamboo
      [x] Keep the rice pan covered by something heatproof.
    YOU WIN, with 2 hints! Nobody wants a divorce, and dinner is served.
    That took 3 moves: 1 over par.
    Type "next" for The Newlyweds' Drawer.
    """)
}

test "hints don't ask to peel until the tape is in the way" {
  expect_transcript(:student, """
    > b s
    == Level 1: The Student Shelf (seed 1) == moves 1, par 2
    LIDS [soup]
      [ ] Keep the rice pan covered by something heatproof.
    ELOPING, since both would be happier
      elastic would twang away with lunch, rice or soup.
      iron would clank off with lunch, rice or soup.
    > tape b
    == Level 1: The Student Shelf (seed 1) == moves 1, par 2
    LIDS [soup]
    TAPED DOWN: bamboo
      [ ] Keep the rice pan covered by something heatproof.
    ELOPING, since both would be happier
      elastic would twang away with lunch, rice or soup.
      iron would clank off with lunch, rice or soup.
    > hint
    HINT: make peace first. Try the elastic lid on the rice pan.
    Type "follow", or "elastic rice".
    > follow
    == Level 1: The Student Shelf (seed 1) == moves 2, par 2
    LIDS [soup] [rice]
    TAPED DOWN: bamboo
      [ ] Keep the rice pan covered by something heatproof.
    ELOPING, since both would be happier
      iron would clank off with lunch, rice or soup.
    > hint
    HINT: make peace first. Try the iron lid on the lunch box.
    Type "follow", or "iron lunch".
    > follow
    == Level 1: The Student Shelf (seed 1) == moves 3, par 2
    LIDS [soup] [rice] [lunch]
    TAPED DOWN: bamboo
      [ ] Keep the rice pan covered by something heatproof.
    PEACE: nobody would elope. But the cook is still tapping a spoon.
    > hint
    HINT: the next step would move the bamboo lid, so peel its tape off first.
    Type "follow", or "peel bamboo".
    > follow
    == Level 1: The Student Shelf (seed 1) == moves 3, par 2
    LIDS [soup] [rice] [lunch]
      [ ] Keep the rice pan covered by something heatproof.
    PEACE: nobody would elope. But the cook is still tapping a spoon.
    > hint
    HINT: a circle of exchanges (circle 1)
      bamboo   takes the lunch box  from iron
      iron     takes the rice pan   from elastic
      elastic  takes the soup tub   from bamboo
      meets: Keep the rice pan covered by something heatproof.
    The containers move up, the lids make do, and still nobody elopes.
    Type "follow", or "swap bamboo iron elastic".
    > follow
    == Level 1: The Student Shelf (seed 1) == moves 4, par 2
    LIDS [lunch] [soup] [rice]
      [x] Keep the rice pan covered by something heatproof.
    YOU WIN, with 3 hints! Nobody wants a divorce, and dinner is served.
    That took 4 moves: 2 over par.
    Type "next" for The Newlyweds' Drawer.
    """)
}
