// Sittings in which hints go round tape, or ask for it to be peeled.
import ./replay { expect_transcript }

test "before there's peace, hints go round a lid that's taped in the right place" {
  expect_transcript(:student, """
    > e r, b l
    == Level 1: The Student Shelf (seed 1) == moves 1, par 2
    LIDS [lunch] [rice]
      [ ] Keep the rice pan covered by something heatproof.
    ELOPING, since both would be happier
      bamboo would steam off with soup.
      iron would clank off with rice or soup.
    > tape b
    == Level 1: The Student Shelf (seed 1) == moves 1, par 2
    LIDS [lunch] [rice]
    TAPED DOWN: bamboo
      [ ] Keep the rice pan covered by something heatproof.
    ELOPING, since both would be happier
      bamboo would steam off with soup.
      iron would clank off with rice or soup.
    > hint
    HINT: make peace first. Try the elastic lid on the soup tub.
    Type "follow", or "elastic soup".
    > follow
    == Level 1: The Student Shelf (seed 1) == moves 2, par 2
    LIDS [lunch] [soup]
    TAPED DOWN: bamboo
      [ ] Keep the rice pan covered by something heatproof.
    ELOPING, since both would be happier
      elastic would twang away with rice.
      iron would clank off with rice or soup.
    > hint
    HINT: make peace first. Try the iron lid on the rice pan.
    Type "follow", or "iron rice".
    > follow
    == Level 1: The Student Shelf (seed 1) == moves 3, par 2
    LIDS [lunch] [soup] [rice]
    TAPED DOWN: bamboo
      [x] Keep the rice pan covered by something heatproof.
    YOU WIN, with 2 hints! Nobody wants a divorce, and dinner is served.
    That took 3 moves: 1 over par.
    Type "next" for The Newlyweds' Drawer.
    """)
}

test "in a peace, a hint heads for the win that keeps the tape" {
  expect_transcript(
    :newlyweds,
    """
      > foil soup
      == Level 2: The Newlyweds' Drawer (seed 2) == moves 1, par 2
      LIDS [soup]
        [ ] Keep the noodle bowl covered by something heatproof.
        [ ] Give the pie dish one of its top 3. It's had only crumbs.
      ELOPING, since both would be happier
        bamboo would steam off with lunch, noodle or pie.
        foil would rustle off with pie.
        glass would slip away with lunch, noodle, pie or soup.
        hinged would flap away with lunch, noodle, pie or soup.
      > tape foil
      == Level 2: The Newlyweds' Drawer (seed 2) == moves 1, par 2
      LIDS [soup]
      TAPED DOWN: foil
        [ ] Keep the noodle bowl covered by something heatproof.
        [ ] Give the pie dish one of its top 3. It's had only crumbs.
      ELOPING, since both would be happier
        bamboo would steam off with lunch, noodle or pie.
        foil would rustle off with pie.
        glass would slip away with lunch, noodle, pie or soup.
        hinged would flap away with lunch, noodle, pie or soup.
      > b p, g l, h n
      == Level 2: The Newlyweds' Drawer (seed 2) == moves 2, par 2
      LIDS [pie] [soup] [lunch] [noodle]
      TAPED DOWN: foil
        [ ] Keep the noodle bowl covered by something heatproof.
        [x] Give the pie dish one of its top 3. It's had only crumbs.
      PEACE: nobody would elope. But the cook is still tapping a spoon.
      > hint
      HINT: a circle of exchanges (circle 2)
        glass   takes the noodle bowl  from hinged
        hinged  takes the lunch box    from glass
        meets: Keep the noodle bowl covered by something heatproof.
      The lids move up, the containers make do, and still nobody elopes.
      Type "follow", or "swap glass hinged".
      > follow
      == Level 2: The Newlyweds' Drawer (seed 2) == moves 3, par 2
      LIDS [pie] [soup] [noodle] [lunch]
      TAPED DOWN: foil
        [x] Keep the noodle bowl covered by something heatproof.
        [x] Give the pie dish one of its top 3. It's had only crumbs.
      YOU WIN, with 1 hint! Nobody wants a divorce, and dinner is served.
      That took 3 moves: 1 over par.
      Type "next" for The Office Kitchen.
      """,
    seed: 2,
  )
}

test "hints take the longer way to a win that keeps the tape" {
  expect_transcript(
    :family,
    """
      > glass kimchi
      == Level 4: The Family Cupboard (seed 37) == moves 1, par 2
      LIDS [kimchi]
        [ ] Keep the soup tub covered by something leakproof.
        [x] Keep the foil lid off the kimchi crock. Sparks flew, in the microwave.
        [ ] Give the pie dish one of its top 3. It's had only crumbs.
      ELOPING, since both would be happier
        amber would run off with jam, kimchi, lunch, noodle, soup or tea.
        bamboo would steam off with jam, kimchi, noodle, pie, soup or tea.
        cork would pop out with jam, noodle, pie, soup or tea.
        dented would wobble off with jam, noodle, pie, soup or tea.
        foil would rustle off with kimchi, lunch, noodle, pie, soup or tea.
        glass would slip away with pie.
      > tape glass
      == Level 4: The Family Cupboard (seed 37) == moves 1, par 2
      LIDS [kimchi]
      TAPED DOWN: glass
        [ ] Keep the soup tub covered by something leakproof.
        [x] Keep the foil lid off the kimchi crock. Sparks flew, in the microwave.
        [ ] Give the pie dish one of its top 3. It's had only crumbs.
      ELOPING, since both would be happier
        amber would run off with jam, kimchi, lunch, noodle, soup or tea.
        bamboo would steam off with jam, kimchi, noodle, pie, soup or tea.
        cork would pop out with jam, noodle, pie, soup or tea.
        dented would wobble off with jam, noodle, pie, soup or tea.
        foil would rustle off with kimchi, lunch, noodle, pie, soup or tea.
        glass would slip away with pie.
      > hint
      HINT: make peace first. Try the amber lid on the jam jar.
      Type "follow", or "amber jam".
      > follow
      == Level 4: The Family Cupboard (seed 37) == moves 2, par 2
      LIDS [jam] [kimchi]
      TAPED DOWN: glass
        [ ] Keep the soup tub covered by something leakproof.
        [x] Keep the foil lid off the kimchi crock. Sparks flew, in the microwave.
        [ ] Give the pie dish one of its top 3. It's had only crumbs.
      ELOPING, since both would be happier
        amber would run off with soup.
        bamboo would steam off with jam, kimchi, noodle, pie, soup or tea.
        cork would pop out with noodle, pie, soup or tea.
        dented would wobble off with jam, noodle, pie, soup or tea.
        foil would rustle off with kimchi, lunch, noodle, pie, soup or tea.
        glass would slip away with pie.
      > hint
      HINT: make peace first. Try the bamboo lid on the noodle bowl.
      Type "follow", or "bamboo noodle".
      > follow
      == Level 4: The Family Cupboard (seed 37) == moves 3, par 2
      LIDS [jam] [noodle] [kimchi]
      TAPED DOWN: glass
        [ ] Keep the soup tub covered by something leakproof.
        [x] Keep the foil lid off the kimchi crock. Sparks flew, in the microwave.
        [ ] Give the pie dish one of its top 3. It's had only crumbs.
      ELOPING, since both would be happier
        amber would run off with soup.
        bamboo would steam off with pie, soup or tea.
        cork would pop out with pie, soup or tea.
        dented would wobble off with jam, pie, soup or tea.
        foil would rustle off with kimchi, lunch, pie, soup or tea.
        glass would slip away with pie.
      > hint
      HINT: make peace first. Try the cork lid on the pie dish.
      Type "follow", or "cork pie".
      > follow
      == Level 4: The Family Cupboard (seed 37) == moves 4, par 2
      LIDS [jam] [noodle] [pie] [kimchi]
      TAPED DOWN: glass
        [ ] Keep the soup tub covered by something leakproof.
        [x] Keep the foil lid off the kimchi crock. Sparks flew, in the microwave.
        [x] Give the pie dish one of its top 3. It's had only crumbs.
      ELOPING, since both would be happier
        amber would run off with soup.
        bamboo would steam off with soup or tea.
        cork would pop out with tea.
        dented would wobble off with jam, pie, soup or tea.
        foil would rustle off with kimchi, lunch, soup or tea.
      > hint
      HINT: make peace first. Try the dented lid on the soup tub.
      Type "follow", or "dented soup".
      > follow
      == Level 4: The Family Cupboard (seed 37) == moves 5, par 2
      LIDS [jam] [noodle] [pie] [soup] [kimchi]
      TAPED DOWN: glass
        [ ] Keep the soup tub covered by something leakproof.
        [x] Keep the foil lid off the kimchi crock. Sparks flew, in the microwave.
        [x] Give the pie dish one of its top 3. It's had only crumbs.
      ELOPING, since both would be happier
        bamboo would steam off with tea.
        cork would pop out with tea.
        dented would wobble off with tea.
        foil would rustle off with kimchi, lunch or tea.
      > hint
      HINT: make peace first. Try the foil lid on the tea tin.
      Type "follow", or "foil tea".
      > follow
      == Level 4: The Family Cupboard (seed 37) == moves 6, par 2
      LIDS [jam] [noodle] [pie] [soup] [tea] [kimchi]
      TAPED DOWN: glass
        [ ] Keep the soup tub covered by something leakproof.
        [x] Keep the foil lid off the kimchi crock. Sparks flew, in the microwave.
        [x] Give the pie dish one of its top 3. It's had only crumbs.
      PEACE: nobody would elope. But the cook is still tapping a spoon.
      > hint
      HINT: a circle of exchanges (circle 1)
        bamboo  takes the soup tub     from dented
        dented  takes the noodle bowl  from bamboo
      The lids move up, the containers make do, and still nobody elopes.
      Type "follow", or "swap bamboo dented".
      > follow
      == Level 4: The Family Cupboard (seed 37) == moves 7, par 2
      LIDS [jam] [soup] [pie] [noodle] [tea] [kimchi]
      TAPED DOWN: glass
        [ ] Keep the soup tub covered by something leakproof.
        [x] Keep the foil lid off the kimchi crock. Sparks flew, in the microwave.
        [x] Give the pie dish one of its top 3. It's had only crumbs.
      PEACE: nobody would elope. But the cook is still tapping a spoon.
      > hint
      HINT: a circle of exchanges (circle 1)
        bamboo  takes the pie dish  from cork
        cork    takes the tea tin   from foil
        foil    takes the soup tub  from bamboo
      The lids move up, the containers make do, and still nobody elopes.
      Type "follow", or "swap bamboo cork foil".
      > follow
      == Level 4: The Family Cupboard (seed 37) == moves 8, par 2
      LIDS [jam] [pie] [tea] [noodle] [soup] [kimchi]
      TAPED DOWN: glass
        [ ] Keep the soup tub covered by something leakproof.
        [x] Keep the foil lid off the kimchi crock. Sparks flew, in the microwave.
        [x] Give the pie dish one of its top 3. It's had only crumbs.
      PEACE: nobody would elope. But the cook is still tapping a spoon.
      > hint
      HINT: a circle of exchanges (circle 1)
        cork    takes the noodle bowl  from dented
        dented  takes the tea tin      from cork
      The lids move up, the containers make do, and still nobody elopes.
      Type "follow", or "swap cork dented".
      > follow
      == Level 4: The Family Cupboard (seed 37) == moves 9, par 2
      LIDS [jam] [pie] [noodle] [tea] [soup] [kimchi]
      TAPED DOWN: glass
        [ ] Keep the soup tub covered by something leakproof.
        [x] Keep the foil lid off the kimchi crock. Sparks flew, in the microwave.
        [x] Give the pie dish one of its top 3. It's had only crumbs.
      PEACE: nobody would elope. But the cook is still tapping a spoon.
      > hint
      HINT: a circle of exchanges (circle 1)
        amber  takes the soup tub     from foil
        foil   takes the noodle bowl  from cork
        cork   takes the jam jar      from amber
        meets: Keep the soup tub covered by something leakproof.
      The lids move up, the containers make do, and still nobody elopes.
      Type "follow", or "swap amber foil cork".
      > follow
      == Level 4: The Family Cupboard (seed 37) == moves 10, par 2
      LIDS [soup] [pie] [jam] [tea] [noodle] [kimchi]
      TAPED DOWN: glass
        [x] Keep the soup tub covered by something leakproof.
        [x] Keep the foil lid off the kimchi crock. Sparks flew, in the microwave.
        [x] Give the pie dish one of its top 3. It's had only crumbs.
      YOU WIN, with 9 hints! Nobody wants a divorce, and dinner is served.
      That took 10 moves: 8 over par.
      Type "next" for The Potluck Aftermath.
      """,
    seed: 37,
  )
}

test "a hint goes by the tape as it is then, and still counts once" {
  expect_transcript(:student, """
    > e r, b l
    == Level 1: The Student Shelf (seed 1) == moves 1, par 2
    LIDS [lunch] [rice]
      [ ] Keep the rice pan covered by something heatproof.
    ELOPING, since both would be happier
      bamboo would steam off with soup.
      iron would clank off with rice or soup.
    > hint
    HINT: make peace first. Try the bamboo lid on the soup tub.
    Type "follow", or "bamboo soup".
    > tape b
    == Level 1: The Student Shelf (seed 1) == moves 1, par 2
    LIDS [lunch] [rice]
    TAPED DOWN: bamboo
      [ ] Keep the rice pan covered by something heatproof.
    ELOPING, since both would be happier
      bamboo would steam off with soup.
      iron would clank off with rice or soup.
    > hint
    HINT: make peace first. Try the elastic lid on the soup tub.
    Type "follow", or "elastic soup".
    > peel b
    == Level 1: The Student Shelf (seed 1) == moves 1, par 2
    LIDS [lunch] [rice]
      [ ] Keep the rice pan covered by something heatproof.
    ELOPING, since both would be happier
      bamboo would steam off with soup.
      iron would clank off with rice or soup.
    > hint
    HINT: make peace first. Try the bamboo lid on the soup tub.
    Type "follow", or "bamboo soup".
    > follow
    == Level 1: The Student Shelf (seed 1) == moves 2, par 2
    LIDS [soup] [rice]
      [ ] Keep the rice pan covered by something heatproof.
    ELOPING, since both would be happier
      iron would clank off with lunch, rice or soup.
    > hint
    HINT: make peace first. Try the iron lid on the lunch box.
    Type "follow", or "iron lunch".
    > follow
    == Level 1: The Student Shelf (seed 1) == moves 3, par 2
    LIDS [soup] [rice] [lunch]
      [ ] Keep the rice pan covered by something heatproof.
    PEACE: nobody would elope. But the cook is still tapping a spoon.
    > hint
    HINT: a circle of exchanges (circle 1)
      bamboo   takes the lunch box  from iron
      iron     takes the rice pan   from elastic
      elastic  takes the soup tub   from bamboo
      meets: Keep the rice pan covered by something heatproof.
    The containers move up, the lids make do, and still nobody elopes.
    Type "follow", or "swap bamboo iron elastic".
    > follow
    == Level 1: The Student Shelf (seed 1) == moves 4, par 2
    LIDS [lunch] [soup] [rice]
      [x] Keep the rice pan covered by something heatproof.
    YOU WIN, with 3 hints! Nobody wants a divorce, and dinner is served.
    That took 4 moves: 2 over par.
    Type "next" for The Newlyweds' Drawer.
    """)
}

test "hints peel the wrong tape, and leave the right" {
  expect_transcript(:student, """
    > b l, e r
    == Level 1: The Student Shelf (seed 1) == moves 1, par 2
    LIDS [lunch] [rice]
      [ ] Keep the rice pan covered by something heatproof.
    ELOPING, since both would be happier
      bamboo would steam off with soup.
      iron would clank off with rice or soup.
    > tape b
    == Level 1: The Student Shelf (seed 1) == moves 1, par 2
    LIDS [lunch] [rice]
    TAPED DOWN: bamboo
      [ ] Keep the rice pan covered by something heatproof.
    ELOPING, since both would be happier
      bamboo would steam off with soup.
      iron would clank off with rice or soup.
    > tape e
    == Level 1: The Student Shelf (seed 1) == moves 1, par 2
    LIDS [lunch] [rice]
    TAPED DOWN: bamboo, elastic
      [ ] Keep the rice pan covered by something heatproof.
    ELOPING, since both would be happier
      bamboo would steam off with soup.
      iron would clank off with rice or soup.
    > hint
    HINT: the next step would move the elastic lid, so peel its tape off first.
    Type "follow", or "peel elastic".
    > follow
    == Level 1: The Student Shelf (seed 1) == moves 1, par 2
    LIDS [lunch] [rice]
    TAPED DOWN: bamboo
      [ ] Keep the rice pan covered by something heatproof.
    ELOPING, since both would be happier
      bamboo would steam off with soup.
      iron would clank off with rice or soup.
    > hint
    HINT: make peace first. Try the elastic lid on the soup tub.
    Type "follow", or "elastic soup".
    > follow
    == Level 1: The Student Shelf (seed 1) == moves 2, par 2
    LIDS [lunch] [soup]
    TAPED DOWN: bamboo
      [ ] Keep the rice pan covered by something heatproof.
    ELOPING, since both would be happier
      elastic would twang away with rice.
      iron would clank off with rice or soup.
    > hint
    HINT: make peace first. Try the iron lid on the rice pan.
    Type "follow", or "iron rice".
    > follow
    == Level 1: The Student Shelf (seed 1) == moves 3, par 2
    LIDS [lunch] [soup] [rice]
    TAPED DOWN: bamboo
      [x] Keep the rice pan covered by something heatproof.
    YOU WIN, with 2 hints! Nobody wants a divorce, and dinner is served.
    That took 3 moves: 1 over par.
    Type "next" for The Newlyweds' Drawer.
    """)
}

test "hints don't ask to peel until the tape is in the way" {
  expect_transcript(:student, """
    > b s
    == Level 1: The Student Shelf (seed 1) == moves 1, par 2
    LIDS [soup]
      [ ] Keep the rice pan covered by something heatproof.
    ELOPING, since both would be happier
      elastic would twang away with lunch, rice or soup.
      iron would clank off with lunch, rice or soup.
    > tape b
    == Level 1: The Student Shelf (seed 1) == moves 1, par 2
    LIDS [soup]
    TAPED DOWN: bamboo
      [ ] Keep the rice pan covered by something heatproof.
    ELOPING, since both would be happier
      elastic would twang away with lunch, rice or soup.
      iron would clank off with lunch, rice or soup.
    > hint
    HINT: make peace first. Try the elastic lid on the rice pan.
    Type "follow", or "elastic rice".
    > follow
    == Level 1: The Student Shelf (seed 1) == moves 2, par 2
    LIDS [soup] [rice]
    TAPED DOWN: bamboo
      [ ] Keep the rice pan covered by something heatproof.
    ELOPING, since both would be happier
      iron would clank off with lunch, rice or soup.
    > hint
    HINT: make peace first. Try the iron lid on the lunch box.
    Type "follow", or "iron lunch".
    > follow
    == Level 1: The Student Shelf (seed 1) == moves 3, par 2
    LIDS [soup] [rice] [lunch]
    TAPED DOWN: bamboo
      [ ] Keep the rice pan covered by something heatproof.
    PEACE: nobody would elope. But the cook is still tapping a spoon.
    > hint
    HINT: the next step would move the bamboo lid, so peel its tape off first.
    Type "follow", or "peel bamboo".
    > follow
    == Level 1: The Student Shelf (seed 1) == moves 3, par 2
    LIDS [soup] [rice] [lunch]
      [ ] Keep the rice pan covered by something heatproof.
    PEACE: nobody would elope. But the cook is still tapping a spoon.
    > hint
    HINT: a circle of exchanges (circle 1)
      bamboo   takes the lunch box  from iron
      iron     takes the rice pan   from elastic
      elastic  takes the soup tub   from bamboo
      meets: Keep the rice pan covered by something heatproof.
    The containers move up, the lids make do, and still nobody elopes.
    Type "follow", or "swap bamboo iron elastic".
    > follow
    == Level 1: The Student Shelf (seed 1) == moves 4, par 2
    LIDS [lunch] [soup] [rice]
      [x] Keep the rice pan covered by something heatproof.
    YOU WIN, with 3 hints! Nobody wants a divorce, and dinner is served.
    That took 4 moves: 2 over par.
    Type "next" for The Newlyweds' Drawer.
    """)
}

test "a hint outlasts tape, and one to peel ends when the tape is off" {
  expect_transcript(:student, """
    > propose lids
    == Level 1: The Student Shelf (seed 1) == moves 1, par 2
    LIDS [soup] [rice] [lunch]
      [ ] Keep the rice pan covered by something heatproof.
    PEACE: nobody would elope. But the cook is still tapping a spoon.
    > hint
    HINT: a circle of exchanges (circle 1)
      bamboo   takes the lunch box  from iron
      iron     takes the rice pan   from elastic
      elastic  takes the soup tub   from bamboo
      meets: Keep the rice pan covered by something heatproof.
    The containers move up, the lids make do, and still nobody elopes.
    Type "follow", or "swap bamboo iron elastic".
    > tape elastic
    == Level 1: The Student Shelf (seed 1) == moves 1, par 2
    LIDS [soup] [rice] [lunch]
    TAPED DOWN: elastic
      [ ] Keep the rice pan covered by something heatproof.
    PEACE: nobody would elope. But the cook is still tapping a spoon.
    > follow
    The elastic lid is taped down.
    > hint
    HINT: the next step would move the elastic lid, so peel its tape off first.
    Type "follow", or "peel elastic".
    > peel elastic
    == Level 1: The Student Shelf (seed 1) == moves 1, par 2
    LIDS [soup] [rice] [lunch]
      [ ] Keep the rice pan covered by something heatproof.
    PEACE: nobody would elope. But the cook is still tapping a spoon.
    > follow
    Ask for a "hint" first.
    > hint
    HINT: a circle of exchanges (circle 1)
      bamboo   takes the lunch box  from iron
      iron     takes the rice pan   from elastic
      elastic  takes the soup tub   from bamboo
      meets: Keep the rice pan covered by something heatproof.
    The containers move up, the lids make do, and still nobody elopes.
    Type "follow", or "swap bamboo iron elastic".
    > follow
    == Level 1: The Student Shelf (seed 1) == moves 2, par 2
    LIDS [lunch] [soup] [rice]
      [x] Keep the rice pan covered by something heatproof.
    YOU WIN, with 1 hint! Nobody wants a divorce, and dinner is served.
    That took 2 moves: par.
    Type "next" for The Newlyweds' Drawer.
    > hint
    You've already won. Don't touch anything.
    > follow
    Ask for a "hint" first.
    > quit
    You close the cupboard. Not a rattle.
    """)
}
