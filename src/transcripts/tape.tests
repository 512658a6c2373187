// Sittings with `tape` and `peel`. Those that ask for hints are in hints_with_tape.tests.
import ./replay { expect_transcript }

test "a taped lid stays through to a win, and the next deal has no tape" {
  expect_transcript(:student, """
    > b l
    == Level 1: The Student Shelf (seed 1) == moves 1, par 2
    LIDS [lunch]
      [ ] Keep the rice pan covered by something heatproof.
    ELOPING, since both would be happier
      bamboo would steam off with soup.
      elastic would twang away with lunch, rice or soup.
      iron would clank off with rice or soup.
    > tape bamboo
    == Level 1: The Student Shelf (seed 1) == moves 1, par 2
    LIDS [lunch]
    TAPED DOWN: bamboo
      [ ] Keep the rice pan covered by something heatproof.
    ELOPING, since both would be happier
      bamboo would steam off with soup.
      elastic would twang away with lunch, rice or soup.
      iron would clank off with rice or soup.
    > b s
    The bamboo lid is taped down.
    > i l
    The bamboo lid is taped down.
    > lift b
    The bamboo lid is taped down.
    > e r, i s
    == Level 1: The Student Shelf (seed 1) == moves 2, par 2
    LIDS [lunch] [rice] [soup]
    TAPED DOWN: bamboo
      [ ] Keep the rice pan covered by something heatproof.
    ELOPING, since both would be happier
      iron would clank off with rice.
    > swap b e
    The bamboo lid is taped down.
    > swap e i
    == Level 1: The Student Shelf (seed 1) == moves 3, par 2
    LIDS [lunch] [soup] [rice]
    TAPED DOWN: bamboo
      [x] Keep the rice pan covered by something heatproof.
    YOU WIN, with no hints! Nobody wants a divorce, and dinner is served.
    That took 3 moves: 1 over par.
    Type "next" for The Newlyweds' Drawer.
    > next
    == Level 2: The Newlyweds' Drawer (seed 2) == moves 0, par 2
    LIDS
      [ ] Keep the noodle bowl covered by something heatproof.
      [ ] Give the pie dish one of its top 3. It's had only crumbs.
    ELOPING: everyone is single, so any two that fit would run off together.
    """)
}

test "clear goes round the tape, and undo waits until it's peeled" {
  expect_transcript(:student, """
    > b s, e r, i l
    == Level 1: The Student Shelf (seed 1) == moves 1, par 2
    LIDS [soup] [rice] [lunch]
      [ ] Keep the rice pan covered by something heatproof.
    PEACE: nobody would elope. But the cook is still tapping a spoon.
    > tape i
    == Level 1: The Student Shelf (seed 1) == moves 1, par 2
    LIDS [soup] [rice] [lunch]
    TAPED DOWN: iron
      [ ] Keep the rice pan covered by something heatproof.
    PEACE: nobody would elope. But the cook is still tapping a spoon.
    > TAPE B
    == Level 1: The Student Shelf (seed 1) == moves 1, par 2
    LIDS [soup] [rice] [lunch]
    TAPED DOWN: bamboo, iron
      [ ] Keep the rice pan covered by something heatproof.
    PEACE: nobody would elope. But the cook is still tapping a spoon.
    > tape b
    == Level 1: The Student Shelf (seed 1) == moves 1, par 2
    LIDS [soup] [rice] [lunch]
    TAPED DOWN: bamboo, iron
      [ ] Keep the rice pan covered by something heatproof.
    PEACE: nobody would elope. But the cook is still tapping a spoon.
    > clear
    == Level 1: The Student Shelf (seed 1) == moves 2, par 2
    LIDS [soup] [lunch]
    TAPED DOWN: bamboo, iron
      [ ] Keep the rice pan covered by something heatproof.
    ELOPING, since both would be happier
      elastic would twang away with lunch, rice or soup.
    > clear
    == Level 1: The Student Shelf (seed 1) == moves 2, par 2
    LIDS [soup] [lunch]
    TAPED DOWN: bamboo, iron
      [ ] Keep the rice pan covered by something heatproof.
    ELOPING, since both would be happier
      elastic would twang away with lunch, rice or soup.
    > undo
    == Level 1: The Student Shelf (seed 1) == moves 2, par 2
    LIDS [soup] [rice] [lunch]
    TAPED DOWN: bamboo, iron
      [ ] Keep the rice pan covered by something heatproof.
    PEACE: nobody would elope. But the cook is still tapping a spoon.
    > undo
    The bamboo lid is taped down.
    > peel b
    == Level 1: The Student Shelf (seed 1) == moves 2, par 2
    LIDS [soup] [rice] [lunch]
    TAPED DOWN: iron
      [ ] Keep the rice pan covered by something heatproof.
    PEACE: nobody would elope. But the cook is still tapping a spoon.
    > undo
    The iron lid is taped down.
    > peel iron
    == Level 1: The Student Shelf (seed 1) == moves 2, par 2
    LIDS [soup] [rice] [lunch]
      [ ] Keep the rice pan covered by something heatproof.
    PEACE: nobody would elope. But the cook is still tapping a spoon.
    > peel iron
    == Level 1: The Student Shelf (seed 1) == moves 2, par 2
    LIDS [soup] [rice] [lunch]
      [ ] Keep the rice pan covered by something heatproof.
    PEACE: nobody would elope. But the cook is still tapping a spoon.
    > undo
    == Level 1: The Student Shelf (seed 1) == moves 2, par 2
    LIDS
      [ ] Keep the rice pan covered by something heatproof.
    ELOPING: everyone is single, so any two that fit would run off together.
    > undo
    There's nothing to undo.
    """)
}

test "several pairs are judged by where they leave a taped lid" {
  expect_transcript(:student, """
    > b s
    == Level 1: The Student Shelf (seed 1) == moves 1, par 2
    LIDS [soup]
      [ ] Keep the rice pan covered by something heatproof.
    ELOPING, since both would be happier
      elastic would twang away with lunch, rice or soup.
      iron would clank off with lunch, rice or soup.
    > tape b
    == Level 1: The Student Shelf (seed 1) == moves 1, par 2
    LIDS [soup]
    TAPED DOWN: bamboo
      [ ] Keep the rice pan covered by something heatproof.
    ELOPING, since both would be happier
      elastic would twang away with lunch, rice or soup.
      iron would clank off with lunch, rice or soup.
    > b l, b s
    == Level 1: The Student Shelf (seed 1) == moves 1, par 2
    LIDS [soup]
    TAPED DOWN: bamboo
      [ ] Keep the rice pan covered by something heatproof.
    ELOPING, since both would be happier
      elastic would twang away with lunch, rice or soup.
      iron would clank off with lunch, rice or soup.
    > e s, b s, i l
    == Level 1: The Student Shelf (seed 1) == moves 2, par 2
    LIDS [soup] [lunch]
    TAPED DOWN: bamboo
      [ ] Keep the rice pan covered by something heatproof.
    ELOPING, since both would be happier
      elastic would twang away with lunch, rice or soup.
    > e r, i s
    The bamboo lid is taped down.
    > look
    == Level 1: The Student Shelf (seed 1) == moves 2, par 2
    LIDS [soup] [lunch]
    TAPED DOWN: bamboo
      [ ] Keep the rice pan covered by something heatproof.
    ELOPING, since both would be happier
      elastic would twang away with lunch, rice or soup.
    > peel b
    == Level 1: The Student Shelf (seed 1) == moves 2, par 2
    LIDS [soup] [lunch]
      [ ] Keep the rice pan covered by something heatproof.
    ELOPING, since both would be happier
      elastic would twang away with lunch, rice or soup.
    > e r, i s
    == Level 1: The Student Shelf (seed 1) == moves 3, par 2
    LIDS [rice] [soup]
      [ ] Keep the rice pan covered by something heatproof.
    ELOPING, since both would be happier
      bamboo would steam off with lunch or rice.
      iron would clank off with lunch or rice.
    """)
}

test "propose, circle and undo are refused only if they'd move a taped lid" {
  expect_transcript(
    :family,
    """
      > propose lids
      == Level 4: The Family Cupboard (seed 2) == moves 1, par 3
      LIDS [pie] [noodle] [jam] [rice] [tea] [soup]
        [ ] Keep the noodle bowl covered by something heatproof.
        [x] Give the elastic lid one of its top 3. It's about to snap.
        [ ] Give the soup tub one of its top 3. It's been frozen out.
      PEACE: nobody would elope. But the cook is still tapping a spoon.
      > tape foil
      == Level 4: The Family Cupboard (seed 2) == moves 1, par 3
      LIDS [pie] [noodle] [jam] [rice] [tea] [soup]
      TAPED DOWN: foil
        [ ] Keep the noodle bowl covered by something heatproof.
        [x] Give the elastic lid one of its top 3. It's about to snap.
        [ ] Give the soup tub one of its top 3. It's been frozen out.
      PEACE: nobody would elope. But the cook is still tapping a spoon.
      > tape dented
      == Level 4: The Family Cupboard (seed 2) == moves 1, par 3
      LIDS [pie] [noodle] [jam] [rice] [tea] [soup]
      TAPED DOWN: dented, foil
        [ ] Keep the noodle bowl covered by something heatproof.
        [x] Give the elastic lid one of its top 3. It's about to snap.
        [ ] Give the soup tub one of its top 3. It's been frozen out.
      PEACE: nobody would elope. But the cook is still tapping a spoon.
      > propose containers
      The dented lid is taped down.
      > propose lids
      == Level 4: The Family Cupboard (seed 2) == moves 1, par 3
      LIDS [pie] [noodle] [jam] [rice] [tea] [soup]
      TAPED DOWN: dented, foil
        [ ] Keep the noodle bowl covered by something heatproof.
        [x] Give the elastic lid one of its top 3. It's about to snap.
        [ ] Give the soup tub one of its top 3. It's been frozen out.
      PEACE: nobody would elope. But the cook is still tapping a spoon.
      > circle 1
      == Level 4: The Family Cupboard (seed 2) == moves 2, par 3
      LIDS [soup] [rice] [jam] [pie] [tea] [noodle]
      TAPED DOWN: dented, foil
        [x] Keep the noodle bowl covered by something heatproof.
        [x] Give the elastic lid one of its top 3. It's about to snap.
        [ ] Give the soup tub one of its top 3. It's been frozen out.
      PEACE: nobody would elope. But the cook is still tapping a spoon.
      > tape glass
      == Level 4: The Family Cupboard (seed 2) == moves 2, par 3
      LIDS [soup] [rice] [jam] [pie] [tea] [noodle]
      TAPED DOWN: dented, foil, glass
        [x] Keep the noodle bowl covered by something heatproof.
        [x] Give the elastic lid one of its top 3. It's about to snap.
        [ ] Give the soup tub one of its top 3. It's been frozen out.
      PEACE: nobody would elope. But the cook is still tapping a spoon.
      > tape elastic
      == Level 4: The Family Cupboard (seed 2) == moves 2, par 3
      LIDS [soup] [rice] [jam] [pie] [tea] [noodle]
      TAPED DOWN: dented, elastic, foil, glass
        [x] Keep the noodle bowl covered by something heatproof.
        [x] Give the elastic lid one of its top 3. It's about to snap.
        [ ] Give the soup tub one of its top 3. It's been frozen out.
      PEACE: nobody would elope. But the cook is still tapping a spoon.
      > propose lids
      The elastic lid is taped down.
      > circle 1
      The elastic lid is taped down.
      > undo
      The elastic lid is taped down.
      > peel e
      == Level 4: The Family Cupboard (seed 2) == moves 2, par 3
      LIDS [soup] [rice] [jam] [pie] [tea] [noodle]
      TAPED DOWN: dented, foil, glass
        [x] Keep the noodle bowl covered by something heatproof.
        [x] Give the elastic lid one of its top 3. It's about to snap.
        [ ] Give the soup tub one of its top 3. It's been frozen out.
      PEACE: nobody would elope. But the cook is still tapping a spoon.
      > peel g
      == Level 4: The Family Cupboard (seed 2) == moves 2, par 3
      LIDS [soup] [rice] [jam] [pie] [tea] [noodle]
      TAPED DOWN: dented, foil
        [x] Keep the noodle bowl covered by something heatproof.
        [x] Give the elastic lid one of its top 3. It's about to snap.
        [ ] Give the soup tub one of its top 3. It's been frozen out.
      PEACE: nobody would elope. But the cook is still tapping a spoon.
      > undo
      == Level 4: The Family Cupboard (seed 2) == moves 2, par 3
      LIDS [pie] [noodle] [jam] [rice] [tea] [soup]
      TAPED DOWN: dented, foil
        [ ] Keep the noodle bowl covered by something heatproof.
        [x] Give the elastic lid one of its top 3. It's about to snap.
        [ ] Give the soup tub one of its top 3. It's been frozen out.
      PEACE: nobody would elope. But the cook is still tapping a spoon.
      """,
    seed: 2,
  )
}

test "tape and peel are refused as lift is, and a misfit comes before tape" {
  expect_transcript(:office, """
    > tape amber
    The amber lid isn't on anything.
    > peel amber
    The amber lid isn't on anything.
    > propose lids
    == Level 3: The Office Kitchen (seed 1) == moves 1, par 3
    LIDS [tea] [mystery] [pie] [rice] [soup]
      [x] Keep the soup tub covered by something leakproof.
      [ ] Give the rice pan one of its top 2. It's been burned before.
    PEACE: nobody would elope. But the cook is still tapping a spoon.
    > tape bamboo
    The bamboo lid isn't on anything.
    > tape cork
    There's no cork lid in this cupboard.
    > peel cork
    There's no cork lid in this cupboard.
    > tape
    Name one lid, as in "tape amber".
    > peel
    Name one lid, as in "peel amber".
    > tape soup
    Name one lid, as in "tape amber".
    > peel amber foil
    Name one lid, as in "peel amber".
    > tape amber
    == Level 3: The Office Kitchen (seed 1) == moves 1, par 3
    LIDS [tea] [mystery] [pie] [rice] [soup]
    TAPED DOWN: amber
      [x] Keep the soup tub covered by something leakproof.
      [ ] Give the rice pan one of its top 2. It's been burned before.
    PEACE: nobody would elope. But the cook is still tapping a spoon.
    > b t, b p
    The bamboo lid doesn't fit the pie dish, however hard you press.
    > b t
    The amber lid is taped down.
    """)
}
