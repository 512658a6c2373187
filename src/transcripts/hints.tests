// Sittings with `hint` and `follow`, and no tape.
import ./replay { expect_transcript }

test "a hint has its number, and outlasts what moves nothing" {
  expect_transcript(:office, """
    > look
    == Level 3: The Office Kitchen (seed 1) == moves 0, par 3
    LIDS
      [ ] Keep the soup tub covered by something leakproof.
      [ ] Give the rice pan one of its top 2. It's been burned before.
    ELOPING: everyone is single, so any two that fit would run off together.
    > propose c
    == Level 3: The Office Kitchen (seed 1) == moves 1, par 3
    LIDS [pie] [soup] [tea] [mystery] [rice]
      [ ] Keep the soup tub covered by something leakproof.
      [x] Give the rice pan one of its top 2. It's been burned before.
    PEACE: nobody would elope. But the cook is still tapping a spoon.
    > hint
    HINT: a circle of exchanges (circle 1)
      amber   takes the mystery pot  from hinged
      hinged  takes the pie dish     from amber
    The lids move up, the containers make do, and still nobody elopes.
    Type "follow", or "swap amber hinged".
    > circles
    CIRCLES that keep the peace
      1. The lids move up:
         amber to mystery, hinged to pie
    Take one by its number, as in "circle 1".
    > propose c
    == Level 3: The Office Kitchen (seed 1) == moves 1, par 3
    LIDS [pie] [soup] [tea] [mystery] [rice]
      [ ] Keep the soup tub covered by something leakproof.
      [x] Give the rice pan one of its top 2. It's been burned before.
    PEACE: nobody would elope. But the cook is still tapping a spoon.
    > follow
    == Level 3: The Office Kitchen (seed 1) == moves 2, par 3
    LIDS [mystery] [soup] [tea] [pie] [rice]
      [ ] Keep the soup tub covered by something leakproof.
      [x] Give the rice pan one of its top 2. It's been burned before.
    PEACE: nobody would elope. But the cook is still tapping a spoon.
    > circle 2
    == Level 3: The Office Kitchen (seed 1) == moves 3, par 3
    LIDS [pie] [soup] [tea] [mystery] [rice]
      [ ] Keep the soup tub covered by something leakproof.
      [x] Give the rice pan one of its top 2. It's been burned before.
    PEACE: nobody would elope. But the cook is still tapping a spoon.
    > undo
    == Level 3: The Office Kitchen (seed 1) == moves 3, par 3
    LIDS [mystery] [soup] [tea] [pie] [rice]
      [ ] Keep the soup tub covered by something leakproof.
      [x] Give the rice pan one of its top 2. It's been burned before.
    PEACE: nobody would elope. But the cook is still tapping a spoon.
    > hint
    HINT: a circle of exchanges (circle 1)
      foil    takes the rice pan  from iron
      iron    takes the pie dish  from hinged
      hinged  takes the soup tub  from foil
      meets: Keep the soup tub covered by something leakproof.
    The lids move up, the containers make do, and still nobody elopes.
    Type "follow", or "swap foil iron hinged".
    > circle 1
    == Level 3: The Office Kitchen (seed 1) == moves 4, par 3
    LIDS [mystery] [rice] [tea] [soup] [pie]
      [x] Keep the soup tub covered by something leakproof.
      [x] Give the rice pan one of its top 2. It's been burned before.
    YOU WIN, with 2 hints! Nobody wants a divorce, and dinner is served.
    That took 4 moves: 1 over par.
    Type "next" for The Family Cupboard.
    > follow
    Ask for a "hint" first.
    """)
}

test "a proposal ends a hint, and can be undone" {
  expect_transcript(:student, """
    > look
    == Level 1: The Student Shelf (seed 1) == moves 0, par 2
    LIDS
      [ ] Keep the rice pan covered by something heatproof.
    ELOPING: everyone is single, so any two that fit would run off together.
    > b r
    == Level 1: The Student Shelf (seed 1) == moves 1, par 2
    LIDS [rice]
      [ ] Keep the rice pan covered by something heatproof.
    ELOPING, since both would be happier
      bamboo would steam off with lunch or soup.
      elastic would twang away with lunch or soup.
      iron would clank off with lunch or soup.
    > hint
    HINT: make peace first. Try the elastic lid on the lunch box.
    Type "follow", or "elastic lunch".
    > propose l
    == Level 1: The Student Shelf (seed 1) == moves 2, par 2
    LIDS [soup] [rice] [lunch]
      [ ] Keep the rice pan covered by something heatproof.
    PEACE: nobody would elope. But the cook is still tapping a spoon.
    > follow
    Ask for a "hint" first.
    > undo
    == Level 1: The Student Shelf (seed 1) == moves 2, par 2
    LIDS [rice]
      [ ] Keep the rice pan covered by something heatproof.
    ELOPING, since both would be happier
      bamboo would steam off with lunch or soup.
      elastic would twang away with lunch or soup.
      iron would clank off with lunch or soup.
    > circles
    Make peace first, by hand or by "propose lids".
    """)
}

test "a hint's tie between two circles doesn't go by the list" {
  expect_transcript(
    :office,
    """
      > propose lids
      == Level 3: The Office Kitchen (seed 14) == moves 1, par 3
      LIDS [kimchi] [noodle] [pie] [soup] [lunch]
        [x] Keep the lunch box covered by something leakproof.
        [ ] Give the noodle bowl one of its top 2. It's been strung along.
      PEACE: nobody would elope. But the cook is still tapping a spoon.
      > circles
      CIRCLES that keep the peace
        1. The containers move up:
           amber to soup, foil to kimchi
        2. The containers move up:
           bamboo to lunch, hinged to noodle
           breaks: Keep the lunch box covered by something leakproof.
           meets: Give the noodle bowl one of its top 2.
      Take one by its number, as in "circle 1".
      > hint
      HINT: a circle of exchanges (circle 2)
        bamboo  takes the lunch box    from hinged
        hinged  takes the noodle bowl  from bamboo
        breaks: Keep the lunch box covered by something leakproof.
        meets: Give the noodle bowl one of its top 2.
      The containers move up, the lids make do, and still nobody elopes.
      Type "follow", or "swap bamboo hinged".
      > follow
      == Level 3: The Office Kitchen (seed 14) == moves 2, par 3
      LIDS [kimchi] [lunch] [pie] [soup] [noodle]
        [ ] Keep the lunch box covered by something leakproof.
        [x] Give the noodle bowl one of its top 2. It's been strung along.
      PEACE: nobody would elope. But the cook is still tapping a spoon.
      """,
    seed: 14,
  )
}
