// Sittings with `propose`, `circles` and `circle`.
import ./replay { expect_transcript }

test "circles go on after a win, and undo gives no move back" {
  expect_transcript(:student, """
    > look
    == Level 1: The Student Shelf (seed 1) == moves 0, par 2
    LIDS
      [ ] Keep the rice pan covered by something heatproof.
    ELOPING: everyone is single, so any two that fit would run off together.
    > propose lids
    == Level 1: The Student Shelf (seed 1) == moves 1, par 2
    LIDS [soup] [rice] [lunch]
      [ ] Keep the rice pan covered by something heatproof.
    PEACE: nobody would elope. But the cook is still tapping a spoon.
    > circles
    CIRCLES that keep the peace
      1. The containers move up:
         bamboo to lunch, iron to rice, elastic to soup
         meets: Keep the rice pan covered by something heatproof.
    Take one by its number, as in "circle 1".
    > circle 1
    == Level 1: The Student Shelf (seed 1) == moves 2, par 2
    LIDS [lunch] [soup] [rice]
      [x] Keep the rice pan covered by something heatproof.
    YOU WIN, with no hints! Nobody wants a divorce, and dinner is served.
    That took 2 moves: par.
    Type "next" for The Newlyweds' Drawer.
    > circles
    CIRCLES that keep the peace
      1. The lids move up:
         bamboo to soup, elastic to rice, iron to lunch
         breaks: Keep the rice pan covered by something heatproof.
      2. The containers move up:
         bamboo to rice, iron to soup, elastic to lunch
         breaks: Keep the rice pan covered by something heatproof.
    Take one by its number, as in "circle 1".
    > circle 2
    == Level 1: The Student Shelf (seed 1) == moves 3, par 2
    LIDS [rice] [lunch] [soup]
      [ ] Keep the rice pan covered by something heatproof.
    PEACE: nobody would elope. But the cook is still tapping a spoon.
    > undo
    == Level 1: The Student Shelf (seed 1) == moves 3, par 2
    LIDS [lunch] [soup] [rice]
      [x] Keep the rice pan covered by something heatproof.
    YOU WIN, with no hints! Nobody wants a divorce, and dinner is served.
    That took 3 moves: 1 over par.
    Type "next" for The Newlyweds' Drawer.
    """)
}

test "level 6 is won at par" {
  expect_transcript(:grandmother, """
    > look
    == Level 6: Grandmother's Pantry (seed 1) == moves 0, par 4
    LIDS
      [ ] Keep the noodle bowl covered by something heatproof.
      [ ] Give the dented lid its first choice. It took a fall for us.
      [x] Keep the amber lid off the tea tin. It used to be colorless.
      [x] Keep the foil lid off the kimchi crock. Sparks flew, in the microwave.
    ELOPING: everyone is single, so any two that fit would run off together.
    > propose lids
    == Level 6: Grandmother's Pantry (seed 1) == moves 1, par 4
    LIDS [tea] [rice] [kimchi] [soup] [jam] [pie] [noodle] [lunch] [mystery]
      [x] Keep the noodle bowl covered by something heatproof.
      [x] Give the dented lid its first choice. It took a fall for us.
      [ ] Keep the amber lid off the tea tin. It used to be colorless.
      [x] Keep the foil lid off the kimchi crock. Sparks flew, in the microwave.
    PEACE: nobody would elope. But the cook is still tapping a spoon.
    > circle 1
    == Level 6: Grandmother's Pantry (seed 1) == moves 2, par 4
    LIDS [tea] [rice] [kimchi] [soup] [jam] [noodle] [mystery] [lunch] [pie]
      [x] Keep the noodle bowl covered by something heatproof.
      [x] Give the dented lid its first choice. It took a fall for us.
      [ ] Keep the amber lid off the tea tin. It used to be colorless.
      [x] Keep the foil lid off the kimchi crock. Sparks flew, in the microwave.
    PEACE: nobody would elope. But the cook is still tapping a spoon.
    > circle 2
    == Level 6: Grandmother's Pantry (seed 1) == moves 3, par 4
    LIDS [rice] [kimchi] [noodle] [soup] [jam] [tea] [mystery] [lunch] [pie]
      [ ] Keep the noodle bowl covered by something heatproof.
      [x] Give the dented lid its first choice. It took a fall for us.
      [x] Keep the amber lid off the tea tin. It used to be colorless.
      [x] Keep the foil lid off the kimchi crock. Sparks flew, in the microwave.
    PEACE: nobody would elope. But the cook is still tapping a spoon.
    > circles
    CIRCLES that keep the peace
      1. The lids move up:
         amber to tea, foil to noodle, cork to kimchi, bamboo to rice
         meets: Keep the noodle bowl covered by something heatproof.
         breaks: Keep the amber lid off the tea tin.
      2. The containers move up:
         bamboo to mystery, glass to tea, foil to kimchi
         breaks: Keep the foil lid off the kimchi crock.
      3. The containers move up:
         cork to pie, iron to noodle
         meets: Keep the noodle bowl covered by something heatproof.
    Take one by its number, as in "circle 1".
    > circle 3
    == Level 6: Grandmother's Pantry (seed 1) == moves 4, par 4
    LIDS [rice] [kimchi] [pie] [soup] [jam] [tea] [mystery] [lunch] [noodle]
      [x] Keep the noodle bowl covered by something heatproof.
      [x] Give the dented lid its first choice. It took a fall for us.
      [x] Keep the amber lid off the tea tin. It used to be colorless.
      [x] Keep the foil lid off the kimchi crock. Sparks flew, in the microwave.
    YOU WIN, with no hints! Nobody wants a divorce, and dinner is served.
    That took 4 moves: par.
    That was the last level. Type "new" for another cupboard, or "quit".
    """)
}

test "a single container takes no part in a circle" {
  expect_transcript(:family, """
    > look
    == Level 4: The Family Cupboard (seed 1) == moves 0, par 2
    LIDS
      [ ] Keep the mystery pot covered by something airtight.
      [x] Keep the elastic lid off the mystery pot. It gets clingy.
      [ ] Keep the jam jar covered by something clear.
    ELOPING: everyone is single, so any two that fit would run off together.
    > propose containers
    == Level 4: The Family Cupboard (seed 1) == moves 1, par 2
    LIDS [mystery] [rice] [soup] [jam] [noodle] [tea]
      [ ] Keep the mystery pot covered by something airtight.
      [x] Keep the elastic lid off the mystery pot. It gets clingy.
      [x] Keep the jam jar covered by something clear.
    PEACE: nobody would elope. But the cook is still tapping a spoon.
    > circles
    CIRCLES that keep the peace
      1. The lids move up:
         amber to noodle, glass to rice, cork to mystery
         meets: Keep the mystery pot covered by something airtight.
    Take one by its number, as in "circle 1".
    > circle 1
    == Level 4: The Family Cupboard (seed 1) == moves 2, par 2
    LIDS [noodle] [mystery] [soup] [jam] [rice] [tea]
      [x] Keep the mystery pot covered by something airtight.
      [x] Keep the elastic lid off the mystery pot. It gets clingy.
      [x] Keep the jam jar covered by something clear.
    YOU WIN, with no hints! Nobody wants a divorce, and dinner is served.
    That took 2 moves: par.
    Type "next" for The Potluck Aftermath.
    """)
}

test "a circle that would pass 80 columns is wrapped" {
  expect_transcript(
    :grandmother,
    """
      > propose containers
      == Level 6: Grandmother's Pantry (seed 2152) == moves 1, par 2
      LIDS [lunch] [kimchi] [tea] [noodle] [rice] [soup] [pie] [mystery] [jam]
        [x] Keep the noodle bowl covered by something heatproof.
        [x] Keep the amber lid off the kimchi crock. It used to be colorless.
        [ ] Keep the amber lid off the lunch box. It used to be colorless.
        [x] Give the noodle bowl one of its top 3. It's been strung along.
      PEACE: nobody would elope. But the cook is still tapping a spoon.
      > circles
      CIRCLES that keep the peace
        1. The lids move up:
           amber to tea, cork to mystery, hinged to kimchi, bamboo to soup,
           foil to lunch
           meets: Keep the amber lid off the lunch box.
        2. The lids move up:
           dented to rice, elastic to noodle
           breaks: Keep the noodle bowl covered by something heatproof.
      Take one by its number, as in "circle 1".
      > circle 1
      == Level 6: Grandmother's Pantry (seed 2152) == moves 2, par 2
      LIDS [tea] [soup] [mystery] [noodle] [rice] [lunch] [pie] [kimchi] [jam]
        [x] Keep the noodle bowl covered by something heatproof.
        [x] Keep the amber lid off the kimchi crock. It used to be colorless.
        [x] Keep the amber lid off the lunch box. It used to be colorless.
        [x] Give the noodle bowl one of its top 3. It's been strung along.
      YOU WIN, with no hints! Nobody wants a divorce, and dinner is served.
      That took 2 moves: par.
      That was the last level. Type "new" for another cupboard, or "quit".
      > circles
      CIRCLES that keep the peace
        1. The lids move up:
           amber to soup, bamboo to tea
        2. The lids move up:
           dented to rice, elastic to noodle
           breaks: Keep the noodle bowl covered by something heatproof.
        3. The containers move up:
           amber to lunch, foil to soup, bamboo to kimchi, hinged to mystery,
           cork to tea
           breaks: Keep the amber lid off the lunch box.
      Take one by its number, as in "circle 1".
      """,
    seed: 2152,
  )
}

test "wrong lines are refused, and a proposal that changes nothing is free" {
  expect_transcript(:newlyweds, """
    > look
    == Level 2: The Newlyweds' Drawer (seed 1) == moves 0, par 2
    LIDS
      [ ] Keep the jam jar covered by something clear.
      [ ] Give the iron lid one of its top 3. It holds a heavy grudge.
    ELOPING: everyone is single, so any two that fit would run off together.
    > circles
    Make peace first, by hand or by "propose lids".
    > circle 1
    Make peace first, by hand or by "propose lids".
    > circle one
    Name a circle by its number. Type "circles" to list them.
    > propose
    Type "propose lids" or "propose containers".
    > propose soup
    Type "propose lids" or "propose containers".
    > PROPOSE C
    == Level 2: The Newlyweds' Drawer (seed 1) == moves 1, par 2
    LIDS [pie] [jam] [soup] [noodle]
      [x] Keep the jam jar covered by something clear.
      [ ] Give the iron lid one of its top 3. It holds a heavy grudge.
    PEACE: nobody would elope. But the cook is still tapping a spoon.
    > circle 0
    Name a circle by its number. Type "circles" to list them.
    > circle 2
    Name a circle by its number. Type "circles" to list them.
    > circle 1 1
    Name a circle by its number. Type "circles" to list them.
    > propose containers
    == Level 2: The Newlyweds' Drawer (seed 1) == moves 1, par 2
    LIDS [pie] [jam] [soup] [noodle]
      [x] Keep the jam jar covered by something clear.
      [ ] Give the iron lid one of its top 3. It holds a heavy grudge.
    PEACE: nobody would elope. But the cook is still tapping a spoon.
    > undo
    == Level 2: The Newlyweds' Drawer (seed 1) == moves 1, par 2
    LIDS
      [ ] Keep the jam jar covered by something clear.
      [ ] Give the iron lid one of its top 3. It holds a heavy grudge.
    ELOPING: everyone is single, so any two that fit would run off together.
    > undo
    There's nothing to undo.
    """)
}
