// Sittings with `new` and `next`.
import ./replay { expect_transcript }

test "working it out by hand beats par, and the next deal starts at 0" {
  expect_transcript(:newlyweds, """
    > look
    == Level 2: The Newlyweds' Drawer (seed 1) == moves 0, par 2
    LIDS
      [ ] Keep the jam jar covered by something clear.
      [ ] Give the iron lid one of its top 3. It holds a heavy grudge.
    ELOPING: everyone is single, so any two that fit would run off together.
    > d n, e j, h s, i p
    == Level 2: The Newlyweds' Drawer (seed 1) == moves 1, par 2
    LIDS [noodle] [jam] [soup] [pie]
      [x] Keep the jam jar covered by something clear.
      [x] Give the iron lid one of its top 3. It holds a heavy grudge.
    YOU WIN, with no hints! Nobody wants a divorce, and dinner is served.
    That took 1 move: 1 under par.
    Type "next" for The Office Kitchen.
    > next
    == Level 3: The Office Kitchen (seed 2) == moves 0, par 4
    LIDS
      [ ] Keep the rice pan covered by something heatproof.
      [ ] Give the amber lid one of its top 3. It has served since 1974.
    ELOPING: everyone is single, so any two that fit would run off together.
    """)
}

test "new skips a seed that would deal the same cupboard" {
  expect_transcript(
    :student,
    """
      > new
      == Level 1: The Student Shelf (seed 11066) == moves 0, par 2
      LIDS
        [ ] Keep the pie dish covered by something clear.
      ELOPING: everyone is single, so any two that fit would run off together.
      > new 2
      == Level 2: The Newlyweds' Drawer (seed 11067) == moves 0, par 2
      LIDS
        [ ] Keep the rice pan covered by something heatproof.
        [x] Keep the dented lid off the mystery pot. That's how it got the dent.
      ELOPING: everyone is single, so any two that fit would run off together.
      """,
    seed: 11064,
  )
}

test "a deal can't be undone, and next stays at the last level" {
  expect_transcript(:potluck, """
    > new 0
    The levels go from 1 to 6, as in "new 3".
    > new 7
    The levels go from 1 to 6, as in "new 3".
    > new level 3
    The levels go from 1 to 6, as in "new 3".
    > propose lids
    == Level 5: The Potluck Aftermath (seed 1) == moves 1, par 3
    LIDS [tea] [soup] [lunch] [mystery] [noodle] [kimchi] [rice]
      [ ] Keep the lunch box covered by something leakproof.
      [ ] Give the lunch box one of its top 3. It has a long commute.
      [x] Give the cork lid one of its top 3. It bottles things up.
    PEACE: nobody would elope. But the cook is still tapping a spoon.
    > next
    == Level 6: Grandmother's Pantry (seed 2) == moves 0, par 3
    LIDS
      [ ] Keep the soup tub covered by something leakproof.
      [ ] Keep the mystery pot covered by something airtight.
      [x] Keep the elastic lid off the rice pan. It gets clingy.
      [ ] Give the noodle bowl its first choice. It's been strung along.
    ELOPING: everyone is single, so any two that fit would run off together.
    > undo
    There's nothing to undo.
    > next
    == Level 6: Grandmother's Pantry (seed 3) == moves 0, par 4
    LIDS
      [ ] Keep the kimchi crock covered by something airtight.
      [x] Keep the hinged lid off the noodle bowl. It becomes unhinged.
      [x] Keep the foil lid off the noodle bowl. Sparks flew, in the microwave.
      [x] Keep the foil lid off the mystery pot. Sparks flew, in the microwave.
    ELOPING: everyone is single, so any two that fit would run off together.
    > new 1
    == Level 1: The Student Shelf (seed 4) == moves 0, par 2
    LIDS
      [ ] Keep the soup tub covered by something leakproof.
    ELOPING: everyone is single, so any two that fit would run off together.
    """)
}

test "the smallest seed comes after the largest" {
  expect_transcript(
    :student,
    """
      > new
      == Level 1: The Student Shelf (seed -9223372036854775808) == moves 0, par 2
      LIDS
        [ ] Keep the soup tub covered by something leakproof.
      ELOPING: everyone is single, so any two that fit would run off together.
      """,
    seed: Int.max_value(),
  )
}
