// Sittings with `new` and `next`.
import ./replay { expect_transcript }

test "working it out by hand beats par, and the next deal starts at 0" {
  expect_transcript(:newlyweds, """
    > look
    == Level 2: The Newlyweds' Drawer (seed 1) == moves 0, par 2
    LIDS
      [ ] Keep the jam jar covered by something clear.
      [ ] Give the iron lid one of its top 3. It holds a heavy grudge.
    ELOPING: everyone is single, so any two that fit would run off together.
    > d n, e j, h s, i p
    == Level 2: The Newlyweds' Drawer (seed 1) == moves 1, par 2
    LIDS [noodle] [jam] [soup] [pie]
      [x] Keep the jam jar covered by something clear.
      [x] Give the iron lid one of its top 3. It holds a heavy grudge.
    YOU WIN, with no hints! Nobody wants a divorce, and dinner is served.
    That took 1 move: 1 under par.
    Type "next" for The Office Kitchen.
    > next
    == Level 3: The Office Kitchen (seed 2) == moves 0, par 4
    LIDS
      [ ] Keep the rice pan covered by something heatproof.
      [ ] Give the amber lid one of its top 3. It has served since 1974.
    ELOPING: everyone is single, so any two that fit would run off together.
    """)
}

test "new skips a seed that would deal the same cupboard" {
  expect_transcript(
    :student,
    """
      > new
      == Level 1: The Student Shelf (seed 11066) == moves 0, par 2
      LIDS
        [ ] Keep the pie dish covered by something clear.
      ELOPING: everyone is single, so any two that fit would run off together.
      > new 2
      == Level 2: The Newlyweds' Drawer (seed 11067) == moves 0, par 2
      LIDS
        [ ] Keep the rice pan covered by something heatproof.
        [x] Keep the dented lid off the mystery pot. That's how it got the dent.
      ELOPING: everyone is single, so any two that fit would run off together.
      """,
    seed: 11064,
  )
}
