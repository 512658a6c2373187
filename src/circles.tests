import ./arrangement { swapped }
import ./fixtures { Pick, lid_place, love_triangle, pairs, random_cupboard }
import ./levels { Level }
import ./puzzle { Puzzle }
import ./search { peaceful_arrangements }

fn triangle_circles(present: Arrangement) -> List<List<Pair>> {
  open_circles(love_triangle(), peaceful_arrangements(love_triangle()), present)
}

test "a circle that jumps over a third peace isn't open" {
  expect triangle_circles(fixtures.best_for_lids())
    == [pairs([(:amber, :soup), (:bamboo, :pie), (:foil, :jam)])]
}

test "the circle in which the lids move up comes first" {
  expect triangle_circles(fixtures.compromise()) == [
    pairs([(:amber, :jam), (:foil, :pie), (:bamboo, :soup)]),
    pairs([(:amber, :pie), (:bamboo, :jam), (:foil, :soup)]),
  ]
}

// Every circle that fits and begins with these pairs' lids, with its alphabetically first in front.
fn circles_from(cupboard: Cupboard, present: Arrangement, start: [Pair]) -> List<List<Pair>> {
  var found = List<List<Pair>>()
  if start.size >= 2 { found.push(swapped(start)) }
  for held in present.pairs {
    taken = Pair { lid: start[start.size - 1].lid, container: held.container }
    if held.lid.name > start[0].lid.name and not start.has(held) and cupboard.fits(taken) {
      found.append(circles_from(cupboard, present, start + [held]))
    }
  }

  found
}

// The rules of NOTES.md, applied to every circle in turn.
fn slow_open_circles(
  cupboard: Cupboard,
  peaces: [Arrangement],
  present: Arrangement,
) -> List<List<Pair>> {
  var up = List<List<Pair>>(), down = List<List<Pair>>()
  for first in present.pairs.keys().sorted_by(pair => pair.lid.name) {
    for circle in circles_from(cupboard, present, [first]) {
      next = present.after(circle)
      if not cupboard.is_peaceful(next) { continue }
      between = peaces.count(third => cupboard.lids.all((lid, _) => {
        there = lid_place(cupboard, lid, third)
        (there - lid_place(cupboard, lid, present)) * (there - lid_place(cupboard, lid, next)) <= 0
      }))

      if between > 2 { continue }
      if circle.all(
        pair => lid_place(cupboard, pair.lid, next) < lid_place(cupboard, pair.lid, present)
      ) {
        up.push(circle)
      } else {
        down.push(circle)
      }
    }
  }

  up + down
}

fn expect_lists_match(cupboard: Cupboard) {
  peaces = peaceful_arrangements(cupboard)
  for peace in peaces {
    expect open_circles(cupboard, peaces, peace) == slow_open_circles(cupboard, peaces, peace)
  }
}

test "matches trying every circle, from every peace of a deal" (level: Level, seed: Int) {
  set_time_limit(120s)
  expect_lists_match(Puzzle.deal(level, seed).cupboard)
}

test "matches trying every circle, in any cupboard" (seed: Int, misfits: List<(Pick, Pick)>) {
  expect_lists_match(random_cupboard(seed, misfits))
}
