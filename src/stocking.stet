// Makes up a cupboard. Random rankings seldom allow more than two peaceful arrangements, so these
// are written around a history of exchanges. Each lid ranks its partners from first to last, and
// each container from last to first, which makes every arrangement in the history peaceful.
import random { Rng }
import ./arrangement { Arrangement, swapped }
import ./cupboard { Cupboard }
import ./kitchenware { Container, Lid, Pair }
import ./levels { Level }

const longest_circle = 4
const most_fits_per_lid = 6  // With more, a ranking is too long to take in at a glance.

// A lid and a container rank each other once, or not at all.
pub spec fn is_mutual(cupboard: Cupboard) -> Bool {
  every pair: Pair {
    by_lid = if cupboard.lids.get(pair.lid) is some(ranking) {
      ranking.count_of(pair.container)
    } else {
      0
    }

    by_container = if cupboard.containers.get(pair.container) is some(ranking) {
      ranking.count_of(pair.lid)
    } else {
      0
    }

    by_lid == by_container <= 1
  }
}

pub fn stock(level: Level, edit rng: Rng) -> Cupboard {
  claim is_mutual(result) and result.containers.has(:soup)

  var lids = rng.sample(Lid.all, level.lids)
  prove lids.all_distinct(lid => lid)
  var containers = rng.sample(Container.all.filter(other => other != :soup), level.containers - 1)
  containers.push(:soup)
  rng.shuffle(edit lids)
  rng.shuffle(edit containers)
  prove lids.all_distinct(lid => lid)

  var cupboard = Cupboard { lids: Map(), containers: Map() }
  for lid in Lid.all {
    if lids.has(lid) { cupboard.lids[lid] = [] }
  }

  for at, container in Container.all {
    invariant at <= Int(Container.soup) or cupboard.containers.has(:soup)

    if containers.has(container) { cupboard.containers[container] = [] }
  }

  couples = min(lids.size, containers.size)  // Whatever is over stays single.
  first_pairs = List.filled_by(couples, at => Pair { lid: lids[at], container: containers[at] })
  history = write_history(edit cupboard, first_pairs, edit rng)
  add_decoys(edit cupboard, history, edit rng)
  cupboard
}

fn write_history(edit cupboard: Cupboard, first_pairs: [Pair], edit rng: Rng) -> List<Arrangement> {
  proved require is_mutual(cupboard), first_pairs.all_distinct(pair => pair.lid)
  claim is_mutual(cupboard)
  claim if (old cupboard).containers.has(:soup) { cupboard.containers.has(:soup) }

  var present = Arrangement(), history = List<Arrangement>(), proposed = copy first_pairs
  for _ in 0..4 * first_pairs.size {
    invariant is_mutual(cupboard) and proposed.all_distinct(pair => pair.lid)

    if proposed.all(pair => can_meet(cupboard, pair)) {
      for at, pair in proposed {
        invariant is_mutual(cupboard)
        invariant every later in at..proposed.size { not cupboard.fits(proposed[later]) }

        introduce(edit cupboard, pair, fit_count(cupboard, pair.lid), 0)
      }

      present = present.after(proposed)
      history.push(present)
    }

    proposed = swapped(rng.sample(present.pairs.keys(), rng.between(2, longest_circle)))
  }

  history
}

// Hides the history among other fits. They may spoil its first and last arrangements, so that
// giving one side all of its favorites doesn't always bring peace.
fn add_decoys(edit cupboard: Cupboard, history: [Arrangement], edit rng: Rng) {
  proved require is_mutual(cupboard)
  claim is_mutual(cupboard)
  claim if (old cupboard).containers.has(:soup) { cupboard.containers.has(:soup) }

  var candidates = kitchenware.all_pairs()
  rng.shuffle(edit candidates)
  for pair in candidates {
    if not can_meet(cupboard, pair) { continue }
    suitors = cupboard.containers.get(pair.container) else panic("the container is in the cupboard")
    var trial = cupboard
    introduce(
      edit trial,
      pair,
      rng.between(0, fit_count(cupboard, pair.lid)),
      rng.between(0, suitors.size),
    )
    if every at in 1..history.size - 1 { not trial.would_elope(history[at], pair) } {
      cupboard = trial
    }
  }
}

fn can_meet(cupboard: Cupboard, pair: Pair) -> Bool {
  cupboard.lids.has(pair.lid)
    and cupboard.containers.has(pair.container)
    and not cupboard.fits(pair)
    and fit_count(cupboard, pair.lid) < most_fits_per_lid
}

// Puts each of a pair in the other's ranking.
fn introduce(edit cupboard: Cupboard, pair: Pair, container_place: Int, lid_place: Int) {
  proved require is_mutual(cupboard), not cupboard.fits(pair)
  claim is_mutual(cupboard)
  claim every other: Pair {
    cupboard.fits(other) == (other == pair or (old cupboard).fits(other))
  }

  claim if (old cupboard).containers.has(:soup) { cupboard.containers.has(:soup) }

  cupboard.lids.get_or_insert(pair.lid, []).insert(container_place, pair.container)
  cupboard.containers.get_or_insert(pair.container, []).insert(lid_place, pair.lid)
}

fn fit_count(cupboard: Cupboard, lid: Lid) -> Size {
  (cupboard.lids.get(lid) else panic("the lid is in the cupboard")).size
}
