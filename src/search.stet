// Lists a cupboard's peaceful arrangements, by settling one lid at a time.
import ./arrangement { Arrangement }
import ./cupboard { Cupboard }
import ./kitchenware { Lid, Pair }

pub fn peaceful_arrangements(cupboard: Cupboard) -> List<Arrangement> {
  completions(cupboard, Arrangement(), cupboard.lids.keys())
}

// Returns every peaceful way to settle the waiting lids, without moving the others.
fn completions(cupboard: Cupboard, partial: Arrangement, waiting: [Lid]) -> List<Arrangement> {
  if is_doomed(cupboard, partial, waiting) { return [] }
  lid = waiting.first() else return if cupboard.is_peaceful(partial) { [copy partial] } else { [] }

  var found = completions(cupboard, partial, waiting[1..])  // The lid may be left over.
  for container, _ in cupboard.containers {
    pair = Pair { lid, container }
    if cupboard.fits(pair) and partial.lid_of(container) is none {
      found.append(completions(cupboard, partial.after([pair]), waiting[1..]))
    }
  }

  found
}

// Whether a settled lid will elope, wherever the waiting lids go.
fn is_doomed(cupboard: Cupboard, partial: Arrangement, waiting: [Lid]) -> Bool {
  for container, ranking in cupboard.containers {
    partner = partial.lid_of(container)
    for lid in ranking {
      if partner == lid { break }
      if waiting.has(lid) {
        // An open container may yet get this lid, and lose interest in the rest.
        if partner is none { break }
      } else if cupboard.would_elope(partial, Pair { lid, container }) {
        return true
      }
    }
  }

  false
}
