// Lists a cupboard's peaceful arrangements, by settling one lid at a time.
import ./arrangement { Arrangement }
import ./cupboard { Cupboard }
import ./kitchenware { Lid, Pair }

// The list has every peaceful arrangement, once each, and nothing else.
pub spec fn lists_every_peace(cupboard: Cupboard, peaces: [Arrangement]) -> Bool {
  (every peace in peaces { cupboard.is_stable(peace) })
    and (every peace: Arrangement { not cupboard.is_stable(peace) or peaces.has(peace) })
    and has_no_repeats(peaces)
}

pub spec fn has_no_repeats(peaces: [Arrangement]) -> Bool {
  every later in 0..peaces.size {
    every earlier in 0..later { peaces[earlier] != peaces[later] }
  }
}

// The two differ only in where the waiting lids are.
spec fn completes(whole: Arrangement, partial: Arrangement, waiting: [Lid]) -> Bool {
  every pair: Pair {
    waiting.has(pair.lid) or whole.pairs.has(pair) == partial.pairs.has(pair)
  }
}

pub fn peaceful_arrangements(cupboard: Cupboard) -> List<Arrangement> {
  claim lists_every_peace(cupboard, result)

  completions(cupboard, Arrangement(), cupboard.lids.keys())
}

// Returns every peaceful way to settle the waiting lids, without moving the others.
fn completions(cupboard: Cupboard, partial: Arrangement, waiting: [Lid]) -> List<Arrangement> {
  proved require waiting.all_distinct(lid => lid)
  proved require every pair in partial.pairs { not waiting.has(pair.lid) }

  claim every peace in result {
    cupboard.is_stable(peace) and completes(peace, partial, waiting)
  }

  claim every peace: Arrangement {
    if cupboard.is_stable(peace) and completes(peace, partial, waiting) { result.has(peace) }
  }

  claim has_no_repeats(result)

  if is_doomed(cupboard, partial, waiting) { return [] }
  lid = waiting.first() else return if cupboard.is_peaceful(partial) { [copy partial] } else { [] }

  var found = completions(cupboard, partial, waiting[1..])  // The lid may be left over.
  prove every other: Lid {
    waiting.has(other) == (other == lid or waiting[1..].has(other))
  }

  prove not waiting[1..].has(lid)
  for container, _ in cupboard.containers {
    invariant every peace in found {
      cupboard.is_stable(peace) and completes(peace, partial, waiting)
    }

    invariant every peace in found {
      every held in peace.pairs { held.lid != lid or not _rest.has(held.container) }
    }

    invariant has_no_repeats(found)
    invariant every peace: Arrangement {
      if cupboard.is_stable(peace) and completes(peace, partial, waiting) {
        found.has(peace)
          or any held in peace.pairs { held.lid == lid and _rest.has(held.container) }
      }
    }

    pair = Pair { lid, container }
    if cupboard.fits(pair) and partial.lid_of(container) is none {
      next = partial.after([pair])
      prove every other: Pair {
        next.pairs.has(other) == (other == pair or partial.pairs.has(other))
      }

      prove every peace: Arrangement {
        completes(peace, next, waiting[1..])
          == (completes(peace, partial, waiting) and peace.pairs.has(pair))
      }

      more = completions(cupboard, next, waiting[1..])
      proof joins_without_repeats(found, more, pair)
      found.append(more)
    }
  }

  found
}

// Whether a settled lid will elope, wherever the waiting lids go.
fn is_doomed(cupboard: Cupboard, partial: Arrangement, waiting: [Lid]) -> Bool {
  proved require every pair in partial.pairs { not waiting.has(pair.lid) }

  claim every whole: Arrangement {
    if result and completes(whole, partial, waiting) { not cupboard.is_stable(whole) }
  }

  for container, ranking in cupboard.containers {
    partner = partial.lid_of(container)
    for place, lid in ranking {
      invariant partner is not none or every better in 0..place { not waiting.has(ranking[better]) }

      if partner == lid { break }
      if waiting.has(lid) {
        // An open container may yet get this lid, and lose interest in the rest.
        if partner is none { break }
      } else if cupboard.would_elope(partial, Pair { lid, container }) {
        prove every whole: Arrangement {
          if completes(whole, partial, waiting) {
            cupboard.prefer_each_other(whole, Pair { lid, container })
          }
        }

        return true
      }
    }
  }

  false
}

proof fn joins_without_repeats(first: [Arrangement], second: [Arrangement], pair: Pair) {
  require has_no_repeats(first), every peace in first { not peace.pairs.has(pair) }
  require has_no_repeats(second), every peace in second { peace.pairs.has(pair) }

  claim has_no_repeats(first + second)
}
