// Every lid and container that a cupboard may hold. No two names begin with the same letter, so
// one letter is enough to type.

pub type Quality = leakproof | airtight | heatproof | clear

pub table Lid | qualities: [Quality] {
  amber       | [:leakproof, :clear]
  bamboo      | [:airtight]
  cork        | [:leakproof, :airtight]
  dented      | [:heatproof]
  elastic     | [:airtight, :clear]
  foil        | [:heatproof]
  glass       | [:heatproof, :clear]
  hinged      | [:leakproof, :airtight]
  iron        | [:leakproof, :heatproof]
}

pub table Container | title: Str {
  jam               | "jam jar"
  kimchi            | "kimchi crock"
  lunch             | "lunch box"
  mystery           | "mystery pot"
  noodle            | "noodle bowl"
  pie               | "pie dish"
  rice              | "rice pan"
  soup              | "soup tub"
  tea               | "tea tin"
}

pub data Pair { lid: Lid, container: Container }

pub fn all_pairs() -> List<Pair> {
  claim every pair: Pair { result.has(pair) }

  Lid.all.flat_map(lid => Container.all.map(container => Pair { lid, container }))
}

// Circles are put in alphabetical order by their lids' places in the table.
expect Lid.all.map(lid => lid.name).is_sorted()

test "no two names begin with the same letter" {
  initials = Lid.all.map(lid => lid.name[0]) + Container.all.map(container => container.name[0])
  expect Set.of(initials).size == initials.size
}
