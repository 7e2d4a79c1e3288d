import random
import ./catalog { Setting }
import ./scope { Condition, Operator, admits }

// There are more values than bits in a word, of several lengths.
fn random_value(edit rng: random.Rng) -> Choice {
  Choice("x".repeat(rng.below(10)) + "{rng.below(10)}")
}

fn random_scope(edit rng: random.Rng) -> Scope {
  Scope(List.filled_by(1 + rng.below(3), _ => Condition {
    field: if rng.below(4) == 0 { "season" } else { "brand" },
    op: Operator.all[rng.below(2)],
    values: Set.of(List.filled_by(1 + rng.below(50), _ => random_value(edit rng))),
  }))
}

test "a search finds the shortest of the values that trying each one would" (seed: u64) {
  var rng = random.new(seed)
  held = List.filled_by(1 + rng.below(8), _ => random_scope(edit rng))
  access = Access { fields: Set.of(["brand"]), scope: held[0], held }
  rivals = List.filled_by(held.size - 1, at => at + 1).filter(_ => rng.below(2) == 0)
  var passing = Set.of(held.flat_map(scope => listed(scope, "brand"))).filter(value => {
    setting = Setting { value, from: :style }
    admits(held[0], "brand", setting) and not rivals.any(at => admits(held[at], "brand", setting))
  })

  // The second search passes over the first one's answer.
  listing = Listing(access, "brand")
  var present: Choice? = none
  for _ in 0..2 {
    found = listing.shortest(rivals, present)
    expect found?.size == passing.map(value => value.size).min()
    present = found
    if found is some(value) { expect passing.swap_remove(value) }
  }
}
