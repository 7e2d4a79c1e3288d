// The values that a holder's keys list for a field, and which keys admit each.
//
// There may be 25,000 of them, and an offer may search them for each of 500 colors. So that's
// worked out once for the edit, and a search only combines sets of bits.
import bitset { BitSet }
import ./access { Access }
import ./ids { Code }
import ./scope { Choice, Scope, listed }

// The sets hold positions in `values`, which has the shortest first. `own` is those that the key in
// use admits, and `held` has the same for each of the holder's keys.
pub type Listing { values: List<Choice>, own: BitSet, held: List<BitSet> }

pub fn Listing.new(access: Access, field: Code) -> Listing {
  all = access.held.flat_map(scope => listed(scope, field))
  values = Set.of(all.sorted_by(value => value.size))
  own = admitted(access.scope, field, values)
  held = access.held.map(scope => admitted(scope, field, values))
  Listing { values: values.into_list(), own, held }
}

fn admitted(scope: Scope, field: Code, values: Set<Choice>) -> BitSet {
  var positions = BitSet.new().complement(values.size)
  for condition in scope {
    if condition.field != field { continue }
    named = BitSet.of(condition.values.filter_map(value => values.position(value)))
    match condition.op {
      :one_of => positions.retain_all(named)
      :none_of => positions.remove_all(named)
    }
  }

  positions
}

// The shortest value other than `present` that the key in use admits, and none of the rivals does.
// Those are positions in `Access.held`.
pub fn Listing.shortest(self, rivals: [Int], present: Str?) -> Choice? {
  var left = copy @own
  for at, positions in @held {
    if rivals.has(at) { left.remove_all(positions) }
  }

  for at, value in @values {
    if left.has(at) and value != present { return value }
  }

  none
}
