// Lists the labels that may be removed from a family.

import ./family { Family, Metrics }
import ./policy { Policy, Rank }
import ./syntax { Label }

// Returns the labels that the family has and that may be removed, with the first to go first.
pub fn removable_labels(family: Family, policy: Policy) -> List<Str> {
  from family
  claim every label in result { policy.permits_removing(family.name, label) }
  claim every labels, _ in family.metrics {
    every label in labels {
      if policy.permits_removing(family.name, label.name) { result.has(label.name) }
    }
  }

  var ranked = List<(Rank, Int, Str)>()
  value_counts = count_values(family.metrics)
  for name, value_count in value_counts {
    invariant every entry in ranked { policy.permits_removing(family.name, entry.2) }

    rank = policy.removal_rank(family.name, name) else continue

    // Among the labels that `*` stands for, the one with the most values is likeliest to be
    // careless.
    ranked.push((rank, -value_count, name))
  }

  ranked.sort()
  prove every name, _ in value_counts {
    if policy.permits_removing(family.name, name) {
      any entry in ranked { entry.2 == name }
    }
  }

  ranked.map(((_, _, name)) => name)
}

// Counts each label's distinct values.
fn count_values(metrics: Metrics) -> Map<Str, Size> {
  from metrics
  claim every labels, _ in metrics {
    every label in labels { result.has(label.name) }
  }

  var distinct = Set<Label>()
  for labels, _ in metrics { distinct.extend(labels) }

  var counts = Map<Str, Size>()
  for label in distinct { counts.get_or_insert(label.name, 0) += 1 }
  counts
}
