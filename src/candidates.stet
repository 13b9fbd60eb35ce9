// Lists the labels that have to be removed from a family, and those that may be.

import ./family { Family, Metrics }
import ./policy { Policy, Rank }
import ./syntax { Label }

// Returns the unwanted labels that the family has, sorted by name.
pub fn unwanted_labels(family: Family, policy: Policy) -> List<Str> {
  from family

  if not policy.lists_any_unwanted(family.name) { return [] }
  label_names(family.metrics)
    .keys()
    .filter(name => policy.lists_as_unwanted(family.name, name))
    .sorted()
}

// This includes `le` and `quantile` where they hold a bound.
fn label_names(metrics: Metrics) -> Set<Str> {
  from metrics

  var names = Set<Str>()
  for labels, readings in metrics {
    for label in labels { names.add(label.name) }
    for reading in readings {
      if reading.part.role.bound_label is some(name) { names.add(name) }
    }
  }

  names
}

// Returns the labels that the family has and that may be removed, with the first to go first.
pub fn removable_labels(family: Family, policy: Policy) -> List<Str> {
  from family
  claim every label in result { policy.is_removable(family.name, label) }
  claim every labels, _ in family.metrics {
    every label in labels {
      if policy.is_removable(family.name, label.name) { result.has(label.name) }
    }
  }

  var ranked = List<(Rank, Int, Str)>()
  value_counts = count_values(family.metrics)
  for name, value_count in value_counts {
    invariant every entry in ranked { policy.is_removable(family.name, entry.2) }

    rank = policy.removal_rank(family.name, name) else continue

    // Among the labels that `*` stands for, the one with the most values is likeliest to be
    // careless.
    ranked.push((rank, -value_count, name))
  }

  ranked.sort()
  prove every name, _ in value_counts {
    if policy.is_removable(family.name, name) {
      any entry in ranked { entry.2 == name }
    }
  }

  ranked.map(((_, _, name)) => name)
}

// Counts each label's distinct values.
fn count_values(metrics: Metrics) -> Map<Str, Size> {
  from metrics
  claim every labels, _ in metrics {
    every label in labels { result.has(label.name) }
  }

  var distinct = Set<Label>()
  for labels, _ in metrics { distinct.extend(labels) }

  var counts = Map<Str, Size>()
  for label in distinct { counts.get_or_insert(label.name, 0) += 1 }
  counts
}
