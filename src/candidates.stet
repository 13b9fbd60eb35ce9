// Lists the labels that have to be removed from a family, and those that may be.

import ./family { Family, Metrics, Reading }
import ./policy { Policy, Rank }
import ./syntax { Label }

// Returns the unwanted labels that the family has, sorted by name.
pub fn unwanted_labels(family: Family, policy: Policy) -> List<Str> {
  from family
  claim every name: Str {
    result.has(name) == (policy.is_unwanted(family.name, name) and has_label(family.metrics, name))
  }

  claim result.is_sorted()

  if not policy.lists_any_unwanted(family.name) { return [] }
  label_names(family.metrics)
    .keys()
    .filter(name => policy.lists_as_unwanted(family.name, name))
    .sorted()
}

// Whether some line has a value for this label, which may be the one that holds its bound.
pub spec fn has_label(metrics: Metrics, name: Str) -> Bool {
  any entry in metrics.entry_list() { is_named_in(entry.key, entry.value, name) }
}

spec fn is_named_in(labels: [Label], readings: [Reading], name: Str) -> Bool {
  (any label in labels { label.name == name })
    or any reading in readings { reading.part.role.bound_label == name }
}

fn label_names(metrics: Metrics) -> Set<Str> {
  from metrics
  claim every name: Str { result.has(name) == has_label(metrics, name) }

  var names = Set<Str>()
  for done in 0..metrics.size {
    add_names(edit names, metrics.key_at(done), metrics.value_at(done))
  }

  names
}

fn add_names(edit names: Set<Str>, labels: [Label], readings: [Reading]) {
  from labels
  claim every name: Str {
    names.has(name) == ((old names).has(name) or is_named_in(labels, readings, name))
  }

  for label in labels { names.add(label.name) }
  for reading in readings {
    if reading.part.role.bound_label is some(name) { names.add(name) }
  }
}

// Returns the labels that the family has and that may be removed, with the first to go first.
pub fn removable_labels(metrics: Metrics, family: Str, policy: Policy) -> List<Str> {
  from metrics
  claim every label in result { policy.is_removable(family, label) }
  claim result.all_distinct(name => name)
  claim every name in result { is_in_keys(metrics, name) }
  claim every labels, _ in metrics {
    every label in labels {
      if policy.is_removable(family, label.name) { result.has(label.name) }
    }
  }

  var ranked = List<(Rank, Int, Str)>()
  value_counts = count_values(metrics)
  for name, value_count in value_counts {
    invariant every entry in ranked { policy.is_removable(family, entry.2) }
    invariant every entry in ranked { value_counts.has(entry.2) and not _rest.has(entry.2) }
    invariant ranked.all_distinct(entry => entry.2)

    rank = policy.removal_rank(family, name) else continue

    // Among the labels that `*` stands for, the one with the most values is likeliest to be
    // careless.
    ranked.push((rank, -value_count, name))
  }

  ranked.sort()
  prove every name, _ in value_counts {
    if policy.is_removable(family, name) {
      any entry in ranked { entry.2 == name }
    }
  }

  ranked.map(((_, _, name)) => name)
}

pub spec fn is_in_keys(metrics: Metrics, name: Str) -> Bool {
  any labels, _ in metrics {
    any label in labels { label.name == name }
  }
}

// Counts each label's distinct values.
fn count_values(metrics: Metrics) -> Map<Str, Size> {
  from metrics
  claim every name, _ in result { is_in_keys(metrics, name) }
  claim every labels, _ in metrics {
    every label in labels { result.has(label.name) }
  }

  var distinct = Set<Label>()
  for labels, _ in metrics {
    invariant every label in distinct { is_in_keys(metrics, label.name) }
    invariant every done, _ in metrics {
      _rest.has(done) or every label in done { distinct.has(label) }
    }

    distinct.extend(labels)
  }

  var counts = Map<Str, Size>()
  for label in distinct {
    invariant every name, _ in counts { is_in_keys(metrics, name) }
    invariant every done in distinct { _rest.has(done) or counts.has(done.name) }

    counts.get_or_insert(label.name, 0) += 1
  }

  counts
}
