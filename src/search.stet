// Chooses which labels to remove from a family.
//
// Removing more labels never makes more series, but it may bring together histograms that can't be
// added. So removing labels one after another could miss a choice that works, and we backtrack.

import ./family { Metrics, add_counts }
import ./merge { has_source, have_same_parts, parts_match, series_left, without }
import ./syntax { Label }

pub type Choice =
  | remove(List<Str>)
  // There are this many series even without all the candidates.
  | too_many_series(Size)
  // Every choice that's small enough would combine metrics with different parts.
  | bounds_differ
  | gave_up

// The candidates from `undecided` on are settled, and `removed` has those of them that go. The
// metrics can be merged without `removed`. A branch doesn't list the undecided candidates, since a
// page may have a million of them.
data Branch { removed: List<Str>, undecided: Size }

pub spec fn fits(metrics: Metrics, removed: [Str], allowance: Int) -> Bool {
  series_left(metrics.entry_list(), Set.of(removed)) <= allowance
}

pub spec fn are_alike(metrics: Metrics) -> Bool {
  every _, readings in metrics { parts_match(readings, metrics.value_at(0)) }
}

// Settles the candidates from last to first, and keeps each one if the family can fit with it. So
// no label is removed needlessly, unless that takes more than `max_steps` steps to work out.
pub fn choose(metrics: Metrics, candidates: [Str], allowance: Int, max_steps: Int) -> Choice {
  from candidates
  claim if result is :remove(labels) { fits(metrics, labels, allowance) }
  claim if result is :remove(labels) {
    every label in labels { candidates.has(label) }
  }

  // If the metrics all have the same parts, the only obstacle is that there are too many.
  claim if result is :too_many_series(fewest) {
    fewest > allowance and fewest == series_left(metrics.entry_list(), Set.of(candidates))
  }

  claim if are_alike(metrics) { result is :remove(_) | :too_many_series(_) }

  fewest = count_series(metrics, candidates, Int.max_value())
  if fewest > allowance { return :too_many_series(fewest) }

  // This is true of all counters and gauges and most histograms, which then never backtrack.
  is_uniform = metrics.all((_, readings) => have_same_parts(readings, metrics.value_at(0)))

  var pending: List<Branch> = [Branch { removed: [], undecided: candidates.size }]
  for _ in 0..max_steps {
    // Every branch fits if all its undecided candidates go as well.
    invariant every branch in pending {
      branch.undecided <= candidates.size
        and fits(metrics, candidates[..branch.undecided] + branch.removed, allowance)
    }

    invariant every branch in pending {
      every label in branch.removed { candidates.has(label) }
    }

    invariant if is_uniform { not pending.is_empty() }

    Branch { removed, undecided } = pending.pop() else break
    if undecided == 0 { return :remove(removed) }

    next = undecided - 1
    with_next = [candidates[next]] + removed
    if is_uniform or can_merge(metrics, with_next) {
      pending.push(Branch { removed: with_next, undecided: next })
    }

    // Keeping the label is pushed last so that it's tried first.
    if count_series(metrics, candidates[..next] + removed, allowance) <= allowance {
      pending.push(Branch { removed, undecided: next })
    }
  }

  // If the steps ran out, it's better to lose the undecided labels than the whole family.
  best = pending.pop() else return :bounds_differ
  removed = candidates[..best.undecided] + best.removed
  if is_uniform or can_merge(metrics, removed) { :remove(removed) } else { :gave_up }
}

// Counts the series that would be left, but stops as soon as there are more than `enough`.
fn count_series(metrics: Metrics, removed: [Str], enough: Int) -> Size {
  spec entries = metrics.entry_list()
  claim if result <= enough { result == series_left(entries, Set.of(removed)) }

  names = Set.of(removed)
  var seen = Set<List<Label>>(), count: Size = 0
  for done in 0..metrics.size {
    invariant every kept: List<Label> { seen.has(kept) == has_source(kept, entries[..done], names) }

    if seen.add(without(metrics.key_at(done), names)) {
      count = add_counts(count, metrics.value_at(done).size)
    }

    if count > enough { break }
  }

  count
}

fn can_merge(metrics: Metrics, removed: [Str]) -> Bool {
  names = Set.of(removed)
  var first_positions = Map<List<Label>, Size>()
  for at in 0..metrics.size {
    first = first_positions.get_or_insert(without(metrics.key_at(at), names), at)
    if not have_same_parts(metrics.value_at(first), metrics.value_at(at)) { return false }
  }

  true
}
