// Chooses which labels to remove from a family.
//
// Removing more labels never makes more series, but it may bring together histograms that can't be
// added. So removing labels one after another could miss a choice that works, and we backtrack.
// That tries choices in order of preference, and with many labels it may never reach one that
// works. So if it runs out of steps, we first find a few labels that keep those histograms apart.
//
// Both are slow to learn that no choice works, as when one odd series is among a million. So a
// search that only answers that question comes before them.

import ./counts { count_exactly, count_lower_bound }
import ./family { Metrics }
import ./merge { exact_series_left, have_same_parts, parts_match, series_lower_bound, without }
import ./syntax { Label }

// Labels that the family fits without, and can be merged without. If a search ran out of steps,
// more steps might have found a better choice.
pub data Choice { removed: List<Str>, ran_out_of_steps: Bool }

// Why there's no choice.
pub type Obstacle =
  // There are this many series even without all the candidates.
  | too_many_series(Size)
  // Every choice that's small enough would combine metrics with different parts.
  | bounds_differ
  // The steps ran out before any choice was found.
  | out_of_steps

// The candidates from `undecided` on are settled, and `removed` has those of them that go. The
// metrics can be merged without `removed`. A branch doesn't list the undecided candidates, since a
// page may have a million of them.
data Branch { removed: List<Str>, undecided: Size }

pub spec fn fits(metrics: Metrics, removed: [Str], allowance: Int) -> Bool {
  series_lower_bound(metrics.entry_list(), Set.of(removed)) <= allowance
}

spec fn is_choice(removed: [Str], metrics: Metrics, candidates: [Str], allowance: Int) -> Bool {
  fits(metrics, removed, allowance) and every label in removed { candidates.has(label) }
}

// If this label stays, no choice among `others` makes the family fit.
pub spec fn has_to_go(label: Str, others: [Str], metrics: Metrics, allowance: Int) -> Bool {
  every names: Set<Str> {
    if not names.has(label) and every name in names { others.has(name) } {
      series_lower_bound(metrics.entry_list(), names) > allowance
    }
  }
}

// Every label had to go, unless there were more candidates than steps and the choice says so.
spec fn is_thorough(
  choice: Choice,
  metrics: Metrics,
  candidates: [Str],
  allowance: Int,
  max_steps: Int,
) -> Bool {
  if choice.ran_out_of_steps { return candidates.size > max_steps }
  every label in choice.removed { has_to_go(label, choice.removed, metrics, allowance) }
}

pub spec fn are_alike(metrics: Metrics) -> Bool {
  every _, readings in metrics { parts_match(readings, metrics.value_at(0)) }
}

// The candidates start with the one that would be missed least. Each search has `max_steps` steps.
pub fn choose(metrics: Metrics, candidates: [Str], allowance: Int, max_steps: Int) -> Choice
    fails Obstacle {
  from candidates
  claim if succeeds { is_choice(result.removed, metrics, candidates, allowance) }

  // They fit in a Set, which a caller's proof needs in order to use the next claims.
  claim Set.of(candidates) returns _

  spec left = exact_series_left(metrics.entry_list(), Set.of(candidates))
  claim (fails :too_many_series(_)) == (left > allowance)
  claim if fails :too_many_series(fewest) { fewest == left }

  // If the metrics all have the same parts, the only obstacle is that there are too many.
  claim if are_alike(metrics) { succeeds or fails :too_many_series(_) }

  // And then no label goes needlessly unless the steps ran out, which takes more labels than steps.
  claim if are_alike(metrics) and succeeds {
    is_thorough(result, metrics, candidates, allowance, max_steps)
  }

  proof merge.lower_bound_holds(metrics.entry_list(), Set.of(candidates))
  is_uniform = have_one_layout(metrics)
  fewest = if is_uniform {
    count_lower_bound(metrics, candidates, Int.max_value())
  } else {
    count_exactly(metrics, candidates)
  }

  if fewest > allowance { fail :too_many_series(fewest) }
  if not is_uniform and is_hopeless(metrics, candidates, allowance, max_steps) {
    fail :bounds_differ
  }

  if best_choice(metrics, candidates, allowance, max_steps) is some(choice) { return choice }

  safe = match keep_apart(metrics, candidates, allowance, max_steps) {
    :safe_to_remove(labels) => labels
    :impossible => fail :bounds_differ
    :out_of_steps => fail :out_of_steps
  }

  // This is marked even if it finishes, since the first try had more labels to choose from.
  among_safe = best_choice(metrics, safe, allowance, max_steps) else fail :out_of_steps
  Choice { ..among_safe, ran_out_of_steps: true }
}

// Settles the candidates from last to first, and keeps each one if the family can fit with it. If
// the steps run out, those that are undecided all go. Returns none if that would make metrics
// clash.
fn best_choice(metrics: Metrics, candidates: [Str], allowance: Int, max_steps: Int) -> Choice?
    fails Obstacle {
  from candidates
  proved require fits(metrics, candidates, allowance)
  claim if succeeds and result is some(choice) {
    is_choice(choice.removed, metrics, candidates, allowance)
  }

  claim succeeds or fails :bounds_differ
  claim if are_alike(metrics) {
    succeeds
      and result is some(choice)
      and is_thorough(choice, metrics, candidates, allowance, max_steps)
  }

  // Such a family never backtracks.
  is_uniform = have_one_layout(metrics)

  var pending: List<Branch> = [Branch { removed: [], undecided: candidates.size }]
  for step in 0..max_steps {
    // Every branch fits if all its undecided candidates go as well.
    invariant every branch in pending {
      branch.undecided <= candidates.size
        and fits(metrics, candidates[..branch.undecided] + branch.removed, allowance)
    }

    invariant every branch in pending {
      every label in branch.removed { candidates.has(label) }
    }

    // With no backtracking, each step settles a candidate, and removes it only if it has to go.
    invariant if is_uniform {
      pending.last() is some(top)
        and top.undecided == candidates.size - step
        and every label in top.removed {
          has_to_go(label, candidates[..top.undecided] + top.removed, metrics, allowance)
        }
    }

    Branch { removed, undecided } = pending.pop() else break
    if undecided == 0 { return Choice { removed, ran_out_of_steps: false } }

    next = undecided - 1
    proof merge.removing_fewer_leaves_more(
      metrics.entry_list(),
      Set.of(candidates[..next] + removed),
    )

    with_next = [candidates[next]] + removed
    if is_uniform or find_clash(metrics, with_next) is none {
      pending.push(Branch { removed: with_next, undecided: next })
    }

    // Keeping the label is pushed last so that it's tried first.
    if count_lower_bound(metrics, candidates[..next] + removed, allowance) <= allowance {
      pending.push(Branch { removed, undecided: next })
    }
  }

  best = pending.pop() else fail :bounds_differ
  if best.undecided == 0 {
    return Choice { removed: best.removed, ran_out_of_steps: false }
  }

  // The steps ran out, and it's better to lose the undecided labels than the whole family.
  removed = candidates[..best.undecided] + best.removed
  if not is_uniform and find_clash(metrics, removed) is not none { return none }
  Choice { removed, ran_out_of_steps: true }
}

// The family fits without all of `safe_to_remove`, and nothing clashes, but fewer might do.
type Separation = safe_to_remove(List<Str>) | impossible | out_of_steps

// Keeps as few of the candidates as it can. Wherever two metrics clash, a label that tells them
// apart has to stay, so only those are tried. Among n candidates, it finds any one label that's
// enough in n + 1 steps, and any two in n * n + 1.
fn keep_apart(metrics: Metrics, candidates: [Str], allowance: Int, max_steps: Int) -> Separation {
  from candidates
  claim if result is :safe_to_remove(labels) { is_choice(labels, metrics, candidates, allowance) }

  // The sets of labels to try keeping, with the smallest first.
  var queue: List<Set<Str>> = [Set()]
  for step in 0..max_steps {
    kept = queue.get(step) else return :impossible
    removed = candidates.filter(label => not kept.has(label))
    if count_lower_bound(metrics, removed, allowance) > allowance { continue }

    (a, b) = find_clash(metrics, removed) else return :safe_to_remove(removed)
    differing = Set.of(differing_names(metrics.key_at(a), metrics.key_at(b)))
    for label in reverse removed {
      if queue.size >= max_steps { break }
      if differing.has(label) { queue.push(kept.union(Set.of([label]))) }
    }
  }

  :out_of_steps
}

// The choices that keep all of `kept`, none of `gone`, and some of `options` if there are any.
data Trial { kept: Set<Str> = Set(), gone: Set<Str> = Set(), options: List<Str> = [] }

// Whether it's certain that no choice works. Like `keep_apart`, it keeps a label for each clash,
// but it goes by the nearest metrics that clash, which leave the fewest labels to try.
fn is_hopeless(metrics: Metrics, candidates: [Str], allowance: Int, max_steps: Int) -> Bool {
  var pending: List<Trial> = [Trial {}]
  for _ in 0..max_steps {
    var trial = pending.pop() else break

    // This step keeps the last option alone. Choices that keep any other are left for later.
    if trial.options.pop() is some(label) {
      if not trial.options.is_empty() { pending.push(trial) }
      trial.kept.add(label)
      trial.gone.extend(trial.options)
    }

    removed = candidates.filter(label => not trial.kept.has(label))
    if count_lower_bound(metrics, removed, allowance) > allowance { continue }

    (a, b) = find_clash(metrics, removed) else return false
    (needed, options) = labels_to_keep(metrics, a, b, removed, trial.gone)
    if not needed.is_empty() {
      pending.push(Trial { kept: trial.kept.union(needed), gone: trial.gone })
    } else if not options.is_empty() {
      pending.push(Trial { ..trial, options: removed.filter(label => options.has(label)) })
    }
  }

  pending.is_empty()
}

// Each metric that would meet the clashing ones at `a` and `b` has different parts from one of
// them, so a label that tells it from that one has to stay. Returns those that are the only such
// label for some metric, and then the fewest that any metric has. Those in `gone` don't count.
fn labels_to_keep(
  metrics: Metrics,
  a: Size,
  b: Size,
  removed: [Str],
  gone: Set<Str>,
) -> (Set<Str>, Set<Str>) {
  from metrics
  require a < metrics.size and b < metrics.size

  removed_names = Set.of(removed)
  shared = without(metrics.key_at(a), removed_names)
  var needed = Set<Str>(), fewest = differing_names(metrics.key_at(a), metrics.key_at(b))
  fewest.retain(name => not gone.has(name))
  for labels, readings in metrics {
    // Most metrics wouldn't meet them, and this is the quickest way to see that.
    if not shared.all(label => is_among(label, labels)) { continue }

    other = metrics.key_at(if have_same_parts(readings, metrics.value_at(a)) { b } else { a })

    // These aren't near, and one very long line mustn't be read again for every short one.
    if other.size > 2 * labels.size { continue }

    var names = differing_names(labels, other)
    if not names.all(name => removed_names.has(name)) { continue }

    names.retain(name => not gone.has(name))
    if names is [only] { needed.add(only) }
    if names.size < fewest.size { fewest = names }
  }

  (needed, Set.of(fewest))
}

// This is true of any family with no boundaries, and of most others.
fn have_one_layout(metrics: Metrics) -> Bool {
  claim result == are_alike(metrics)

  metrics.all((_, readings) => have_same_parts(readings, metrics.value_at(0)))
}

// Returns the positions of two metrics with different parts that would meet.
fn find_clash(metrics: Metrics, removed: [Str]) -> (Size, Size)? {
  claim if result is some((a, b)) { a < metrics.size and b < metrics.size }

  names = Set.of(removed)
  var first_positions = Map<List<Label>, Size>()
  for at in 0..metrics.size {
    first = first_positions.get_or_insert(without(metrics.key_at(at), names), at)
    if not have_same_parts(metrics.value_at(first), metrics.value_at(at)) { return (first, at) }
  }

  none
}

fn is_among(label: Label, sorted: [Label]) -> Bool {
  sorted.get(sorted.partition_point(each => each.name < label.name)) == label
}

// Returns the names of the labels that tell two metrics apart. Both lists are sorted by name.
fn differing_names(a: [Label], b: [Label]) -> List<Str> {
  from a, b

  var names = List<Str>(), at = 0
  for label in a {
    while at < b.size and b[at].name < label.name {
      names.push(b[at].name)
      at += 1
    }

    if b.get(at) != label { names.push(label.name) }
    if b.get(at)?.name == label.name { at += 1 }
  }

  names + b[at..].map(label => label.name)
}
