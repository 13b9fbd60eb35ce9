// Finds the labels that have to stay if no two metrics with different parts are to meet. Such a
// meeting is a clash.

import ./counts { count_lower_bound, fits }
import ./family { Metrics, have_same_parts }
import ./label_lists { differing_names, is_among, without }
import ./syntax { Label }

// Returns the positions of two metrics with different parts that would meet.
pub fn find_clash(metrics: Metrics, removed: [Str]) -> (Size, Size)? {
  claim if result is some((a, b)) { a < metrics.size and b < metrics.size }

  names = Set.of(removed)
  var first_positions = Map<List<Label>, Size>()
  for at in 0..metrics.size {
    first = first_positions.get_or_insert(without(metrics.key_at(at), names), at)
    if not have_same_parts(metrics.value_at(first), metrics.value_at(at)) { return (first, at) }
  }

  none
}

// Without all the safe labels, the family fits and nothing clashes. It may fit with some of them.
pub type Separation = safe_to_remove(List<Str>) | impossible | out_of_steps

// Keeps as few of the candidates as it can. Wherever two metrics clash, a label that tells them
// apart has to stay, so only those are tried. Among n candidates, it finds any one label that's
// enough in n + 1 steps, and any two in n * n + 1.
pub fn keep_apart(
  metrics: Metrics,
  candidates: [Str],
  allowance: Int,
  max_steps: Int,
) -> Separation {
  from candidates
  claim if result is :safe_to_remove(labels) {
    Set.of(labels) returns _
      and fits(metrics, labels, allowance)
      and every label in labels { candidates.has(label) }
  }

  // The sets of labels to try keeping, with the smallest first.
  var queue: List<Set<Str>> = [Set()]
  for step in 0..max_steps {
    kept = queue.get(step) else return :impossible
    removed = candidates.filter(label => not kept.has(label))
    if count_lower_bound(metrics, removed, allowance) > allowance { continue }

    (a, b) = find_clash(metrics, removed) else return :safe_to_remove(removed)
    differing = Set.of(differing_names(metrics.key_at(a), metrics.key_at(b)))
    for label in reverse removed {
      if queue.size >= max_steps { break }
      if differing.has(label) { queue.push(kept.union(Set.of([label]))) }
    }
  }

  :out_of_steps
}

// The choices that keep all of `kept`, none of `gone`, and some of `options` if there are any.
data Trial { kept: Set<Str> = Set(), gone: Set<Str> = Set(), options: List<Str> = [] }

// Whether it's certain that no choice works. Like `keep_apart`, it keeps a label for each clash,
// but it goes by the nearest metrics that clash, which leave the fewest labels to try.
pub fn is_hopeless(metrics: Metrics, candidates: [Str], allowance: Int, max_steps: Int) -> Bool {
  var pending: List<Trial> = [Trial {}]
  for _ in 0..max_steps {
    var trial = pending.pop() else break

    // This step keeps the last option alone. Choices that keep any other are left for later.
    if trial.options.pop() is some(label) {
      if not trial.options.is_empty() { pending.push(trial) }
      trial.kept.add(label)
      trial.gone.extend(trial.options)
    }

    removed = candidates.filter(label => not trial.kept.has(label))
    if count_lower_bound(metrics, removed, allowance) > allowance { continue }

    (a, b) = find_clash(metrics, removed) else return false
    Separators { needed, options } = find_separators(metrics, a, b, removed, trial.gone)
    if not needed.is_empty() {
      pending.push(Trial { kept: trial.kept.union(needed), gone: trial.gone })
    } else if not options.is_empty() {
      pending.push(Trial { ..trial, options: removed.filter(label => options.has(label)) })
    }
  }

  pending.is_empty()
}

// The labels that have to stay because of one clash. If both sets are empty, none could prevent it.
data Separators {
  // All of these have to stay.
  needed: Set<Str>,
  // At least one of these has to stay. It's the shortest such list that was found.
  options: Set<Str>,
}

// The metrics at `a` and `b` clash without `removed`. Any other that would meet them clashes with
// one of the two, so one of the labels that tell it from that one has to stay. Those in `gone`
// can't.
fn find_separators(
  metrics: Metrics,
  a: Size,
  b: Size,
  removed: [Str],
  gone: Set<Str>,
) -> Separators {
  from metrics
  require a < metrics.size and b < metrics.size

  removed_names = Set.of(removed)
  shared = without(metrics.key_at(a), removed_names)
  var needed = Set<Str>(), fewest = differing_names(metrics.key_at(a), metrics.key_at(b))
  fewest.retain(name => not gone.has(name))
  for labels, readings in metrics {
    // Most metrics wouldn't meet them, and this is the quickest way to see that.
    if not shared.all(label => is_among(label, labels)) { continue }

    other = metrics.key_at(if have_same_parts(readings, metrics.value_at(a)) { b } else { a })

    // These aren't near, and one very long line mustn't be read again for every short one.
    if other.size > 2 * labels.size { continue }

    var names = differing_names(labels, other)
    if not names.all(name => removed_names.has(name)) { continue }

    names.retain(name => not gone.has(name))
    if names is [only] { needed.add(only) }
    if names.size < fewest.size { fewest = names }
  }

  Separators { needed, options: Set.of(fewest) }
}
