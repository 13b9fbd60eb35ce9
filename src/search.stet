// Chooses which labels to remove from a family.
//
// Removing more labels never makes more series, but it may make a clash: two metrics meet that have
// different parts, and so can't be combined. If the metrics all have the same parts, `best_choice`
// settles one label in each step, and that's all. Otherwise `choose` goes through these until it
// has an answer:
// 1. `is_hopeless` asks whether every choice that fits has a clash, which the others are slow to
//    learn.
// 2. `best_choice` tries the choices in order of preference, and backtracks at a clash.
// 3. If that runs out of steps with nothing to use, `keep_apart` finds a few labels that prevent
//    every clash, and `best_choice` chooses among the rest.

import ./clashes { find_clash, is_hopeless, keep_apart }
import ./counts { count_exactly, count_lower_bound, fits }
import ./family { Metrics, have_same_parts }
import ./merge { exact_series_left, parts_match, series_lower_bound }

// Labels that the family fits without, and can be merged without. If a search ran out of steps,
// more steps might have found a better choice.
pub data Choice { removed: List<Str>, ran_out_of_steps: Bool }

// Why there's no choice.
pub type Obstacle =
  // There are this many series even without all the candidates.
  | too_many_series(Size)
  // Every choice that's small enough would combine metrics with different parts.
  | bounds_differ
  // The steps ran out before any choice was found.
  | out_of_steps

// The candidates start with the one that would be missed least. Each search has `max_steps` steps.
pub fn choose(metrics: Metrics, candidates: [Str], allowance: Int, max_steps: Int) -> Choice
    fails Obstacle {
  from candidates
  claim if succeeds { is_choice(result.removed, metrics, candidates, allowance) }

  // They fit in a Set, which a caller's proof needs in order to use the next claims.
  claim Set.of(candidates) returns _

  spec left = exact_series_left(metrics.entry_list(), Set.of(candidates))
  claim (fails :too_many_series(_)) == (left > allowance)
  claim if fails :too_many_series(fewest) { fewest == left }

  // If the metrics all have the same parts, the only obstacle is that there are too many.
  claim if are_alike(metrics) { succeeds or fails :too_many_series(_) }

  // And then no label goes needlessly unless the steps ran out, which takes more labels than steps.
  claim if are_alike(metrics) and succeeds {
    is_thorough(result, metrics, candidates, allowance, max_steps)
  }

  proof merge.lower_bound_holds(metrics.entry_list(), Set.of(candidates))
  is_uniform = have_one_layout(metrics)
  fewest = if is_uniform {
    count_lower_bound(metrics, candidates, Int.max_value())
  } else {
    count_exactly(metrics, candidates)
  }

  if fewest > allowance { fail :too_many_series(fewest) }
  if not is_uniform and is_hopeless(metrics, candidates, allowance, max_steps) {
    fail :bounds_differ
  }

  if best_choice(metrics, candidates, allowance, max_steps) is some(choice) { return choice }

  safe = match keep_apart(metrics, candidates, allowance, max_steps) {
    :safe_to_remove(labels) => labels
    :impossible => fail :bounds_differ
    :out_of_steps => fail :out_of_steps
  }

  // This is marked even if it finishes, since the first try had more labels to choose from.
  among_safe = best_choice(metrics, safe, allowance, max_steps) else fail :out_of_steps
  Choice { ..among_safe, ran_out_of_steps: true }
}

// The candidates from `undecided` on are settled, and `removed` has those of them that go. The
// metrics can be merged without `removed`. A branch doesn't list the undecided candidates, since a
// page may have a million of them.
data Branch { removed: List<Str>, undecided: Size }

// Settles the candidates from last to first, and keeps each one if the family can fit with it. If
// the steps run out, those that are undecided all go. Returns none if that would make metrics
// clash.
fn best_choice(metrics: Metrics, candidates: [Str], allowance: Int, max_steps: Int) -> Choice?
    fails Obstacle {
  from candidates
  proved require Set.of(candidates) returns _ and fits(metrics, candidates, allowance)
  claim if succeeds and result is some(choice) {
    is_choice(choice.removed, metrics, candidates, allowance)
  }

  claim succeeds or fails :bounds_differ
  claim if are_alike(metrics) {
    succeeds
      and result is some(choice)
      and is_thorough(choice, metrics, candidates, allowance, max_steps)
  }

  // Such a family never backtracks.
  is_uniform = have_one_layout(metrics)

  var pending: List<Branch> = [Branch { removed: [], undecided: candidates.size }]
  for step in 0..max_steps {
    // Every branch fits if all its undecided candidates go as well.
    invariant every branch in pending {
      branch.undecided <= candidates.size
        and Set.of(candidates[..branch.undecided] + branch.removed) returns _
        and fits(metrics, candidates[..branch.undecided] + branch.removed, allowance)
    }

    invariant every branch in pending {
      every label in branch.removed { candidates.has(label) }
    }

    // With no backtracking, each step settles a candidate, and removes it only if it has to go.
    invariant if is_uniform {
      pending.last() is some(top)
        and top.undecided == candidates.size - step
        and every label in top.removed {
          has_to_go(label, candidates[..top.undecided] + top.removed, metrics, allowance)
        }
    }

    Branch { removed, undecided } = pending.pop() else break
    if undecided == 0 { return Choice { removed, ran_out_of_steps: false } }

    next = undecided - 1
    proof merge.removing_fewer_leaves_more(
      metrics.entry_list(),
      Set.of(candidates[..next] + removed),
    )

    with_next = [candidates[next]] + removed
    if is_uniform or find_clash(metrics, with_next) is none {
      pending.push(Branch { removed: with_next, undecided: next })
    }

    // Keeping the label is pushed last so that it's tried first.
    if count_lower_bound(metrics, candidates[..next] + removed, allowance) <= allowance {
      pending.push(Branch { removed, undecided: next })
    }
  }

  best = pending.pop() else fail :bounds_differ
  if best.undecided == 0 {
    return Choice { removed: best.removed, ran_out_of_steps: false }
  }

  // The steps ran out, and it's better to lose the undecided labels than the whole family.
  removed = candidates[..best.undecided] + best.removed
  if not is_uniform and find_clash(metrics, removed) is not none { return none }
  Choice { removed, ran_out_of_steps: true }
}

// This is true of any family with no boundaries, and of most others.
fn have_one_layout(metrics: Metrics) -> Bool {
  claim result == are_alike(metrics)

  metrics.all((_, readings) => have_same_parts(readings, metrics.value_at(0)))
}

spec fn is_choice(removed: [Str], metrics: Metrics, candidates: [Str], allowance: Int) -> Bool {
  Set.of(removed) returns _
    and fits(metrics, removed, allowance)
    and every label in removed { candidates.has(label) }
}

// If this label stays, no choice among `others` makes the family fit.
pub spec fn has_to_go(label: Str, others: [Str], metrics: Metrics, allowance: Int) -> Bool {
  every names: Set<Str> {
    if not names.has(label) and every name in names { others.has(name) } {
      series_lower_bound(metrics.entry_list(), names) > allowance
    }
  }
}

// Every label had to go, unless there were more candidates than steps and the choice says so.
spec fn is_thorough(
  choice: Choice,
  metrics: Metrics,
  candidates: [Str],
  allowance: Int,
  max_steps: Int,
) -> Bool {
  if choice.ran_out_of_steps { return candidates.size > max_steps }
  every label in choice.removed { has_to_go(label, choice.removed, metrics, allowance) }
}

pub spec fn are_alike(metrics: Metrics) -> Bool {
  every _, readings in metrics { parts_match(readings, metrics.value_at(0)) }
}
