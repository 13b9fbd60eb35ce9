// Decides what becomes of one family.

part decision_spec, decision_proofs

import ./candidates { has_label, is_in_keys, removable_labels, unwanted_labels }
import ./counts { fits }
import ./family { Family, Flaw, Metrics, count_readings, series_in }
import ./label_lists { kept_labels }
import ./merge {
  are_apart, are_combined, are_placed, exact_series_left, have_sources, merge, series_lower_bound,
}
import ./policy { Policy, Rule }
import ./search { Choice, Obstacle }
import ./syntax { Kind }

// Why a family is left off the page.
pub type Reason =
  // It has this many series even without all the labels that may be removed.
  | too_many_series(Size)
  // It isn't a counter or a histogram, and the policy declares no rule for it.
  | no_rule
  // It has quantiles, and it's a counter or its rule is to add them.
  | summed_quantiles
  // Metrics with different buckets or quantiles would have to be combined.
  | bounds_differ(Purpose)
  // The search for labels to remove reached the policy's `max_search_steps`.
  | search_limit
  // A total is too large for a 64-bit float, and would make a reader refuse the whole page.
  | out_of_range
  | malformed(Flaw)
  // It has a label that can be neither written nor removed.
  | unwanted_but_protected

// Why labels had to go.
pub type Purpose = to_fit | to_lose_unwanted

pub data Reduced { removed: List<Str>, metrics: Metrics, ran_out_of_steps: Bool }

pub type Decision = unchanged | reduced(Reduced) | withheld(Reason)

pub fn decide(family: Family, policy: Policy) -> Decision {
  from family
  spec allowance = policy.allowance_for(family.name)
  spec required = unwanted_labels(family, policy)

  // A well-formed family that fits and has no unwanted label is left alone, and any other is
  // reduced until it fits or else withheld.
  claim (result is :unchanged)
    == (family.flaw is none
      and family.sample_lines.size <= allowance
      and has_nothing_unwanted(family.metrics, family.name, policy))
  claim if result is :reduced(reduced) { is_sound(reduced, family, policy) }

  // Its unwanted labels are reported first, and it loses no other needlessly.
  claim if result is :reduced(reduced) and required.size > 0 {
    starts_from(required, reduced, family, policy)
  }

  claim if result is :reduced(reduced) { loses_no_more(reduced, family, policy, required) }

  // A label that can be neither written nor removed takes its family with it.
  claim if (any label in required { policy.is_protected(family.name, label) }) {
    result is :withheld(:unwanted_but_protected | :malformed(_))
  }

  // A family isn't withheld without cause.
  claim if result is :withheld(reason) { is_cause(reason, family, policy, required) }

  // Buckets or quantiles are never added to each other, even in a family with no TYPE line.
  claim if result is :reduced(reduced) {
    not reduced.removed.has("le") and not reduced.removed.has("quantile")
  }

  // One tenant's numbers never end up under another's name, or under none.
  claim if result is :reduced(reduced) {
    removed = Set.of(reduced.removed)
    every entry in family.metrics.entry_list() {
      every label in entry.key {
        if policy.is_protected(family.name, label.name) {
          kept_labels(entry.key, removed).has(label)
        }
      }
    }
  }

  if family.flaw is some(flaw) { return :withheld(:malformed(flaw)) }

  unwanted = unwanted_labels(family, policy)
  if unwanted.is_empty() and family.sample_lines.size <= policy.allowance_for(family.name) {
    return :unchanged
  }

  if unwanted.any(label => policy.protects(family.name, label)) {
    return :withheld(:unwanted_but_protected)
  }

  reduced = remove_labels(family, policy, unwanted) catch reason { return :withheld(reason) }
  :reduced(reduced)
}

// For a family that lost labels on earlier pages, which go again even if it would fit with them.
// Returns none if the policy doesn't permit that, or the family would be withheld.
pub fn reduce_with_lost_labels(family: Family, policy: Policy, lost: [Str]) -> Reduced? {
  from family, lost
  proved require lost.size > 0
  claim if result is some(reduced) { is_sound(reduced, family, policy) }

  // The lost labels come first, then the other unwanted ones, and no others go if the family fits
  // without those.
  spec required = lost + unwanted_labels(family, policy).filter(label => not lost.has(label))
  claim if result is some(reduced) { starts_from(required, reduced, family, policy) }

  if family.flaw is not none { return none }

  gone = lost + unwanted_labels(family, policy).filter(label => not lost.has(label))
  if not gone.all(label => policy.may_remove(family.name, label)) { return none }
  remove_labels(family, policy, gone) catch _ { return none }
}

// Removes the labels in `gone`, and then any more that have to go. If there are none in `gone`, the
// family is taken not to fit as it is.
fn remove_labels(family: Family, policy: Policy, gone: [Str]) -> Reduced fails Reason {
  from family, gone
  proved require family.flaw is none and may_start_from(gone, family, policy)
  claim if succeeds { is_sound(result, family, policy) }
  claim if succeeds and gone.size > 0 { starts_from(gone, result, family, policy) }
  claim if succeeds { loses_no_more(result, family, policy, gone) }
  claim if fails reason { is_cause(reason, family, policy, gone) }

  rule = usable_rule(family, policy) catch reason {
    return remove_without_combining(family, policy, gone) else fail reason
  }

  Choice { removed, ran_out_of_steps } = if gone.is_empty() {
    choose_labels(family.metrics, family.name, policy)
  } else {
    rest = merge(family.metrics, Set.of(gone), rule) else fail :bounds_differ(:to_lose_unwanted)
    proof merging_adds_no_label(family.metrics, rest, Set.of(gone))
    if count_readings(rest) <= policy.allowance_for(family.name) {
      if not is_in_float_range(rest) { fail :out_of_range }
      return Reduced { removed: copy gone, metrics: rest, ran_out_of_steps: false }
    }

    choose_more_labels(rest, family, policy, gone)
  }

  // This starts from the page again, and not from `rest`, so that each value is combined in one
  // step from the page's own lines. That's what the claims about totals are proved of.
  metrics = merge(family.metrics, Set.of(removed), rule) else {
    panic("the search only chooses labels that leave matching parts")
  }

  proof merging_adds_no_label(family.metrics, metrics, Set.of(removed))
  if not is_in_float_range(metrics) { fail :out_of_range }
  Reduced { removed, metrics, ran_out_of_steps }
}

// A family with no rule that it can use may still lose unwanted labels, if no two of its metrics
// then meet and it fits.
fn remove_without_combining(family: Family, policy: Policy, gone: [Str]) -> Reduced? {
  from family, gone
  proved require family.flaw is none and may_start_from(gone, family, policy)
  claim if result is some(reduced) {
    is_sound(reduced, family, policy) and reduced.removed == gone and not reduced.ran_out_of_steps
  } else {
    not needs_no_rule(family, policy, gone)
  }

  if gone.is_empty() or not gone.all(label => policy.lists_as_unwanted(family.name, label)) {
    return none
  }

  metrics = try merge.relabel(family.metrics, Set.of(gone))
  proof merging_adds_no_label(family.metrics, metrics, Set.of(gone))
  if count_readings(metrics) > policy.allowance_for(family.name) { return none }
  Reduced { removed: copy gone, metrics, ran_out_of_steps: false }
}

// Searches among the labels that the policy lists as removable.
fn choose_labels(metrics: Metrics, family: Str, policy: Policy) -> Choice fails Reason {
  from metrics
  claim if succeeds {
    fits(metrics, result.removed, policy.allowance_for(family))
      and (every label in result.removed { policy.is_removable(family, label) })
      and are_all_needed(result.removed, result.ran_out_of_steps, metrics, family, policy, [])
  }

  claim if succeeds { Set.of(result.removed) returns _ }
  claim if fails reason { stops_the_search(reason, metrics, family, policy, []) }

  candidates = removable_labels(metrics, family, policy)
  allowance = policy.allowance_for(family)
  proof merge.same_labels_leave_as_many(metrics.entry_list(), Set.of(candidates))
  search.choose(metrics, candidates, allowance, policy.max_search_steps) catch obstacle {
    fail reason_for(obstacle)
  }
}

// `rest` is the family without the labels in `gone`. More are chosen as if the page had come like
// that, and are listed after those.
fn choose_more_labels(rest: Metrics, family: Family, policy: Policy, gone: [Str]) -> Choice
    fails Reason {
  from rest, gone
  proved require Set.of(gone) returns _ and is_rest_of(rest, family, Set.of(gone))
  claim if succeeds {
    result.removed.size >= gone.size and result.removed[..gone.size] == gone
  }

  claim if succeeds {
    every label in result.removed { gone.has(label) or policy.is_removable(family.name, label) }
  }

  claim if succeeds {
    if Set.of(result.removed) returns _ {
      fits(family.metrics, result.removed, policy.allowance_for(family.name))
        and are_all_needed(
          result.removed, result.ran_out_of_steps, family.metrics, family.name, policy, gone,
        )
    }
  }

  claim if fails reason {
    stops_the_search(reason, family.metrics, family.name, policy, gone)
  }

  proof merging_keeps_parts(family.metrics, rest, Set.of(gone))
  proof candidates_of_the_rest(rest, family, policy, gone, Set.of(gone))
  more = choose_labels(rest, family.name, policy)
  spec chosen = more
  removed = gone + more.removed
  proof choosing_from_the_rest(chosen, rest, family, policy, gone, removed)
  Choice { removed, ran_out_of_steps: more.ran_out_of_steps }
}

fn reason_for(obstacle: Obstacle) -> Reason {
  match obstacle {
    :too_many_series(fewest) => :too_many_series(fewest)
    :bounds_differ => :bounds_differ(:to_fit)
    :out_of_steps => :search_limit
  }
}

// Counters and histograms are always added, whatever the policy declares.
table combining_rule(kind: Kind, declared: Rule?) -> Rule? {
  :counter or :histogram         | _ => :sum
  :gauge or :summary or :untyped | _ => declared
}

fn usable_rule(family: Family, policy: Policy) -> Rule fails Reason {
  rule = combining_rule(family.kind(), policy.rule_for(family.name)) else fail :no_rule
  if rule == :sum and has_quantiles(family.metrics) { fail :summed_quantiles }
  rule
}

fn has_quantiles(metrics: Metrics) -> Bool {
  metrics.any((_, readings) => readings.any(reading => reading.part.role == :quantile))
}

pub fn is_in_float_range(metrics: Metrics) -> Bool {
  metrics.all((_, readings) => readings.all(reading => reading.value.is_in_float_range()))
}
