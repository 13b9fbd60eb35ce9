// Decides what becomes of one family.

import ./candidates { removable_labels, unwanted_labels }
import ./family { Family, Flaw, Metrics, series_count, series_in }
import ./merge { are_combined, are_placed, have_sources, kept_labels, merge, series_left }
import ./policy { Policy, Rule }
import ./search
import ./syntax { Kind }

// Why a family is left off the page.
pub type Reason =
  // It has this many series even without all the labels that may be removed.
  | too_many_series(Size)
  // It isn't a counter or a histogram, and the policy declares no rule for it.
  | no_rule
  // It has quantiles, and it's a counter or its rule is to add them.
  | summed_quantiles
  // It only fits, or loses its unwanted labels, if metrics with different buckets or quantiles are
  // combined.
  | bounds_differ
  // The search for labels to remove reached the policy's `max_search_steps`.
  | search_limit
  // A total is too large for a 64-bit float, and would make a reader refuse the whole page.
  | out_of_range
  | malformed(Flaw)
  // It has a label that can be neither written nor removed.
  | unwanted_but_protected

pub data Reduced { removed: List<Str>, metrics: Metrics, ran_out_of_steps: Bool }

pub type Decision = unchanged | reduced(Reduced) | withheld(Reason)

pub fn decide(family: Family, policy: Policy) -> Decision {
  from family
  spec allowance = policy.allowance_for(family.name)
  spec entries = family.metrics.entry_list()

  // A sound family that fits is left alone, and any other is reduced until it fits or else
  // withheld.
  claim (result is :unchanged) == (family.flaw is none and family.sample_lines.size <= allowance)
  claim if result is :reduced(reduced) { series_in(reduced.metrics) <= allowance }

  // A family isn't withheld without cause.
  claim if result is :withheld(reason) { is_cause(reason, family, policy) }

  // Unless it's marked, a family whose boundaries all match couldn't have kept any label that it
  // lost. And it's only marked if it has more removable labels than steps.
  claim if result is :reduced(reduced) and search.are_alike(family.metrics) {
    if reduced.ran_out_of_steps {
      removable_labels(family, policy).size > policy.max_search_steps
    } else {
      every label in reduced.removed {
        search.has_to_go(label, reduced.removed, family.metrics, allowance)
      }
    }
  }

  // Every metric goes into one with the same boundaries, and with all its labels but those removed.
  claim if result is :reduced(reduced) {
    are_placed(entries, reduced.metrics, Set.of(reduced.removed))
      and have_sources(reduced.metrics, entries, Set.of(reduced.removed))
  }

  // Counters and histograms keep their totals, and anything else follows its declared rule.
  claim if result is :reduced(reduced) {
    if family.declared_kind is some(:counter | :histogram) {
      are_combined(reduced.metrics, entries, Set.of(reduced.removed), :sum)
    } else {
      policy.rule_for(family.name) is some(rule)
        and are_combined(reduced.metrics, entries, Set.of(reduced.removed), rule)
    }
  }

  claim if result is :reduced(reduced) { keeps_total(reduced, family) }

  // Quantiles are never added up, whatever type their family has.
  claim if result is :reduced(_)
      and (family.declared_kind is some(:counter | :histogram)
        or policy.rule_for(family.name) == :sum) {
    every entry in entries {
      every reading in entry.value { reading.part.role != :quantile }
    }
  }

  claim if result is :reduced(reduced) {
    every label in reduced.removed { policy.permits_removing(family.name, label) }
  }

  // Buckets or quantiles are never added to each other, even in a family with no TYPE line.
  claim if result is :reduced(reduced) {
    not reduced.removed.has("le") and not reduced.removed.has("quantile")
  }

  // One tenant's numbers never end up under another's name, or under none.
  claim if result is :reduced(reduced) {
    every entry in entries {
      every label in entry.key {
        if policy.is_protected(family.name, label.name) {
          kept_labels(entry.key, Set.of(reduced.removed)).has(label)
        }
      }
    }
  }

  if family.flaw is some(flaw) { return :withheld(:malformed(flaw)) }

  unwanted = unwanted_labels(family, policy)
  if not unwanted.is_empty() {
    return :reduced(reduce_without(family, policy, unwanted) catch reason {
      return :withheld(reason)
    })
  }

  if family.sample_lines.size <= policy.allowance_for(family.name) { return :unchanged }

  reduced = reduce_family(family, policy) catch reason { return :withheld(reason) }
  :reduced(reduced)
}

spec fn is_cause(reason: Reason, family: Family, policy: Policy) -> Bool {
  match reason {
    :too_many_series(fewest) => {
      fewest > policy.allowance_for(family.name)
        and fewest
          == series_left(family.metrics.entry_list(), Set.of(removable_labels(family, policy)))
    }
    :no_rule => family.declared_kind is not some(:counter | :histogram)
      and policy.rule_for(family.name) is none
    :summed_quantiles => {
      (family.declared_kind is some(:counter | :histogram) or policy.rule_for(family.name) == :sum)
        and any _, readings in family.metrics {
          any reading in readings { reading.part.role == :quantile }
        }
    }
    :bounds_differ | :search_limit => not search.are_alike(family.metrics)
    :out_of_range => true  // This one is only tested.
    :malformed(flaw) => family.flaw == flaw
    :unwanted_but_protected => any label in unwanted_labels(family, policy) {
      policy.is_protected(family.name, label)
    }
  }
}

// Counters and histograms are always added, whatever the policy declares.
table combining_rule(kind: Kind, declared: Rule?) -> Rule? {
  :counter or :histogram         | _ => :sum
  :gauge or :summary or :untyped | _ => declared
}

fn usable_rule(family: Family, policy: Policy) -> Rule fails Reason {
  rule = combining_rule(family.kind(), policy.rule_for(family.name)) else fail :no_rule
  if rule == :sum and has_quantiles(family.metrics) { fail :summed_quantiles }
  rule
}

fn reduce_family(family: Family, policy: Policy) -> Reduced fails Reason {
  from family

  rule = usable_rule(family, policy)
  candidates = removable_labels(family, policy)
  allowance = policy.allowance_for(family.name)
  choice = search.choose(family.metrics, candidates, allowance, policy.max_search_steps)
  (removed, ran_out_of_steps) = match choice {
    :remove(labels) => (labels, false)
    :fall_back(labels) => (labels, true)
    :too_many_series(fewest) => fail :too_many_series(fewest)
    :bounds_differ => fail :bounds_differ
    :gave_up => fail :search_limit
  }

  metrics = merge(family.metrics, Set.of(removed), rule) else {
    panic("the search only chooses labels that leave matching parts")
  }

  if not is_in_float_range(metrics) { fail :out_of_range }
  Reduced { removed, metrics, ran_out_of_steps }
}

// Removes the labels that a family lost on earlier pages, even if it would fit with them, then its
// other unwanted ones, and then any more that have to go. Returns none if the policy doesn't permit
// that, or it would be withheld.
pub fn reduce_again(family: Family, policy: Policy, lost: [Str]) -> Reduced? {
  from family, lost
  claim if result is some(reduced) {
    keeps_limits(reduced, family, policy)
      and has_page_values(reduced, family, policy)
      and keeps_total(reduced, family)
  }

  // The lost labels come first, and no others go if the family fits without those.
  claim if result is some(reduced) {
    reduced.removed.size >= lost.size and reduced.removed[..lost.size] == lost
  }

  claim if result is some(reduced)
      and search.fits(family.metrics, lost, policy.allowance_for(family.name)) {
    reduced.removed == lost and not reduced.ran_out_of_steps
  }

  if family.flaw is not none { return none }
  if not lost.all(label => policy.may_remove(family.name, label)) { return none }

  unwanted = unwanted_labels(family, policy).filter(label => not lost.has(label))
  reduce_without(family, policy, lost + unwanted) catch _ { return none }
}

// Removes these labels, even if the family would fit with them, and then any more that have to go.
fn reduce_without(family: Family, policy: Policy, gone: [Str]) -> Reduced fails Reason {
  from family, gone

  if gone.any(label => policy.protects(family.name, label)) { fail :unwanted_but_protected }

  rule = usable_rule(family, policy) catch reason {
    // Unwanted labels need no rule if nothing is combined, and then any rule gives the same lines.
    are_unwanted = gone.all(label => policy.lists_as_unwanted(family.name, label))
    if not (are_unwanted and merge.stay_apart(family.metrics, Set.of(gone))) { fail reason }
    Rule.sum
  }

  metrics = merge(family.metrics, Set.of(gone), rule) else fail :bounds_differ
  if series_count(metrics) <= policy.allowance_for(family.name) {
    if not is_in_float_range(metrics) { fail :out_of_range }
    return Reduced { removed: copy gone, metrics, ran_out_of_steps: false }
  }

  spec halfway = metrics

  // The rest are chosen as if the page had come without those labels.
  rest = Family { name: family.name, declared_kind: family.declared_kind, metrics }
  further = reduce_family(rest, policy)

  spec more = Set.of(further.removed)
  spec stepwise = further.metrics
  removed = gone + further.removed
  merged = merge(family.metrics, Set.of(removed), rule) else {
    panic("metrics that can be merged in two steps can be merged in one")
  }

  proof merge.merging_in_two_steps(
    family.metrics.entry_list(),
    Set.of(gone),
    halfway,
    more,
    stepwise,
    Set.of(removed),
    merged,
  )

  Reduced { removed, metrics: merged, ran_out_of_steps: further.ran_out_of_steps }
}

// What holds of a reduced family whatever its history is. It fits, and has lost only labels that
// the policy permits. Each metric goes into one with the same boundaries and its other labels.
pub spec fn keeps_limits(reduced: Reduced, family: Family, policy: Policy) -> Bool {
  entries = family.metrics.entry_list()
  family.flaw is none
    and series_in(reduced.metrics) <= policy.allowance_for(family.name)
    and (every label in reduced.removed { policy.permits_removing(family.name, label) })
    and are_placed(entries, reduced.metrics, Set.of(reduced.removed))
    and have_sources(reduced.metrics, entries, Set.of(reduced.removed))
}

// Its values are this page's, combined by the family's rule, and no quantiles were added.
pub spec fn has_page_values(reduced: Reduced, family: Family, policy: Policy) -> Bool {
  entries = family.metrics.entry_list()
  is_added = family.declared_kind is some(:counter | :histogram)
  declared: Rule? = if is_added { :sum } else { policy.rule_for(family.name) }
  rule = declared else return false
  are_combined(reduced.metrics, entries, Set.of(reduced.removed), rule)
    and if rule == :sum {
      every entry in entries {
        every reading in entry.value { reading.part.role != :quantile }
      }
    }
}

pub spec fn keeps_total(reduced: Reduced, family: Family) -> Bool {
  entries = family.metrics.entry_list()
  if family.kind() == :counter and merge.are_finite(entries) {
    merge.total_of(reduced.metrics.entry_list()) == merge.total_of(entries)
  }
}

fn has_quantiles(metrics: Metrics) -> Bool {
  metrics.any((_, readings) => readings.any(reading => reading.part.role == :quantile))
}

pub fn is_in_float_range(metrics: Metrics) -> Bool {
  metrics.all((_, readings) => readings.all(reading => reading.value.is_in_float_range()))
}
