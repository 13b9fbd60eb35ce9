// What a decision has to achieve, in the terms that its claims use. None of this is built.

part of decision

// It keeps its limits, has this page's values, and has lost every unwanted label.
pub spec fn is_sound(reduced: Reduced, family: Family, policy: Policy) -> Bool {
  keeps_limits(reduced, family, policy)
    and has_page_values(reduced, family, policy)
    and keeps_total(reduced, family)
    and has_nothing_unwanted(reduced.metrics, family.name, policy)
}

// What holds of a reduced family whatever its history is. It fits, and has lost only labels that
// the policy permits. Each metric goes into one with the same boundaries and its other labels.
pub spec fn keeps_limits(reduced: Reduced, family: Family, policy: Policy) -> Bool {
  entries = family.metrics.entry_list()
  family.flaw is none
    and series_in(reduced.metrics) <= policy.allowance_for(family.name)
    and (every label in reduced.removed { policy.permits_removing(family.name, label) })
    and are_placed(entries, reduced.metrics, Set.of(reduced.removed))
    and have_sources(reduced.metrics, entries, Set.of(reduced.removed))
}

pub spec fn has_page_values(reduced: Reduced, family: Family, policy: Policy) -> Bool {
  follows_its_rule(reduced, family, policy) or is_only_relabeled(reduced, family, policy)
}

// It lost only unwanted labels, and each of its lines is the total of just one of the page's.
spec fn is_only_relabeled(reduced: Reduced, family: Family, policy: Policy) -> Bool {
  entries = family.metrics.entry_list()
  (every label in reduced.removed { policy.is_unwanted(family.name, label) })
    and are_apart(entries, Set.of(reduced.removed))
    and are_combined(reduced.metrics, entries, Set.of(reduced.removed), :sum)
}

// Its values are this page's, combined by the family's rule, and no quantiles were added.
spec fn follows_its_rule(reduced: Reduced, family: Family, policy: Policy) -> Bool {
  entries = family.metrics.entry_list()
  is_added = family.declared_kind is some(:counter | :histogram)
  declared: Rule? = if is_added { :sum } else { policy.rule_for(family.name) }
  rule = declared else return false
  are_combined(reduced.metrics, entries, Set.of(reduced.removed), rule)
    and if rule == :sum {
      every entry in entries {
        every reading in entry.value { reading.part.role != :quantile }
      }
    }
}

pub spec fn keeps_total(reduced: Reduced, family: Family) -> Bool {
  entries = family.metrics.entry_list()
  if family.kind() == :counter and merge.are_finite(entries) {
    merge.total_of(reduced.metrics.entry_list()) == merge.total_of(entries)
  }
}

pub spec fn has_nothing_unwanted(metrics: Metrics, family: Str, policy: Policy) -> Bool {
  every name: Str {
    not (policy.is_unwanted(family, name) and has_label(metrics, name))
  }
}

// Below, `gone` has the labels that go whether or not the family fits.

// The policy permits them all to go, and they include the family's unwanted ones.
spec fn may_start_from(gone: [Str], family: Family, policy: Policy) -> Bool {
  (every label in gone { policy.permits_removing(family.name, label) }) and every name: Str {
    if policy.is_unwanted(family.name, name) and has_label(family.metrics, name) { gone.has(name) }
  }
}

// They come first, and if it fits without them, there's no search.
spec fn starts_from(gone: [Str], reduced: Reduced, family: Family, policy: Policy) -> Bool {
  reduced.removed.size >= gone.size
    and reduced.removed[..gone.size] == gone
    and if fits(family.metrics, gone, policy.allowance_for(family.name)) {
      reduced.removed == gone and not reduced.ran_out_of_steps
    }
}

// Unless it's marked, a family whose boundaries all match couldn't have kept any other label that
// it lost. And it's only marked if it has more other removable labels than steps.
spec fn loses_no_more(reduced: Reduced, family: Family, policy: Policy, gone: [Str]) -> Bool {
  are_all_needed(
    reduced.removed, reduced.ran_out_of_steps, family.metrics, family.name, policy, gone,
  )
}

spec fn are_all_needed(
  removed: [Str],
  ran_out_of_steps: Bool,
  metrics: Metrics,
  family: Str,
  policy: Policy,
  gone: [Str],
) -> Bool {
  if not search.are_alike(metrics) { return true }
  if ran_out_of_steps {
    any names: [Str] {
      names.size > policy.max_search_steps and are_candidates(names, metrics, family, policy, gone)
    }
  } else {
    every label in removed {
      gone.has(label) or search.has_to_go(label, removed, metrics, policy.allowance_for(family))
    }
  }
}

// Each is a different removable label that the family still has.
spec fn are_candidates(
  names: [Str],
  metrics: Metrics,
  family: Str,
  policy: Policy,
  gone: [Str],
) -> Bool {
  names.all_distinct(name => name) and every name in names {
    policy.is_removable(family, name) and is_in_keys(metrics, name) and not gone.has(name)
  }
}

// Of the family's labels, it has just those that are gone or removable.
spec fn has_all_that_may_go(
  names: Set<Str>,
  metrics: Metrics,
  family: Str,
  policy: Policy,
  gone: [Str],
) -> Bool {
  every entry in metrics.entry_list() {
    every label in entry.key {
      names.has(label.name) == (gone.has(label.name) or policy.is_removable(family, label.name))
    }
  }
}

// They're all unwanted, and the family fits without them though nothing is combined.
spec fn needs_no_rule(family: Family, policy: Policy, gone: [Str]) -> Bool {
  gone.size > 0
    and (every label in gone { policy.is_unwanted(family.name, label) })
    and are_apart(family.metrics.entry_list(), Set.of(gone))
    and fits(family.metrics, gone, policy.allowance_for(family.name))
}

// Losing just these labels would bring together two metrics with different parts.
spec fn clashes_without(gone: [Str], family: Family) -> Bool {
  entries = family.metrics.entry_list()
  gone.size > 0 and any a in entries {
    any b in entries {
      kept_labels(a.key, Set.of(gone)) == kept_labels(b.key, Set.of(gone))
        and not merge.parts_match(a.value, b.value)
    }
  }
}

spec fn is_cause(reason: Reason, family: Family, policy: Policy, gone: [Str]) -> Bool {
  match reason {
    :too_many_series(_) | :bounds_differ(:to_fit) | :search_limit => {
      stops_the_search(reason, family.metrics, family.name, policy, gone)
        and (reason is :too_many_series(_) or not clashes_without(gone, family))
    }
    :no_rule => family.declared_kind is not some(:counter | :histogram)
      and policy.rule_for(family.name) is none
      and not needs_no_rule(family, policy, gone)
    :summed_quantiles => {
      (family.declared_kind is some(:counter | :histogram) or policy.rule_for(family.name) == :sum)
        and not needs_no_rule(family, policy, gone)
        and have_quantiles(family.metrics)
    }
    :bounds_differ(:to_lose_unwanted) => clashes_without(gone, family)
    :out_of_range => true  // This one is only tested.
    :malformed(flaw) => family.flaw == flaw
    :unwanted_but_protected => any label in gone { policy.is_protected(family.name, label) }
  }
}

// The reasons that a search can give. Its count is exact, and only mixed boundaries stop it
// otherwise.
spec fn stops_the_search(
  reason: Reason,
  metrics: Metrics,
  family: Str,
  policy: Policy,
  gone: [Str],
) -> Bool {
  allowance = policy.allowance_for(family)
  match reason {
    :too_many_series(fewest) => fewest > allowance and every all: Set<Str> {
      if has_all_that_may_go(all, metrics, family, policy, gone) {
        fewest == exact_series_left(metrics.entry_list(), all)
      }
    }
    :bounds_differ(:to_fit) | :search_limit => not search.are_alike(metrics)
      and every all: Set<Str> {
        if has_all_that_may_go(all, metrics, family, policy, gone) {
          exact_series_left(metrics.entry_list(), all) <= allowance
        }
      }
    else => false
  }
}

spec fn have_quantiles(metrics: Metrics) -> Bool {
  any _, readings in metrics {
    any reading in readings { reading.part.role == :quantile }
  }
}
