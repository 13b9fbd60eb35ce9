// What a decision has to achieve, and the reasons that it does. None of this is built.

part of decision

pub spec fn has_nothing_unwanted(metrics: Metrics, family: Str, policy: Policy) -> Bool {
  every name: Str {
    not (policy.is_unwanted(family, name) and has_label(metrics, name))
  }
}

// It keeps its limits, has this page's values, and has lost every unwanted label.
pub spec fn is_sound(reduced: Reduced, family: Family, policy: Policy) -> Bool {
  keeps_limits(reduced, family, policy)
    and has_page_values(reduced, family, policy)
    and keeps_total(reduced, family)
    and has_nothing_unwanted(reduced.metrics, family.name, policy)
}

// Below, `gone` has the labels that go whether or not the family fits.

// The policy permits them all to go, and they include the family's unwanted ones.
spec fn may_start_from(gone: [Str], family: Family, policy: Policy) -> Bool {
  (every label in gone { policy.permits_removing(family.name, label) }) and every name: Str {
    if policy.is_unwanted(family.name, name) and has_label(family.metrics, name) { gone.has(name) }
  }
}

// They come first, and if it fits without them, there's no search.
spec fn starts_from(gone: [Str], reduced: Reduced, family: Family, policy: Policy) -> Bool {
  reduced.removed.size >= gone.size
    and reduced.removed[..gone.size] == gone
    and if fits(family.metrics, gone, policy.allowance_for(family.name)) {
      reduced.removed == gone and not reduced.ran_out_of_steps
    }
}

// Unless it's marked, a family whose boundaries all match couldn't have kept any other label that
// it lost. And it's only marked if it has more other removable labels than steps.
spec fn loses_no_more(reduced: Reduced, family: Family, policy: Policy, gone: [Str]) -> Bool {
  are_all_needed(
    reduced.removed, reduced.ran_out_of_steps, family.metrics, family.name, policy, gone,
  )
}

spec fn are_all_needed(
  removed: [Str],
  ran_out_of_steps: Bool,
  metrics: Metrics,
  family: Str,
  policy: Policy,
  gone: [Str],
) -> Bool {
  if not search.are_alike(metrics) { return true }
  if ran_out_of_steps {
    any names: [Str] {
      names.size > policy.max_search_steps and are_candidates(names, metrics, family, policy, gone)
    }
  } else {
    every label in removed {
      gone.has(label) or search.has_to_go(label, removed, metrics, policy.allowance_for(family))
    }
  }
}

// Each is a different removable label that the family still has.
spec fn are_candidates(
  names: [Str],
  metrics: Metrics,
  family: Str,
  policy: Policy,
  gone: [Str],
) -> Bool {
  names.all_distinct(name => name) and every name in names {
    policy.is_removable(family, name) and is_in_keys(metrics, name) and not gone.has(name)
  }
}

// Of the family's labels, it has just those that are gone or removable.
spec fn has_all_that_may_go(
  names: Set<Str>,
  metrics: Metrics,
  family: Str,
  policy: Policy,
  gone: [Str],
) -> Bool {
  every entry in metrics.entry_list() {
    every label in entry.key {
      names.has(label.name) == (gone.has(label.name) or policy.is_removable(family, label.name))
    }
  }
}

// They're all unwanted, and the family fits without them though nothing is combined.
spec fn needs_no_rule(family: Family, policy: Policy, gone: [Str]) -> Bool {
  gone.size > 0
    and (every label in gone { policy.is_unwanted(family.name, label) })
    and are_apart(family.metrics.entry_list(), Set.of(gone))
    and fits(family.metrics, gone, policy.allowance_for(family.name))
}

// Losing just these labels would bring together two metrics with different parts.
spec fn clashes_without(gone: [Str], family: Family) -> Bool {
  entries = family.metrics.entry_list()
  gone.size > 0 and any a in entries {
    any b in entries {
      kept_labels(a.key, Set.of(gone)) == kept_labels(b.key, Set.of(gone))
        and not merge.parts_match(a.value, b.value)
    }
  }
}

spec fn is_cause(reason: Reason, family: Family, policy: Policy, gone: [Str]) -> Bool {
  match reason {
    :too_many_series(_) | :bounds_differ(:to_fit) | :search_limit => {
      stops_the_search(reason, family.metrics, family.name, policy, gone)
        and (reason is :too_many_series(_) or not clashes_without(gone, family))
    }
    :no_rule => family.declared_kind is not some(:counter | :histogram)
      and policy.rule_for(family.name) is none
      and not needs_no_rule(family, policy, gone)
    :summed_quantiles => {
      (family.declared_kind is some(:counter | :histogram) or policy.rule_for(family.name) == :sum)
        and not needs_no_rule(family, policy, gone)
        and have_quantiles(family.metrics)
    }
    :bounds_differ(:to_lose_unwanted) => clashes_without(gone, family)
    :out_of_range => true  // This one is only tested.
    :malformed(flaw) => family.flaw == flaw
    :unwanted_but_protected => any label in gone { policy.is_protected(family.name, label) }
  }
}

// The reasons that a search can give. Its count is exact, and only mixed boundaries stop it
// otherwise.
spec fn stops_the_search(
  reason: Reason,
  metrics: Metrics,
  family: Str,
  policy: Policy,
  gone: [Str],
) -> Bool {
  allowance = policy.allowance_for(family)
  match reason {
    :too_many_series(fewest) => fewest > allowance and every all: Set<Str> {
      if has_all_that_may_go(all, metrics, family, policy, gone) {
        fewest == exact_series_left(metrics.entry_list(), all)
      }
    }
    :bounds_differ(:to_fit) | :search_limit => not search.are_alike(metrics)
      and every all: Set<Str> {
        if has_all_that_may_go(all, metrics, family, policy, gone) {
          exact_series_left(metrics.entry_list(), all) <= allowance
        }
      }
    else => false
  }
}

// Merging brings in no label, and leaves none that was removed, unless it holds a bound.
proof fn merging_adds_no_label(metrics: Metrics, merged: Metrics, removed: Set<Str>) {
  require are_placed(metrics.entry_list(), merged, removed)
  require have_sources(merged, metrics.entry_list(), removed)
  claim every name: Str {
    if has_label(merged, name) {
      has_label(metrics, name) and (name is "le" | "quantile" or not removed.has(name))
    }
  }
}

proof fn merging_keeps_parts(metrics: Metrics, merged: Metrics, removed: Set<Str>) {
  require are_placed(metrics.entry_list(), merged, removed)
  require have_sources(merged, metrics.entry_list(), removed)
  claim if search.are_alike(metrics) { search.are_alike(merged) }
  claim have_quantiles(merged) == have_quantiles(metrics)

  prove every entry in merged.entry_list() {
    any source in metrics.entry_list() { merge.parts_match(entry.value, source.value) }
  }
}

spec fn have_quantiles(metrics: Metrics) -> Bool {
  any _, readings in metrics {
    any reading in readings { reading.part.role == :quantile }
  }
}

// `rest` is the family without the labels in `gone`.
spec fn is_rest_of(rest: Metrics, family: Family, gone: Set<Str>) -> Bool {
  entries = family.metrics.entry_list()
  are_placed(entries, rest, gone)
    and have_sources(rest, entries, gone)
    and merge.is_in_order(rest, entries, gone)
}

// The search has the family's other removable labels to choose from.
proof fn candidates_of_the_rest(
  rest: Metrics,
  family: Family,
  policy: Policy,
  gone: [Str],
  first: Set<Str>,
) {
  require is_rest_of(rest, family, first) and every name: Str { first.has(name) == gone.has(name) }

  spec entries = family.metrics.entry_list()

  claim every names: [Str] {
    if are_candidates(names, rest, family.name, policy, []) {
      are_candidates(names, family.metrics, family.name, policy, gone)
    }
  }

  claim every all: Set<Str> {
    if has_all_that_may_go(all, family.metrics, family.name, policy, gone) {
      has_all_that_may_go(all, rest, family.name, policy, [])
        and exact_series_left(rest.entry_list(), all) == exact_series_left(entries, all)
    }
  } by {
    if has_all_that_may_go(all, family.metrics, family.name, policy, gone) {
      merge.counting_in_two_steps(entries, first, rest, all, all)
    }
  }
}

// If the rest of a family fits and loses no more than it has to, the same is true of the whole.
proof fn choosing_from_the_rest(
  more: Choice,
  rest: Metrics,
  family: Family,
  policy: Policy,
  gone: [Str],
  removed: [Str],
) {
  require removed == gone + more.removed
  require Set.of(more.removed) returns _ and Set.of(removed) returns _
  require if gone.size == 0 {
    identical(rest, family.metrics)
  } else {
    Set.of(gone) returns _ and is_rest_of(rest, family, Set.of(gone))
  }

  require fits(rest, more.removed, policy.allowance_for(family.name))
  require are_all_needed(more.removed, more.ran_out_of_steps, rest, family.name, policy, [])

  claim fits(family.metrics, removed, policy.allowance_for(family.name))
  claim are_all_needed(removed, more.ran_out_of_steps, family.metrics, family.name, policy, gone)

  if gone.size > 0 {
    (first, second, both) = (Set.of(gone), Set.of(more.removed), Set.of(removed))
    merge.counting_in_two_steps(family.metrics.entry_list(), first, rest, second, both)
    merging_keeps_parts(family.metrics, rest, first)
    if more.ran_out_of_steps {
      candidates_of_the_rest(rest, family, policy, gone, first)
    } else {
      allowance = policy.allowance_for(family.name)
      needed_for_the_rest(rest, family, first, more.removed, second, removed, both, allowance)
    }
  }
}

// A label that has to go from the rest of a family has to go from the whole of it.
proof fn needed_for_the_rest(
  rest: Metrics,
  family: Family,
  first: Set<Str>,
  chosen: [Str],
  second: Set<Str>,
  removed: [Str],
  both: Set<Str>,
  allowance: Int,
) {
  require is_rest_of(rest, family, first) and merge.is_union(both, first, second)
  require every name: Str {
    second.has(name) == chosen.has(name) and both.has(name) == removed.has(name)
  }

  spec entries = family.metrics.entry_list()

  claim every label in chosen {
    if not first.has(label) and search.has_to_go(label, chosen, rest, allowance) {
      search.has_to_go(label, removed, family.metrics, allowance)
    }
  } by {
    if not first.has(label) and search.has_to_go(label, chosen, rest, allowance) {
      prove series_lower_bound(rest.entry_list(), all_but(second, label)) > allowance
      merge.counting_in_two_steps(
        entries,
        first,
        rest,
        all_but(second, label),
        all_but(both, label),
      )
      merge.removing_fewer_leaves_more(entries, all_but(both, label))
    }
  }
}

spec fn all_but(names: Set<Str>, name: Str) -> Set<Str> {
  claim every other: Str { result.has(other) == (names.has(other) and other != name) }

  var others = copy names
  others.swap_remove(name)
  others
}
