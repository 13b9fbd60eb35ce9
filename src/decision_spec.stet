// What a decision has to achieve, and the reasons that it does. None of this is built.

part of decision

pub spec fn has_nothing_unwanted(metrics: Metrics, family: Str, policy: Policy) -> Bool {
  every name: Str {
    not (policy.is_unwanted(family, name) and has_label(metrics, name))
  }
}

// Below, `gone` has the labels that go whether or not the family fits.

// They come first, and if it fits without them, there's no search.
spec fn starts_from(gone: [Str], reduced: Reduced, family: Family, policy: Policy) -> Bool {
  reduced.removed.size >= gone.size
    and reduced.removed[..gone.size] == gone
    and if fits(family.metrics, gone, policy.allowance_for(family.name)) {
      reduced.removed == gone and not reduced.ran_out_of_steps
    }
}

// Unless it's marked, a family whose boundaries all match couldn't have kept any other label that
// it lost. And it's only marked if it has more other removable labels than steps.
spec fn loses_no_more(reduced: Reduced, family: Family, policy: Policy, gone: [Str]) -> Bool {
  if not search.are_alike(family.metrics) { return true }
  if reduced.ran_out_of_steps {
    any names: [Str] {
      names.size > policy.max_search_steps and are_candidates(names, family, policy, gone)
    }
  } else {
    every label in reduced.removed {
      gone.has(label)
        or search.has_to_go(
          label,
          reduced.removed,
          family.metrics,
          policy.allowance_for(family.name),
        )
    }
  }
}

// Each is a different removable label that the family still has.
spec fn are_candidates(names: [Str], family: Family, policy: Policy, gone: [Str]) -> Bool {
  names.all_distinct(name => name) and every name in names {
    policy.is_removable(family.name, name)
      and is_in_keys(family.metrics, name)
      and not gone.has(name)
  }
}

// Of the family's labels, it has just those that are gone or removable.
spec fn has_all_that_may_go(names: Set<Str>, family: Family, policy: Policy, gone: [Str]) -> Bool {
  every entry in family.metrics.entry_list() {
    every label in entry.key {
      names.has(label.name)
        == (gone.has(label.name) or policy.is_removable(family.name, label.name))
    }
  }
}

// They're all unwanted, and the family fits without them though nothing is combined.
spec fn needs_no_rule(family: Family, policy: Policy, gone: [Str]) -> Bool {
  gone.size > 0
    and (every label in gone { policy.is_unwanted(family.name, label) })
    and are_apart(family.metrics.entry_list(), Set.of(gone))
    and fits(family.metrics, gone, policy.allowance_for(family.name))
}

// Losing just these labels would bring together two metrics with different parts.
spec fn clashes_without(gone: [Str], family: Family) -> Bool {
  entries = family.metrics.entry_list()
  gone.size > 0 and any a in entries {
    any b in entries {
      kept_labels(a.key, Set.of(gone)) == kept_labels(b.key, Set.of(gone))
        and not merge.parts_match(a.value, b.value)
    }
  }
}

spec fn is_cause(reason: Reason, family: Family, policy: Policy, gone: [Str]) -> Bool {
  match reason {
    :too_many_series(fewest) => fewest > policy.allowance_for(family.name) and every all: Set<Str> {
      if has_all_that_may_go(all, family, policy, gone) {
        fewest == exact_series_left(family.metrics.entry_list(), all)
      }
    }
    :no_rule => family.declared_kind is not some(:counter | :histogram)
      and policy.rule_for(family.name) is none
      and not needs_no_rule(family, policy, gone)
    :summed_quantiles => {
      (family.declared_kind is some(:counter | :histogram) or policy.rule_for(family.name) == :sum)
        and not needs_no_rule(family, policy, gone)
        and have_quantiles(family.metrics)
    }
    :bounds_differ(:to_lose_unwanted) => clashes_without(gone, family)
    :bounds_differ(:to_fit) | :search_limit => not search.are_alike(family.metrics)
      and not clashes_without(gone, family)
      and every all: Set<Str> {
        if has_all_that_may_go(all, family, policy, gone) {
          exact_series_left(family.metrics.entry_list(), all) <= policy.allowance_for(family.name)
        }
      }
    :out_of_range => true  // This one is only tested.
    :malformed(flaw) => family.flaw == flaw
    :unwanted_but_protected => any label in gone { policy.is_protected(family.name, label) }
  }
}

// Merging brings in no label, and leaves none that was removed, unless it holds a bound.
proof fn merging_adds_no_label(metrics: Metrics, merged: Metrics, removed: Set<Str>) {
  require are_placed(metrics.entry_list(), merged, removed)
  require have_sources(merged, metrics.entry_list(), removed)
  claim every name: Str {
    if has_label(merged, name) {
      has_label(metrics, name) and (name is "le" | "quantile" or not removed.has(name))
    }
  }
}

proof fn merging_keeps_parts(metrics: Metrics, merged: Metrics, removed: Set<Str>) {
  require are_placed(metrics.entry_list(), merged, removed)
  require have_sources(merged, metrics.entry_list(), removed)
  claim if search.are_alike(metrics) { search.are_alike(merged) }
  claim have_quantiles(merged) == have_quantiles(metrics)

  prove every entry in merged.entry_list() {
    any source in metrics.entry_list() { merge.parts_match(entry.value, source.value) }
  }
}

spec fn have_quantiles(metrics: Metrics) -> Bool {
  any _, readings in metrics {
    any reading in readings { reading.part.role == :quantile }
  }
}

// `rest` is the family without the labels in `gone`.
spec fn is_rest_of(rest: Family, family: Family, gone: Set<Str>) -> Bool {
  entries = family.metrics.entry_list()
  rest.name == family.name
    and are_placed(entries, rest.metrics, gone)
    and have_sources(rest.metrics, entries, gone)
    and merge.is_in_order(rest.metrics, entries, gone)
}

// The search has the family's other removable labels to choose from.
proof fn candidates_of_the_rest(
  rest: Family,
  family: Family,
  policy: Policy,
  gone: [Str],
  first: Set<Str>,
) {
  require is_rest_of(rest, family, first) and every name: Str { first.has(name) == gone.has(name) }

  spec entries = family.metrics.entry_list()

  claim every names: [Str] {
    if are_candidates(names, rest, policy, []) { are_candidates(names, family, policy, gone) }
  }

  claim every all: Set<Str> {
    if has_all_that_may_go(all, family, policy, gone) {
      has_all_that_may_go(all, rest, policy, [])
        and exact_series_left(rest.metrics.entry_list(), all) == exact_series_left(entries, all)
    }
  } by {
    if has_all_that_may_go(all, family, policy, gone) {
      merge.counting_in_two_steps(entries, first, rest.metrics, all, all)
    }
  }
}

// If the rest of a family loses no more than it has to, nor does the whole.
proof fn choosing_from_the_rest(
  further: Reduced,
  reduced: Reduced,
  rest: Family,
  family: Family,
  policy: Policy,
  gone: [Str],
  first: Set<Str>,
  second: Set<Str>,
  both: Set<Str>,
) {
  require is_rest_of(rest, family, first) and loses_no_more(further, rest, policy, [])
  require reduced.removed == gone + further.removed
    and reduced.ran_out_of_steps == further.ran_out_of_steps
  require every name: Str {
    first.has(name) == gone.has(name)
      and second.has(name) == further.removed.has(name)
      and both.has(name) == reduced.removed.has(name)
  }

  claim loses_no_more(reduced, family, policy, gone)

  merging_keeps_parts(family.metrics, rest.metrics, first)
  if further.ran_out_of_steps {
    candidates_of_the_rest(rest, family, policy, gone, first)
  } else {
    needed_for_the_rest(
      rest,
      family,
      first,
      further.removed,
      second,
      reduced.removed,
      both,
      policy.allowance_for(family.name),
    )
  }
}

// A label that has to go from the rest of a family has to go from the whole of it.
proof fn needed_for_the_rest(
  rest: Family,
  family: Family,
  first: Set<Str>,
  chosen: [Str],
  second: Set<Str>,
  removed: [Str],
  both: Set<Str>,
  allowance: Int,
) {
  require is_rest_of(rest, family, first) and merge.is_union(both, first, second)
  require every name: Str {
    second.has(name) == chosen.has(name) and both.has(name) == removed.has(name)
  }

  spec entries = family.metrics.entry_list()

  claim every label in chosen {
    if not first.has(label) and search.has_to_go(label, chosen, rest.metrics, allowance) {
      search.has_to_go(label, removed, family.metrics, allowance)
    }
  } by {
    if not first.has(label) and search.has_to_go(label, chosen, rest.metrics, allowance) {
      prove series_lower_bound(rest.metrics.entry_list(), all_but(second, label)) > allowance
      merge.counting_in_two_steps(
        entries,
        first,
        rest.metrics,
        all_but(second, label),
        all_but(both, label),
      )
      merge.removing_fewer_leaves_more(entries, all_but(both, label))
    }
  }
}

spec fn all_but(names: Set<Str>, name: Str) -> Set<Str> {
  claim every other: Str { result.has(other) == (names.has(other) and other != name) }

  var others = copy names
  others.swap_remove(name)
  others
}
