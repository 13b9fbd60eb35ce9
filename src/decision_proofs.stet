// Why a decision meets its claims. Only proofs use these, and none of this is built.

part of decision

// Merging brings in no label, and leaves none that was removed, unless it holds a bound.
proof fn merging_adds_no_label(metrics: Metrics, merged: Metrics, removed: Set<Str>) {
  require are_placed(metrics.entry_list(), merged, removed)
  require have_sources(merged, metrics.entry_list(), removed)
  claim every name: Str {
    if has_label(merged, name) {
      has_label(metrics, name) and (name is "le" | "quantile" or not removed.has(name))
    }
  }
}

proof fn merging_keeps_parts(metrics: Metrics, merged: Metrics, removed: Set<Str>) {
  require are_placed(metrics.entry_list(), merged, removed)
  require have_sources(merged, metrics.entry_list(), removed)
  claim if search.are_alike(metrics) { search.are_alike(merged) }
  claim have_quantiles(merged) == have_quantiles(metrics)

  prove every entry in merged.entry_list() {
    any source in metrics.entry_list() { merge.parts_match(entry.value, source.value) }
  }
}

// `rest` is the family without the labels in `gone`.
spec fn is_rest_of(rest: Metrics, family: Family, gone: Set<Str>) -> Bool {
  entries = family.metrics.entry_list()
  are_placed(entries, rest, gone)
    and have_sources(rest, entries, gone)
    and merge.is_in_order(rest, entries, gone)
}

// The search has the family's other removable labels to choose from.
proof fn candidates_of_the_rest(
  rest: Metrics,
  family: Family,
  policy: Policy,
  gone: [Str],
  first: Set<Str>,
) {
  require is_rest_of(rest, family, first) and every name: Str { first.has(name) == gone.has(name) }

  spec entries = family.metrics.entry_list()

  claim every names: [Str] {
    if are_candidates(names, rest, family.name, policy, []) {
      are_candidates(names, family.metrics, family.name, policy, gone)
    }
  }

  claim every all: Set<Str> {
    if has_all_that_may_go(all, family.metrics, family.name, policy, gone) {
      has_all_that_may_go(all, rest, family.name, policy, [])
        and exact_series_left(rest.entry_list(), all) == exact_series_left(entries, all)
    }
  } by {
    if has_all_that_may_go(all, family.metrics, family.name, policy, gone) {
      merge.counting_in_two_steps(entries, first, rest, all, all)
    }
  }
}

// If the rest of a family fits and loses no more than it has to, the same is true of the whole.
proof fn choosing_from_the_rest(
  more: Choice,
  rest: Metrics,
  family: Family,
  policy: Policy,
  gone: [Str],
  removed: [Str],
) {
  require removed == gone + more.removed
  require Set.of(more.removed) returns _
  require Set.of(gone) returns _ and is_rest_of(rest, family, Set.of(gone))
  require fits(rest, more.removed, policy.allowance_for(family.name))
  require are_all_needed(more.removed, more.ran_out_of_steps, rest, family.name, policy, [])

  claim if Set.of(removed) returns _ {
    fits(family.metrics, removed, policy.allowance_for(family.name))
      and are_all_needed(removed, more.ran_out_of_steps, family.metrics, family.name, policy, gone)
  }

  if Set.of(removed) returns _ {
    (first, second, both) = (Set.of(gone), Set.of(more.removed), Set.of(removed))
    merge.counting_in_two_steps(family.metrics.entry_list(), first, rest, second, both)
    merging_keeps_parts(family.metrics, rest, first)
    if more.ran_out_of_steps {
      candidates_of_the_rest(rest, family, policy, gone, first)
    } else {
      allowance = policy.allowance_for(family.name)
      needed_for_the_rest(rest, family, first, more.removed, second, removed, both, allowance)
    }
  }
}

// A label that has to go from the rest of a family has to go from the whole of it.
proof fn needed_for_the_rest(
  rest: Metrics,
  family: Family,
  first: Set<Str>,
  chosen: [Str],
  second: Set<Str>,
  removed: [Str],
  both: Set<Str>,
  allowance: Int,
) {
  require is_rest_of(rest, family, first) and merge.is_union(both, first, second)
  require every name: Str {
    second.has(name) == chosen.has(name) and both.has(name) == removed.has(name)
  }

  spec entries = family.metrics.entry_list()

  claim every label in chosen {
    if not first.has(label) and search.has_to_go(label, chosen, rest, allowance) {
      search.has_to_go(label, removed, family.metrics, allowance)
    }
  } by {
    if not first.has(label) and search.has_to_go(label, chosen, rest, allowance) {
      prove series_lower_bound(rest.entry_list(), all_but(second, label)) > allowance
      merge.counting_in_two_steps(
        entries,
        first,
        rest,
        all_but(second, label),
        all_but(both, label),
      )
      merge.removing_fewer_leaves_more(entries, all_but(both, label))
    }
  }
}

spec fn all_but(names: Set<Str>, name: Str) -> Set<Str> {
  claim every other: Str { result.has(other) == (names.has(other) and other != name) }

  var others = copy names
  others.swap_remove(name)
  others
}
